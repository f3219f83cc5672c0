// The names that a request may give to something new. Names that an earlier version saved may not
// fit these types, so rows keep to `Name`.
import ./names
import ./state { Name }

// For an event's name, a title or entrants.
pub type VisibleName = Name
  where not names.is_blank(it), "must have more than spaces and invisible characters"

// For a judge's or a category's name, which has to be told from the event's others.
pub type ComparableName = Name
  where not names.key(it).is_empty(), "must have more than spaces and punctuation"
