// The stored rows and their indexes. The rules on how they may change are in rules.stet.
part lemmas/counting, lemmas/validity, queries, rules, terms, validity

import error
import unicode
import server/saved_state { Tx }
import server/store
import ./names

pub type Name = Text
  where not unicode.trim(it).is_empty() and it.char_count() <= 200, "must have 1 to 200 characters"

pub type PanelSize = Int where 1 <= it <= 10

// An event has no `panel_size` until its panels have been assigned. Its `categories` are in the
// order that they were added.
pub data Event {
  organizer: Text,
  name: Name,
  panel_size: PanelSize? = none,
  categories: List<Name> = [],
}

pub data EventIndexes { organizer: store.Index<Text> }

pub EventIndexes is store.Indexes<Text, Event> {
  fn add_keys(edit self, _id: Text, event: Event) { @organizer.add(event.organizer) }
}

// A judge is `invited` until they swap their invitation for a token.
pub type JudgeStatus = invited | joined | dropped_out

// A judge belongs to one event. `token_hash` is the hash of their invitation or their token. Their
// `categories` are spelled and ordered as the event's are.
pub data Judge {
  event_id: Text,
  name: Name,
  token_hash: Text,
  status: JudgeStatus = :invited,
  categories: List<Name> = [],
}

pub data JudgeIndexes {
  event: store.Index<Text>,
  name: store.Index<(Text, Text)>,
  token_hash: store.Index<Text>,
}

pub JudgeIndexes is store.Indexes<Text, Judge> {
  fn add_keys(edit self, _id: Text, judge: Judge) {
    @event.add(judge.event_id)
    @token_hash.add_unique(judge.token_hash)

    // `State.rules` keeps new names apart. With a unique index, the server wouldn't start on saved
    // names that share a key.
    @name.add((judge.event_id, names.key(judge.name)))
  }
}

// A `category` is spelled as it is in the event. A project is competing until it's withdrawn.
pub data Project { title: Name, entrants: Name, category: Name? = none, is_withdrawn: Bool = false }

// The event's id, the title and the entrants. Two whole keys might not fit in an index.
pub type EntryKey = (Text, names.Digest, names.Digest)

pub data ProjectIndexes { entry: store.Index<EntryKey> }

pub ProjectIndexes is store.Indexes<(Text, Text), Project> {
  // It isn't unique, since a withdrawn project may be entered again, and saved events hold pairs.
  fn add_keys(edit self, key: (Text, Text), project: Project) {
    @entry.add((key.0, names.digest(project.title), names.digest(project.entrants)))
  }
}

pub type Reason = Text where it.char_count() <= 200, "can have 200 characters"
pub type Score = Int where 0 <= it <= 100

// If the judge had already scored the project, that score is kept as `set_aside`, and doesn't
// count.
pub data Conflict { reason: Reason, set_aside: Score? = none }

// How a judge stands to a project. The two have at most one Pairing, so a judge can't have both a
// conflict and a seat on the panel, or two seats.
pub type Pairing = assigned | scored(Score) | conflict(Conflict)

// Returns the score that the judge submitted, whether or not it still counts.
pub fn Pairing.submitted_score(self) -> Score? {
  match self {
    :assigned => none
    :scored(score) => score
    :conflict(conflict) => conflict.set_aside
  }
}

pub type PairingKey = (Text, Text, Text)  // the ids of the event, the project and the judge

// These have the seats on panels, and leave out conflicts.
pub data SeatIndexes {
  project: store.Index<(Text, Text)>,
  judge: store.Index<Text>,
  scorer: store.Index<Text>,
}

pub SeatIndexes is store.Indexes<PairingKey, Pairing> {
  fn add_keys(edit self, key: PairingKey, pairing: Pairing) {
    if pairing is :conflict(_) { return }
    (event_id, project_id, judge_id) = key
    @project.add((event_id, project_id))
    @judge.add(judge_id)
    if pairing is :scored(_) { @scorer.add(judge_id) }
  }
}

pub type State {
  pub events: store.Table<Text, Event, store.InMemory, EventIndexes> = store.Table(),
  pub judges: store.Table<Text, Judge, store.InMemory, JudgeIndexes> = store.Table(),
  // by event and id
  pub projects: store.Table<(Text, Text), Project, store.InMemory, ProjectIndexes> = store.Table(),
  pub pairings: store.Table<PairingKey, Pairing, store.InMemory, SeatIndexes> = store.Table(),
}

pub State is store.Tables

pub const database = saved_state.Database<State>.new()
