// The routes for an event's categories, and how other routes look them up.
import error
import json { Json }
import server/http { Created, Reply, Request, Response, Staff }
import server/verbs { Verbs }
import ./access
import ./names
import ./new_names { ComparableName }
import ./state { database, Event, Name }

const max_categories = 50  // in each event

pub fn add_routes(edit router: http.Router<Text>) {
  router.write("POST /events/:event_id/categories", add)
  router.read("GET /events/:event_id/categories", list)
}

data Category is Json { name: ComparableName }
data CategoryList is Json { categories: List<Name> }

fn add(caller: Staff<Text>, request: Request, event_id: Str, new: Category) -> Response {
  database.write(request, caller, (state, tx) => {
    var event = access.own_event(state, tx.user_id, event_id)
    if event.categories.size >= max_categories {
      fail error.conflict(
        "An event can have {max_categories} categories.",
        code: "too_many_categories",
      )
    }

    if keys_of(event).has(names.key(new.name)) {
      fail error.conflict("This event already has a category of that name.", code: "name_taken")
    }

    event.categories.push(new.name)
    state.events.put(event_id, event)
    Created(new).respond()
  })
}

fn list(caller: Staff<Text>, request: Request, event_id: Str) -> CategoryList {
  database.read(request, state => {
    CategoryList { categories: access.own_event(state, caller.id, event_id).categories }
  })
}

// Returns the category that a request's `category` field names, as the event spells it.
pub fn one_named(event: Event, typed: Text?) -> Name? {
  name = try typed
  found = find_named(event, keys_of(event), name)
  event.categories[error.check_field("category", found, "isn't one of this event's categories")]
}

// The same for a `categories` field. Each is returned once, in the event's order.
pub fn all_named(event: Event, typed: [Text]) -> List<Name> {
  keys = keys_of(event)
  found = typed.map(name => {
    at = find_named(event, keys, name)
    error.check_field("categories", at, "has a name that this event doesn't")
  })

  Set.of(found).keys().sorted().map(at => event.categories[at])
}

fn keys_of(event: Event) -> List<Text> { event.categories.map(name => names.key(name)) }

// Returns the position of the category that's meant. Categories that were saved by an earlier
// version may share a key or have an empty one, and then only its exact name picks one.
fn find_named(event: Event, keys: [Text], typed: Str) -> Int? {
  if event.categories.find_where(name => name == typed) is some(at) { return at }
  key = names.key(typed)
  if key.is_empty() or keys.count(each => each == key) > 1 { return none }
  keys.find(key)
}
