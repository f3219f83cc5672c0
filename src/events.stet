// The routes for an organizer's events.
import error
import json { Json }
import server/http { Created, Reply, Request, Response, Staff }
import server/verbs { Verbs }
import ./access
import ./state { database, Event, Name }

const max_events = 1_000  // for each organizer

pub fn add_routes(edit router: http.Router<Text>) {
  router.write("POST /events", create)
  router.read("GET /events", list)
  router.read("GET /events/:event_id", show)
}

data NewEvent is Json { name: Name }
data EventView is Json { id: Text, name: Text }
data EventList is Json { events: List<EventView> }

fn view(id: Str, event: Event) -> EventView { EventView { id, name: event.name } }

fn create(caller: Staff<Text>, request: Request, new: NewEvent) -> Response {
  database.write(request, caller, (state, tx) => {
    if state.events.count_by(it => it.organizer, tx.user_id) >= max_events {
      fail error.conflict("An organizer can have {max_events} events.", code: "too_many_events")
    }

    id = tx.new_id()
    event = Event { organizer: tx.user_id, name: new.name }
    state.events.insert(id, event)
    Created(view(id, event)).respond()
  })
}

fn list(caller: Staff<Text>, request: Request) -> EventList {
  database.read(request, state => {
    rows = state.events.all_with_key(it => it.organizer, caller.id).to_list()
    EventList { events: rows.map(((id, event)) => view(id, event)) }
  })
}

fn show(caller: Staff<Text>, request: Request, event_id: Str) -> EventView {
  database.read(request, state => view(event_id, access.own_event(state, caller, event_id)))
}
