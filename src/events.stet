// The routes for an organizer's events.
import error
import json { Json }
import server/http { Created, Reply, Request, Response, Staff }
import server/verbs { Verbs }
import ./access
import ./panels
import ./state { database, Event, Name, PanelSize }

const max_events = 1_000  // for each organizer

pub fn add_routes(edit router: http.Router<Text>) {
  router.write("POST /events", create)
  router.read("GET /events", list)
  router.read("GET /events/:event_id", show)
  router.write("POST /events/:event_id/assignment", assign)
}

data NewEvent is Json { name: Name }
data NewAssignment is Json { panel_size: PanelSize }
data EventList is Json { events: List<EventView> }

data EventView { id: Text, name: Text, panel_size: Int? }
EventView is Json { writes_null = true }

fn view(id: Str, event: Event) -> EventView {
  EventView { id, name: event.name, panel_size: event.panel_size }
}

fn create(caller: Staff<Text>, request: Request, new: NewEvent) -> Response {
  database.write(request, caller, (state, tx) => {
    if state.events.count_by(it => it.organizer, tx.user_id) >= max_events {
      fail error.conflict("An organizer can have {max_events} events.", code: "too_many_events")
    }

    id = tx.new_id()
    event = Event { organizer: tx.user_id, name: new.name }
    state.events.insert(id, event)
    Created(view(id, event)).respond()
  })
}

fn list(caller: Staff<Text>, request: Request) -> EventList {
  database.read(request, state => {
    rows = state.events.all_with_key(it => it.organizer, caller.id).to_list()
    EventList { events: rows.map(((id, event)) => view(id, event)) }
  })
}

fn show(caller: Staff<Text>, request: Request, event_id: Str) -> EventView {
  database.read(request, state => view(event_id, access.own_event(state, caller.id, event_id)))
}

// Asking again evens out the work, as after a judge has been added.
fn assign(caller: Staff<Text>, request: Request, event_id: Str, new: NewAssignment) -> Response {
  database.write(request, caller, (state, tx) => {
    var event = access.own_event(state, tx.user_id, event_id)
    if event.panel_size is some(size) and size != new.panel_size {
      fail error.conflict("This event's panels have {size} judges.", code: "panel_size_fixed")
    }

    event.panel_size = new.panel_size
    state.events.put(event_id, event)
    short = panels.assign(edit state, event_id)
    if not short.is_empty() { return panels.refusal(short) }
    http.json_of(200, view(event_id, event))
  })
}
