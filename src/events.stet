// The routes for an organizer's events.
import error
import json { Json }
import server/http { Created, Reply, Request, Response, Staff }
import server/verbs { Verbs }
import ./access
import ./aims
import ./new_names { VisibleName }
import ./panels
import ./shortfalls
import ./state { database, Event, needs_only_filling, PanelSize, State }

const max_events = 1_000  // for each organizer

pub fn add_routes(edit router: http.Router<Text>) {
  router.write("POST /events", create)
  router.read("GET /events", list)
  router.read("GET /events/:event_id", show)
  router.write("POST /events/:event_id/assignment", assign)
}

data NewEvent is Json { name: VisibleName }
data NewAssignment is Json { panel_size: PanelSize }
data EventList is Json { events: List<EventView> }

data EventView { id: Text, name: Text, panel_size: Int? }
EventView is Json { writes_null = true }

fn view(id: Str, event: Event) -> EventView {
  EventView { id, name: event.name, panel_size: event.panel_size }
}

fn create(caller: Staff<Text>, request: Request, new: NewEvent) -> Response {
  database.write(request, caller, (state, tx) => {
    if state.events.count_by(it => it.organizer, tx.user_id) >= max_events {
      fail error.conflict("An organizer can have {max_events} events.", code: "too_many_events")
    }

    id = tx.new_id()
    event = Event { organizer: tx.user_id, name: new.name }
    state.events.insert(id, event)
    Created(view(id, event)).respond()
  })
}

fn list(caller: Staff<Text>, request: Request) -> EventList {
  database.read(request, state => {
    rows = state.events.all_with_key(it => it.organizer, caller.id).to_list()
    EventList { events: rows.map(((id, event)) => view(id, event)) }
  })
}

fn show(caller: Staff<Text>, request: Request, event_id: Str) -> EventView {
  database.read(request, state => view(event_id, access.own_event(state, caller.id, event_id)))
}

// Asking again evens out the work, as after a judge has been added.
fn assign(caller: Staff<Text>, request: Request, event_id: Str, new: NewAssignment) -> Response {
  database.write(request, caller, (state, tx) => {
    assign_panels(edit state, tx.user_id, event_id, new.panel_size)
  })
}

fn assign_panels(edit state: State, organizer: Str, event_id: Str, size: PanelSize) -> Response {
  // It only fails for someone else's event, or for a change of size.
  claim succeeds
    == ((old state).events.row(event_id) is some(stored)
      and stored.organizer == organizer
      and (stored.panel_size else size) == size)

  // It's refused just if some project has too few judges who may sit on its panel.
  claim if succeeds and (old state).is_valid() {
    result.status
      == if any id: Text { shortfalls.is_short(old state, event_id, id, size) } { 409 } else { 200 }
  }

  // Then it names all such projects, and no others.
  claim if succeeds and (old state).is_valid() and result.status == 409 {
    any shortfalls.refusal(short) returned refusal {
      identical(refusal, result)
        and shortfalls.names_short(short, old state, event_id, size, _ => true)
    }
  }

  // Otherwise every project has as many judges as were asked for.
  claim if succeeds and (old state).is_valid() and result.status == 200 {
    every id: Text {
      if state.is_competing(event_id, id) { state.panel(event_id, id).size == size }
    }
  }

  claim if succeeds and (old state).is_valid() { aims.has_most_even_work(state, event_id) }
  claim if succeeds and (old state).is_valid() { aims.has_best_panels(old state, state, event_id) }

  var event = access.own_event(state, organizer, event_id)
  if event.panel_size is some(fixed) and fixed != size {
    fail error.conflict("This event's panels have {fixed} judges.", code: "panel_size_fixed")
  }

  event.panel_size = size
  state.events.put(event_id, event)

  // Setting the size changes nobody's right to sit.
  prove every id: Text {
    state.eligible(event_id, id) == (old state).eligible(event_id, id)
  }

  // It leaves only this event's panels to be filled.
  prove if (old state).is_valid() { state.is_valid_but_for(event_id) } by {
    needs_only_filling(old state, state, event_id)  // It gives nobody a seat.
  }

  short = panels.assign(edit state, event_id)

  // The first project in the list shows that there's a short one.
  prove if (old state).is_valid() and short.first() is some(first) {
    shortfalls.is_short(old state, event_id, first.project_id, size)
  }

  if not short.is_empty() { return shortfalls.refusal(short) }
  http.json_of(200, view(event_id, event))
}
