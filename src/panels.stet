// Gives the planner an event's stored rows, and saves the panels that it chooses.
import json { Json }
import server/http { Response }
import ./planner { Cell, Grid }
import ./state { PairingKey, State }

// A project that too few judges may judge.
pub data Shortfall { project_id: Text, title: Text, eligible_judges: Int, missing_judges: Int }

data Refusal is Json { error: Text, message: Text, short_projects: List<Shortfall> }

// A change that returns this saves nothing.
pub fn refusal(short_projects: [Shortfall]) -> Response {
  message = "Too few judges are free of conflicts with these projects."
  http.json(409, json.encode(Refusal { error: "not_enough_judges", message, short_projects }))
}

// Fills every panel of an event as far as it can, and evens out the workloads by moving any seat
// that hasn't been scored. Returns the projects that are still short.
pub fn assign(edit state: State, event_id: Str) -> List<Shortfall> {
  replan(edit state, event_id, unscored: :movable)
}

// The same, but it takes nobody off a panel, since they may be halfway through judging it.
pub fn fill_empty_seats(edit state: State, event_id: Str) -> List<Shortfall> {
  replan(edit state, event_id, unscored: :fixed)
}

// Gives the unscored seats of a judge who has dropped out to others. Returns those of their
// projects that are left short.
pub fn replace_dropout(edit state: State, event_id: Str, judge_id: Str) -> List<Shortfall> {
  var vacated = Set<Text>()
  for (project_id, pairing) in state.seats_of(judge_id) {
    if pairing is not :assigned { continue }
    set_seat(edit state, (event_id, project_id, judge_id), is_seated: false)
    vacated.add(project_id)
  }

  fill_empty_seats(edit state, event_id).filter(short => vacated.has(short.project_id))
}

// Does nothing until the event has a panel size.
fn replan(edit state: State, event_id: Str, unscored: Cell) -> List<Shortfall> {
  panel_size = state.event(event_id).panel_size else return []
  projects = state.projects_of(event_id)
  judges = state.judges_of(event_id)
  judge_ids = judges.map(((id, _)) => id)
  unpaired_row =
    judges.map(((_, judge)) => if judge.status is :dropped_out { Cell.barred } else { Cell.free })
  columns = Map.of_pairs(List.filled_by(judge_ids.size, column => (copy judge_ids[column], column)))

  var given: Grid = []
  for (project_id, _) in projects {
    var row = copy unpaired_row
    for stored in state.pairings.all().under((event_id, project_id)) {
      column = columns.get(stored.key().2) else panic("a pairing's judge is in its event")
      row[column] = match stored.value() {
        :assigned => unscored
        :scored(_) => :fixed
        :conflict(_) => :barred
      }
    }

    given.push(row)
  }

  plan = planner.plan(given, judge_ids.size, panel_size)
  for at, (project_id, _) in projects {
    for column, judge_id in judge_ids {
      is_seated = plan.grid[at][column].is_seated()
      if is_seated == given[at][column].is_seated() { continue }
      set_seat(edit state, (event_id, project_id, judge_id), is_seated)
    }
  }

  plan.short.map(at => {
    (project_id, project) = projects[at]
    eligible_judges = given[at].count(cell => cell is not :barred)
    Shortfall {
      project_id,
      title: project.title,
      eligible_judges,
      missing_judges: panel_size - eligible_judges,
    }
  })
}

fn set_seat(edit state: State, key: PairingKey, is_seated: Bool) {
  if is_seated { return state.pairings.insert(key, :assigned) }
  if state.pairings.get(key) is not some(:assigned) { panic("only an unscored seat is movable") }
  state.pairings.remove(key)
}
