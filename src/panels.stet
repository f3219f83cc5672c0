// Gives the planner an event's stored rows, and saves the panels that it chooses.
part grid, lemmas/panels

import ./aims { only_reseats }
import ./planner { Cell, Experts, Grid }
import ./shortfalls { names_short, Shortfall }
import ./state {
  count_eligible, count_panel, lists_each_judge_once, lists_each_project_once, Name, PairingKey,
  Project, same_seats_count_alike, State,
}

// Whether each project has a whole panel or else every judge that it may have, and `short` names
// the second kind.
pub spec fn is_filled(state: State, event_id: Str, short: [Shortfall]) -> Bool {
  size = state.panel_size(event_id)
  state.is_valid() and names_short(short, state, event_id, size, _ => true) and every id: Text {
    if state.is_competing(event_id, id) {
      state.panel(event_id, id).size == min(size, state.eligible(event_id, id))
    }
  }
}

// Fills every panel of an event as far as it can, and moves unscored seats to even out the
// workloads and gain experts, though no more than that takes. Returns the projects that are still
// short.
pub fn assign(edit state: State, event_id: Str) -> List<Shortfall> {
  claim only_reseats(old state, state, event_id)
  claim if (old state).is_valid_but_for(event_id) { is_filled(state, event_id, result) }
  claim every id: Text {
    state.eligible(event_id, id) == (old state).eligible(event_id, id)
  }

  claim if (old state).is_valid_but_for(event_id) and state.panel_size(event_id) > 0 {
    aims.has_most_even_work(state, event_id) and aims.has_best_panels(old state, state, event_id)
  }

  replan(edit state, event_id, unscored: :movable)
}

// The same, but it takes nobody off a panel, since they may be halfway through judging it.
pub fn fill_empty_seats(edit state: State, event_id: Str) -> List<Shortfall> {
  claim only_reseats(old state, state, event_id)
  claim if (old state).is_valid_but_for(event_id) { is_filled(state, event_id, result) }
  claim keeps_seats(old state, state)

  replan(edit state, event_id, unscored: :fixed)
}

// Takes a judge off a panel that they haven't scored.
pub fn unseat(edit state: State, key: PairingKey) {
  if state.pairings.get(key) is not some(:assigned) { panic("only an unscored seat is movable") }
  state.pairings.remove(key)
}

// Whether nobody has been taken off a panel.
pub spec fn keeps_seats(before: State, after: State) -> Bool {
  every key: PairingKey {
    if before.is_seated(key) { after.is_seated(key) }
  }
}

// Does nothing until the event has a panel size.
fn replan(edit state: State, event_id: Str, unscored: Cell) -> List<Shortfall> {
  proved require unscored is :movable | :fixed
  claim if unscored is :fixed { keeps_seats(old state, state) }
  claim only_reseats(old state, state, event_id)
  claim if (old state).is_valid_but_for(event_id) { is_filled(state, event_id, result) }
  claim if unscored is :movable
      and (old state).is_valid_but_for(event_id)
      and state.panel_size(event_id) > 0 {
    aims.has_most_even_work(state, event_id) and aims.has_best_panels(old state, state, event_id)
  }

  spec before = state
  panel_size = state.event(event_id).panel_size else return []
  projects = state.competing_projects(event_id)
  project_ids = projects.map(((id, _)) => id)
  judge_ids = judge_ids_of(state, event_id)
  given = read_grid(state, event_id, project_ids, judge_ids, unscored)
  experts = read_experts(state, projects, judge_ids)
  prove are_experts_of(experts, state, event_id, project_ids, judge_ids)
  plan = planner.plan(given, experts, judge_ids.size, panel_size)
  save_grid(edit state, event_id, project_ids, judge_ids, given, plan.grid, proof_only(unscored))

  proof saved_plan_is_right(
    before, state, event_id, project_ids, judge_ids, given, plan.grid, unscored,
  )

  prove if unscored is :movable and before.is_valid_but_for(event_id) {
    aims.has_best_panels(before, state, event_id)
  } by {
    saved_plan_is_best(before, state, event_id, project_ids, judge_ids, given, experts, plan.grid)
  }

  short = plan.short.map(at => {
    (project_id, project) = projects[at]
    eligible_judges = given[at].count(cell => cell is not :barred)
    Shortfall {
      project_id,
      title: project.title,
      eligible_judges,
      missing_judges: panel_size - eligible_judges,
    }
  })

  prove every i, at in plan.short {
    0 <= at < project_ids.size
      and short[i].project_id == project_ids[at]
      and short[i].eligible_judges == planner.eligible(given[at])
      and short[i].eligible_judges < panel_size
  }

  prove every at, id in project_ids {
    if planner.eligible(given[at]) < panel_size { short.any(each => each.project_id == id) }
  }

  short
}
