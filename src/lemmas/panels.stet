// Lemmas that carry what's proved of the planner's grid over to the stored rows.
part of panels

// Once a plan is saved, the stored panels are as full and as even as the planner's.
proof fn saved_plan_is_right(
  before: State,
  after: State,
  event_id: Str,
  project_ids: List<Text>,
  judge_ids: List<Text>,
  given: Grid,
  planned: Grid,
  unscored: Cell,
) {
  spec size = before.panel_size(event_id)

  require unscored is :movable | :fixed, only_reseats(before, after, event_id)
  require is_grid_of(planned, after, event_id, project_ids, judge_ids), given.size == planned.size
  require planner.is_most_even(planned, judge_ids.size)
  require every at, id in project_ids {
    is_row_of(given[at], before, event_id, id, judge_ids, unscored)
      and planner.respects(planned[at], given[at])
      and planner.seated(planned[at]) == min(size, planner.eligible(given[at]))
  }

  claim if before.is_valid_but_for(event_id) {
    after.is_valid() and every at, id in project_ids {
      after.eligible(event_id, id) == planner.eligible(given[at])
        and after.panel(event_id, id).size == min(size, after.eligible(event_id, id))
    }
  }

  claim if before.is_valid_but_for(event_id) and unscored is :movable {
    aims.has_most_even_work(after, event_id)
  }

  if not before.is_valid_but_for(event_id) { return }
  prove every at, id in project_ids {
    after.has_fullest_panel(event_id, id)
      and after.eligible(event_id, id) == planner.eligible(given[at])
      and after.panel(event_id, id).size == min(size, after.eligible(event_id, id))
  } by {
    full_row_is_full_panel(before, after, event_id, id, judge_ids, given[at], planned[at], unscored)
    reseating_keeps_eligibility(before, after, event_id, id)
  }

  stays_valid(before, after, event_id)
  if unscored is not :movable { return }
  prove every at, id in project_ids {
    is_row_of(planned[at], after, event_id, id, judge_ids, :movable)
  } by {
    // Every unscored seat was movable, so the plan is the grid that would be read back.
    planned_row_is_stored(before, after, event_id, id, judge_ids, given[at], planned[at])
  }

  prove every other: State {
    every limit: Int {
      if aims.is_alternative(other, after, event_id) {
        aims.excess(after, event_id, limit) <= aims.excess(other, event_id, limit)
      }
    }
  } by {
    even_grid_is_even_work(planned, after, other, event_id, project_ids, judge_ids, limit)
  }
}

proof fn row_counts_panel(
  row: [Cell],
  state: State,
  event_id: Str,
  project_id: Str,
  judge_ids: [Text],
) {
  require state.has_sound_pairings(), lists_judges(state, event_id, judge_ids)
  require has_seats_of(row, state, event_id, project_id, judge_ids)
  claim state.panel(event_id, project_id).size == planner.seated(row)

  count_panel(state, event_id, project_id, judge_ids)
}

// A project's stored panel is as full as the planner's row for it.
proof fn full_row_is_full_panel(
  before: State,
  after: State,
  event_id: Str,
  project_id: Str,
  judge_ids: [Text],
  given: [Cell],
  planned: [Cell],
  unscored: Cell,
) {
  require unscored is :movable | :fixed,
    before.has_sound_pairings(),
    only_reseats(before, after, event_id)
  require lists_judges(before, event_id, judge_ids), planner.respects(planned, given)
  require is_row_of(given, before, event_id, project_id, judge_ids, unscored)
  require has_seats_of(planned, after, event_id, project_id, judge_ids)
  require planner.seated(planned) == min(before.panel_size(event_id), planner.eligible(given))
  claim after.panel(event_id, project_id).size == planner.seated(planned)
  claim after.has_fullest_panel(event_id, project_id)
  claim before.eligible(event_id, project_id) == planner.eligible(given)

  count_eligible(before, event_id, project_id, judge_ids)
  prove judge_ids.map(id => before.may_sit((event_id, project_id, id)))
    == given.map(each => each is not :barred)
  row_counts_panel(planned, after, event_id, project_id, judge_ids)
  prove planned.map(each => each is :barred) == given.map(each => each is :barred)
  prove if planner.seated(planned) < before.panel_size(event_id) {
    every each in planned { each is not :free }
  }
}

proof fn stays_valid(before: State, after: State, event_id: Str) {
  require before.is_valid_but_for(event_id), only_reseats(before, after, event_id)
  require every id: Text {
    if after.is_competing(event_id, id) { after.has_fullest_panel(event_id, id) }
  }

  claim after.is_valid()

  prove every other_id: Text {
    every id: Text {
      if other_id != event_id and after.is_competing(other_id, id) {
        after.has_fullest_panel(other_id, id)
      }
    }
  } by {
    same_seats_count_alike(before, after, other_id, id)
  }
}

proof fn reseating_keeps_eligibility(before: State, after: State, event_id: Str, project_id: Str) {
  require only_reseats(before, after, event_id)
  claim after.eligible(event_id, project_id) == before.eligible(event_id, project_id)
}

// Whether a grid has a row for each of the event's projects, with just the seats that are stored.
spec fn is_grid_of(
  grid: [List<Cell>],
  state: State,
  event_id: Str,
  project_ids: [Text],
  judge_ids: [Text],
) -> Bool {
  lists_judges(state, event_id, judge_ids)
    and project_ids.all_distinct(id => id)
    and (every id: Text { project_ids.has(id) == state.is_competing(event_id, id) })
    and grid.size == project_ids.size
    and every at, id in project_ids { has_seats_of(grid[at], state, event_id, id, judge_ids) }
}

proof fn grid_has_stored_excess(
  grid: [List<Cell>],
  state: State,
  event_id: Str,
  project_ids: [Text],
  judge_ids: [Text],
  limit: Int,
) {
  require is_grid_of(grid, state, event_id, project_ids, judge_ids)
  claim planner.excess(grid, judge_ids.size, limit) == aims.excess(state, event_id, limit)

  lists_each_project_once(state, event_id, project_ids)
  lists_each_judge_once(state, event_id, judge_ids)
  prove every column, id in judge_ids {
    planner.load(grid, column) == aims.workload(state, event_id, id)
  } by {
    prove planner.load(grid, column)
      == project_ids.count(each => state.is_seated((event_id, each, id)))
  }

  prove planner.excess(grid, judge_ids.size, limit)
    == judge_ids.sum(id => max(aims.workload(state, event_id, id) - limit, 0))
}

// The planner's row is the stored one, if it was free to move every unscored seat.
proof fn planned_row_is_stored(
  before: State,
  after: State,
  event_id: Str,
  project_id: Str,
  judge_ids: [Text],
  given: [Cell],
  planned: [Cell],
) {
  require before.has_sound_pairings(), only_reseats(before, after, event_id)
  require is_row_of(given, before, event_id, project_id, judge_ids, :movable)
  require planner.respects(planned, given),
    has_seats_of(planned, after, event_id, project_id, judge_ids)
  claim is_row_of(planned, after, event_id, project_id, judge_ids, :movable)
}

proof fn reseated_row_is_alternative(
  state: State,
  other: State,
  event_id: Str,
  project_id: Str,
  judge_ids: [Text],
  row: [Cell],
  other_row: [Cell],
) {
  require state.has_sound_pairings(),
    only_reseats(state, other, event_id),
    lists_judges(state, event_id, judge_ids)
  require is_row_of(row, state, event_id, project_id, judge_ids, :movable)
  require is_row_of(other_row, other, event_id, project_id, judge_ids, :movable)
  require other.panel(event_id, project_id).size == state.panel(event_id, project_id).size
  claim planner.respects(other_row, row) and planner.seated(other_row) == planner.seated(row)

  row_counts_panel(row, state, event_id, project_id, judge_ids)
  row_counts_panel(other_row, other, event_id, project_id, judge_ids)
}

proof fn even_grid_is_even_work(
  grid: Grid,
  state: State,
  other: State,
  event_id: Str,
  project_ids: List<Text>,
  judge_ids: List<Text>,
  limit: Int,
) {
  require state.has_sound_pairings(), planner.is_most_even(grid, judge_ids.size)
  require is_grid_of(grid, state, event_id, project_ids, judge_ids)
  require every at, id in project_ids {
    is_row_of(grid[at], state, event_id, id, judge_ids, :movable)
  }

  require aims.is_alternative(other, state, event_id)
  claim aims.excess(state, event_id, limit) <= aims.excess(other, event_id, limit)

  spec other_grid: Grid = project_ids.map(
    project_id => judge_ids.map(id => cell(other, (event_id, project_id, id), :movable))
  )
  reseated_grid_is_alternative(grid, other_grid, state, other, event_id, project_ids, judge_ids)
  grid_has_stored_excess(grid, state, event_id, project_ids, judge_ids, limit)
  grid_has_stored_excess(other_grid, other, event_id, project_ids, judge_ids, limit)
}

proof fn reseated_grid_is_alternative(
  grid: Grid,
  other_grid: Grid,
  state: State,
  other: State,
  event_id: Str,
  project_ids: List<Text>,
  judge_ids: List<Text>,
) {
  require state.has_sound_pairings(), aims.is_alternative(other, state, event_id)
  require is_grid_of(grid, state, event_id, project_ids, judge_ids)
  require every at, id in project_ids {
    is_row_of(grid[at], state, event_id, id, judge_ids, :movable)
  }

  require other_grid == project_ids.map(
    project_id => judge_ids.map(id => cell(other, (event_id, project_id, id), :movable))
  )
  claim planner.is_alternative(other_grid, grid)
  claim is_grid_of(other_grid, other, event_id, project_ids, judge_ids)

  prove every at, row in grid {
    planner.respects(other_grid[at], row) and planner.seated(other_grid[at]) == planner.seated(row)
  } by {
    reseated_row_is_alternative(
      state,
      other,
      event_id,
      project_ids[at],
      judge_ids,
      row,
      other_grid[at],
    )
  }
}

// Once a plan is saved, the stored panels do as well by the later aims as the planner's.
proof fn saved_plan_is_best(
  before: State,
  after: State,
  event_id: Str,
  project_ids: List<Text>,
  judge_ids: List<Text>,
  given: Grid,
  experts: Experts,
  planned: Grid,
) {
  require before.has_sound_pairings(), only_reseats(before, after, event_id)
  require is_grid_of(planned, after, event_id, project_ids, judge_ids), given.size == planned.size
  require planner.is_best(planned, given, experts, judge_ids.size)
  require are_experts_of(experts, after, event_id, project_ids, judge_ids)
  require every at, id in project_ids {
    is_row_of(given[at], before, event_id, id, judge_ids, :movable)
      and planner.respects(planned[at], given[at])
  }

  claim aims.has_best_panels(before, after, event_id)

  prove every at, id in project_ids {
    is_row_of(planned[at], after, event_id, id, judge_ids, :movable)
  } by {
    planned_row_is_stored(before, after, event_id, id, judge_ids, given[at], planned[at])
  }

  prove every other: State {
    if aims.is_alternative(other, after, event_id) and aims.is_as_even(other, after, event_id) {
      planner.is_as_good(aims.merits(before, after, event_id), aims.merits(before, other, event_id))
    }
  } by {
    even_alternative_is_no_better(
      before, after, other, event_id, project_ids, judge_ids, given, experts, planned,
    )
  }
}

proof fn even_alternative_is_no_better(
  before: State,
  after: State,
  other: State,
  event_id: Str,
  project_ids: List<Text>,
  judge_ids: List<Text>,
  given: Grid,
  experts: Experts,
  planned: Grid,
) {
  require after.has_sound_pairings(), planner.is_best(planned, given, experts, judge_ids.size)
  require are_experts_of(experts, after, event_id, project_ids, judge_ids)
  require is_grid_of(given, before, event_id, project_ids, judge_ids)
  require is_grid_of(planned, after, event_id, project_ids, judge_ids)
  require every at, id in project_ids {
    is_row_of(planned[at], after, event_id, id, judge_ids, :movable)
  }

  require aims.is_alternative(other, after, event_id), aims.is_as_even(other, after, event_id)
  claim planner.is_as_good(
    aims.merits(before, after, event_id),
    aims.merits(before, other, event_id),
  )

  spec other_grid: Grid = project_ids.map(
    project_id => judge_ids.map(id => cell(other, (event_id, project_id, id), :movable))
  )
  reseated_grid_is_alternative(planned, other_grid, after, other, event_id, project_ids, judge_ids)
  prove every limit: Int {
    planner.excess(other_grid, judge_ids.size, limit)
      <= planner.excess(planned, judge_ids.size, limit)
  } by {
    grid_has_stored_excess(planned, after, event_id, project_ids, judge_ids, limit)
    grid_has_stored_excess(other_grid, other, event_id, project_ids, judge_ids, limit)
  }

  grid_has_stored_experts(planned, given, experts, after, event_id, project_ids, judge_ids)
  grid_has_stored_experts(other_grid, given, experts, other, event_id, project_ids, judge_ids)
  grid_has_stored_moves(planned, given, before, after, event_id, project_ids, judge_ids)
  grid_has_stored_moves(other_grid, given, before, other, event_id, project_ids, judge_ids)
}

proof fn grid_has_stored_moves(
  grid: [List<Cell>],
  given: [List<Cell>],
  before: State,
  after: State,
  event_id: Str,
  project_ids: [Text],
  judge_ids: [Text],
) {
  require is_grid_of(given, before, event_id, project_ids, judge_ids)
  require is_grid_of(grid, after, event_id, project_ids, judge_ids)
  claim planner.moves(grid, given) == aims.moves(before, after, event_id)

  lists_each_project_once(before, event_id, project_ids)
  prove every at, id in project_ids {
    planner.moved(planner.row_at(grid, at), planner.row_at(given, at))
      == aims.moved(before, after, event_id, id)
  } by {
    row_has_stored_moves(grid[at], given[at], before, after, event_id, id, judge_ids)
  }

  prove planner.moves(grid, given) == project_ids.sum(id => aims.moved(before, after, event_id, id))
}

proof fn row_has_stored_moves(
  row: [Cell],
  given: [Cell],
  before: State,
  after: State,
  event_id: Str,
  project_id: Str,
  judge_ids: [Text],
) {
  require lists_judges(before, event_id, judge_ids)
  require has_seats_of(given, before, event_id, project_id, judge_ids)
  require has_seats_of(row, after, event_id, project_id, judge_ids)
  claim planner.moved(row, given) == aims.moved(before, after, event_id, project_id)

  lists_each_judge_once(before, event_id, judge_ids)
  prove planner.moved(row, given) == judge_ids.count(id => {
    before.is_seated((event_id, project_id, id)) and not after.is_seated((event_id, project_id, id))
  })
}

// The planner also counts the projects that have no category as without an expert.
proof fn grid_has_stored_experts(
  grid: [List<Cell>],
  given: [List<Cell>],
  experts: [List<Bool>],
  state: State,
  event_id: Str,
  project_ids: [Text],
  judge_ids: [Text],
) {
  require is_grid_of(grid, state, event_id, project_ids, judge_ids)
  require are_experts_of(experts, state, event_id, project_ids, judge_ids)
  claim planner.merits(grid, given, experts).expert_seats == aims.expert_seats(state, event_id)
  claim planner.merits(grid, given, experts).without_expert
    == aims.without_expert(state, event_id)
      + project_ids.count(id => not aims.has_category(state, event_id, id))

  lists_each_project_once(state, event_id, project_ids)
  prove every at, id in project_ids {
    planner.experts_on(grid, experts, at) == aims.experts_on(state, event_id, id)
      and (aims.has_category(state, event_id, id) or aims.experts_on(state, event_id, id) == 0)
  } by {
    row_has_stored_experts(grid[at], experts[at], state, event_id, id, judge_ids)
  }

  prove planner.merits(grid, given, experts).expert_seats
    == project_ids.sum(id => aims.experts_on(state, event_id, id))
  prove planner.merits(grid, given, experts).without_expert
    == project_ids.count(id => aims.experts_on(state, event_id, id) == 0)
  prove aims.without_expert(state, event_id) == project_ids.count(
    id => aims.has_category(state, event_id, id) and aims.experts_on(state, event_id, id) == 0
  )
}

proof fn row_has_stored_experts(
  row: [Cell],
  experts: [Bool],
  state: State,
  event_id: Str,
  project_id: Str,
  judge_ids: [Text],
) {
  require lists_judges(state, event_id, judge_ids)
  require has_seats_of(row, state, event_id, project_id, judge_ids)
  require every column, id in judge_ids {
    planner.is_expert_in(experts, column) == aims.is_expert(state, (event_id, project_id, id))
  }

  claim planner.seated_experts(row, experts) == aims.experts_on(state, event_id, project_id)
  claim aims.has_category(state, event_id, project_id)
    or aims.experts_on(state, event_id, project_id) == 0

  lists_each_judge_once(state, event_id, judge_ids)
  prove planner.seated_experts(row, experts) == judge_ids.count(id => {
    state.is_seated((event_id, project_id, id))
      and aims.is_expert(state, (event_id, project_id, id))
  })
}
