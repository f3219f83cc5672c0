// Turns an event's stored rows into the planner's grid, and back.
part of panels

// What the planner has to be told of a judge and a project.
spec fn cell(state: State, key: PairingKey, unscored: Cell) -> Cell {
  match state.pairings.row(key) {
    some(:assigned) => unscored
    some(:scored(_)) => :fixed
    some(:conflict(_)) => :barred
    none => if state.remains(key.0, key.2) { :free } else { :barred }
  }
}

// Whether a row of the planner's grid has the cells of these judges.
spec fn is_row_of(
  row: [Cell],
  state: State,
  event_id: Str,
  project_id: Str,
  judge_ids: [Text],
  unscored: Cell,
) -> Bool {
  row.size == judge_ids.size and every column in 0..judge_ids.size {
    row[column] == cell(state, (event_id, project_id, judge_ids[column]), unscored)
  }
}

// Whether this list has each of the event's judges once, and no others.
spec fn lists_judges(state: State, event_id: Str, ids: [Text]) -> Bool {
  ids.all_distinct(id => id)
    and every id: Text { ids.has(id) == (state.judges.row(id)?.event_id == event_id) }
}

fn judge_ids_of(state: State, event_id: Str) -> List<Text> {
  claim lists_judges(state, event_id, result)

  state.judges_of(event_id).map(((id, _)) => id)
}

fn read_grid(
  state: State,
  event_id: Str,
  project_ids: [Text],
  judge_ids: [Text],
  unscored: Cell,
) -> Grid {
  proved require lists_judges(state, event_id, judge_ids)
  claim result.size == project_ids.size
  claim every at, row in result {
    is_row_of(row, state, event_id, project_ids[at], judge_ids, unscored)
  }

  unpaired_row = judge_ids.map(id => if state.judge(id).status is :dropped_out {
    Cell.barred
  } else {
    Cell.free
  })

  columns = Map.of_pairs(List.filled_by(judge_ids.size, column => (copy judge_ids[column], column)))
  prove every id, column in columns { 0 <= column < judge_ids.size and judge_ids[column] == id }

  var grid: Grid = []
  for at, project_id in project_ids {
    invariant grid.size == at
    invariant every i, row in grid {
      is_row_of(row, state, event_id, project_ids[i], judge_ids, unscored)
    }

    var row = copy unpaired_row
    for stored in state.pairings.all().under((event_id, project_id)) {
      invariant row.size == judge_ids.size
      invariant every column in 0..judge_ids.size {
        key: PairingKey = (event_id, project_id, judge_ids[column])
        row[column]
          == if _rest.rows_left().has(key) {
            unpaired_row[column]
          } else {
            cell(state, key, unscored)
          }
      }

      column = columns.get(stored.key().2) else panic("a pairing's judge is in its event")
      row[column] = match stored.value() {
        :assigned => unscored
        :scored(_) => :fixed
        :conflict(_) => :barred
      }
    }

    grid.push(row)
  }

  grid
}

// Whether the planner is told just which of these judges are experts on each of these projects.
spec fn are_experts_of(
  experts: [List<Bool>],
  state: State,
  event_id: Str,
  project_ids: [Text],
  judge_ids: [Text],
) -> Bool {
  experts.size == project_ids.size and every at, project_id in project_ids {
    every column, judge_id in judge_ids {
      planner.is_expert_in(experts[at], column)
        == aims.is_expert(state, (event_id, project_id, judge_id))
    }
  }
}

spec fn knows_category(row: [Bool], state: State, project: Project, judge_ids: [Text]) -> Bool {
  every column, id in judge_ids {
    planner.is_expert_in(row, column)
      == (project.category is some(name)
        and state.judges.row(id) is some(judge)
        and judge.categories.has(name))
  }
}

// Many projects share a category, so each one's experts are only looked up once.
fn read_experts(state: State, projects: [(Text, Project)], judge_ids: [Text]) -> Experts {
  claim result.size == projects.size
  claim every at, (_, project) in projects { knows_category(result[at], state, project, judge_ids) }

  if projects.all(((_, project)) => project.category is none) {
    return List.filled(projects.size, [])
  }

  judges = judge_ids.map(id => state.judge(id))
  var experts: Experts = [], by_category = Map<Name, List<Bool>>()
  for at, (_, project) in projects {
    invariant experts.size == at
    invariant every i in 0..at { knows_category(experts[i], state, projects[i].1, judge_ids) }
    invariant every name, row in by_category {
      row.size == judges.size
        and every column, judge in judges { row[column] == judge.categories.has(name) }
    }

    if project.category is some(name) {
      experts.push(
        by_category.get_or_insert_by(name, () => judges.map(judge => judge.categories.has(name)))
      )
    } else {
      experts.push([])
    }
  }

  experts
}

// Whether the seats that are stored for a project are those of a row of the planner's grid.
spec fn has_seats_of(
  row: [Cell],
  state: State,
  event_id: Str,
  project_id: Str,
  judge_ids: [Text],
) -> Bool {
  row.size == judge_ids.size and every column in 0..judge_ids.size {
    state.is_seated((event_id, project_id, judge_ids[column])) == (row[column] is :movable | :fixed)
  }
}

fn save_panel(
  edit state: State,
  event_id: Str,
  project_id: Str,
  judge_ids: [Text],
  given: [Cell],
  planned: [Cell],
  unscored: ProofOnly<Cell>,
) {
  proved require unscored is :movable | :fixed, state.is_competing(event_id, project_id)
  proved require judge_ids.all_distinct(id => id), planner.respects(planned, given)
  proved require is_row_of(given, state, event_id, project_id, judge_ids, unscored)
  claim only_reseats(old state, state, event_id)
  claim if unscored is :fixed { keeps_seats(old state, state) }
  claim has_seats_of(planned, state, event_id, project_id, judge_ids)
  claim every key: PairingKey {
    key.1 == project_id or state.pairings.row(key) == (old state).pairings.row(key)
  }

  for column, judge_id in judge_ids {
    is_seated = planned[column].is_seated()
    if is_seated == given[column].is_seated() { continue }
    key: PairingKey = (event_id, project_id, judge_id)
    if is_seated { state.pairings.insert(key, :assigned) } else { unseat(edit state, key) }
  }
}

fn save_grid(
  edit state: State,
  event_id: Str,
  project_ids: [Text],
  judge_ids: [Text],
  given: Grid,
  planned: Grid,
  unscored: ProofOnly<Cell>,
) {
  proved require unscored is :movable | :fixed
  proved require project_ids.all_distinct(id => id), judge_ids.all_distinct(id => id)
  proved require given.size == project_ids.size, planned.size == project_ids.size
  proved require every at, id in project_ids {
    state.is_competing(event_id, id)
      and is_row_of(given[at], state, event_id, id, judge_ids, unscored)
      and planner.respects(planned[at], given[at])
  }

  claim only_reseats(old state, state, event_id)
  claim if unscored is :fixed { keeps_seats(old state, state) }
  claim every at, id in project_ids { has_seats_of(planned[at], state, event_id, id, judge_ids) }

  for at, project_id in project_ids {
    invariant every i in 0..at {
      has_seats_of(planned[i], state, event_id, project_ids[i], judge_ids)
    }

    invariant every i in at..project_ids.size {
      is_row_of(given[i], state, event_id, project_ids[i], judge_ids, unscored)
    }

    save_panel(edit state, event_id, project_id, judge_ids, given[at], planned[at], unscored)
  }
}
