// Lemmas for counting the seats on a panel.
part of state

pub proof fn panel_has_each_seat_once(state: State, event_id: Str, project_id: Str) {
  spec panel = state.panel(event_id, project_id)
  claim panel.all_distinct(row => row.0.2)
  claim every (key, _) in panel {
    key.0 == event_id and key.1 == project_id and state.is_seated(key)
  }

  claim every judge_id: Text {
    if state.is_seated((event_id, project_id, judge_id)) { panel.any(row => row.0.2 == judge_id) }
  }

  prove state.pairings.entries().all_distinct(row => row.0)
}

// Any list that has each of the panel's judges once will do for counting them.
pub proof fn count_panel(state: State, event_id: Str, project_id: Str, judge_ids: [Text]) {
  require judge_ids.all_distinct(id => id)
  require every id: Text {
    if state.is_seated((event_id, project_id, id)) { judge_ids.has(id) }
  }

  claim state.panel(event_id, project_id).size
    == judge_ids.count(id => state.is_seated((event_id, project_id, id)))

  panel_has_each_seat_once(state, event_id, project_id)
  spec panel = state.panel(event_id, project_id)
  spec seated = judge_ids.filter(id => state.is_seated((event_id, project_id, id)))
  pigeonhole(panel, row => row.0.2, seated)
  pigeonhole(seated, id => id, panel.map(row => row.0.2))
}

// The same for the judges who may sit on it.
pub proof fn count_eligible(state: State, event_id: Str, project_id: Str, judge_ids: [Text]) {
  require state.has_sound_pairings(), judge_ids.all_distinct(id => id)
  require every id: Text {
    if state.may_sit((event_id, project_id, id)) { judge_ids.has(id) }
  }

  claim state.eligible(event_id, project_id)
    == judge_ids.count(id => state.may_sit((event_id, project_id, id)))

  spec stored =
    state.judges.entries().filter(((id, _)) => state.may_sit((event_id, project_id, id)))
  spec listed = judge_ids.filter(id => state.may_sit((event_id, project_id, id)))
  prove state.judges.entries().all_distinct(row => row.0)
  prove every id in listed { stored.any(row => row.0 == id) }
  pigeonhole(stored, row => row.0, listed)
  pigeonhole(listed, id => id, stored.map(row => row.0))
}

pub proof fn same_seats_count_alike(a: State, b: State, event_id: Str, project_id: Str) {
  require every id: Text {
    a.is_seated((event_id, project_id, id)) == b.is_seated((event_id, project_id, id))
  }

  claim a.panel(event_id, project_id).size == b.panel(event_id, project_id).size

  panel_has_each_seat_once(a, event_id, project_id)
  panel_has_each_seat_once(b, event_id, project_id)
  spec first = a.panel(event_id, project_id)
  spec second = b.panel(event_id, project_id)
  pigeonhole(first, row => row.0.2, second.map(row => row.0.2))
  pigeonhole(second, row => row.0.2, first.map(row => row.0.2))
}

// Two lists that have the same items, and no key twice, differ only in their order.
proof fn same_items<T: Exact, K: Exact>(a: [T], b: [T], key: fn(T) -> K) {
  require a.all_distinct(key), b.all_distinct(key)
  require every item in a { b.has(item) }, every item in b { a.has(item) }
  claim is_permutation(a, b)
}

pub proof fn lists_each_project_once(state: State, event_id: Str, ids: [Text]) {
  require ids.all_distinct(id => id),
    every id: Text { ids.has(id) == state.is_competing(event_id, id) }
  claim is_permutation(ids, state.project_ids(event_id))

  spec rows = state.projects.entries()
    .filter(((key, project)) => key.0 == event_id and not project.is_withdrawn)
  prove state.projects.entries().all_distinct(row => row.0)
  prove every id in ids { rows.any(row => row.0.1 == id) }
  same_items(ids, state.project_ids(event_id), id => id)
}

pub proof fn lists_each_judge_once(state: State, event_id: Str, ids: [Text]) {
  require ids.all_distinct(id => id),
    every id: Text { ids.has(id) == (state.judges.row(id)?.event_id == event_id) }
  claim is_permutation(ids, state.judge_ids(event_id))

  spec rows = state.judges.entries().filter(((_, judge)) => judge.event_id == event_id)
  prove every id in ids { rows.any(row => row.0 == id) }
  same_items(ids, state.judge_ids(event_id), id => id)
}
