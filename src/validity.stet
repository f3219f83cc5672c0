// What's always true of the stored data. `State.rules` has every change prove that it stays so.
part of state

// The stored rows that seat a judge on a project's panel.
pub spec fn State.panel(self, event_id: Str, project_id: Str) -> [(PairingKey, Pairing)] {
  @pairings.entries().filter(((key, pairing)) => {
    key.0 == event_id and key.1 == project_id and pairing is not :conflict(_)
  })
}

pub spec fn State.is_seated(self, key: PairingKey) -> Bool {
  @pairings.row(key) is some(:assigned | :scored(_))
}

// Panels have no seats until the event is assigned.
pub spec fn State.panel_size(self, event_id: Str) -> Int {
  @events.row(event_id)?.panel_size else 0
}

pub spec fn State.has_project(self, event_id: Str, project_id: Str) -> Bool {
  @projects.row((event_id, project_id)) is not none
}

pub spec fn State.is_competing(self, event_id: Str, project_id: Str) -> Bool {
  @projects.row((event_id, project_id)) is some(project) and not project.is_withdrawn
}

pub spec fn is_same_entry(a: Project, b: Project) -> Bool {
  names.digest(a.title) == names.digest(b.title)
    and names.digest(a.entrants) == names.digest(b.entrants)
}

// Whether this is one of the event's judges, and they haven't dropped out.
pub spec fn State.remains(self, event_id: Str, judge_id: Str) -> Bool {
  @judges.row(judge_id) is some(judge)
    and judge.event_id == event_id
    and judge.status is not :dropped_out
}

// A conflict bars a judge from a panel, and so does dropping out before they've scored it.
pub spec fn State.may_sit(self, key: PairingKey) -> Bool {
  match @pairings.row(key) {
    some(:conflict(_)) => false
    some(:scored(_)) => true
    some(:assigned) | none => @remains(key.0, key.2)
  }
}

// How many judges may sit on a project's panel.
pub spec fn State.eligible(self, event_id: Str, project_id: Str) -> Int {
  @judges.entries().count(((id, _)) => @may_sit((event_id, project_id, id)))
}

// So a project that has too few of those has no panel that would do.
pub proof fn no_panel_is_larger(state: State, event_id: Str, project_id: Str, panel: [Text]) {
  require state.is_valid(), panel.all_distinct(id => id)
  require panel.all(id => state.may_sit((event_id, project_id, id)))
  claim panel.size <= state.eligible(event_id, project_id)

  spec eligible =
    state.judges.entries().filter(((id, _)) => state.may_sit((event_id, project_id, id)))
  pigeonhole(panel, id => id, eligible.map(row => row.0))
}

// Workloads and experts are counted over these, so they leave out withdrawn projects.
pub spec fn State.project_ids(self, event_id: Str) -> [Text] {
  @projects.entries()
    .filter(((key, project)) => key.0 == event_id and not project.is_withdrawn)
    .map(((key, _)) => key.1)
}

pub spec fn State.judge_ids(self, event_id: Str) -> [Text] {
  @judges.entries().filter(((_, judge)) => judge.event_id == event_id).map(((id, _)) => id)
}

// Every pairing is of a project and a judge of one event. No seat is on a withdrawn project, and no
// unscored seat is a dropout's.
pub spec fn State.has_sound_pairings(self) -> Bool {
  every key: PairingKey {
    if @pairings.row(key) is some(pairing) {
      @has_project(key.0, key.1)
        and @judges.row(key.2)?.event_id == key.0
        and (pairing is :conflict(_) or @is_competing(key.0, key.1))
        and (pairing is not :assigned or @remains(key.0, key.2))
    }
  }
}

// A panel has the event's size, unless each remaining judge is on it or has a conflict with it.
// This is only for proofs. The guard that runs is `State.seat_counts_are_right`.
pub spec fn State.has_fullest_panel(self, event_id: Str, project_id: Str) -> Bool {
  seats = @panel(event_id, project_id).size
  if seats >= @panel_size(event_id) { return seats == @panel_size(event_id) }
  every judge_id: Text {
    if @remains(event_id, judge_id) { @pairings.row((event_id, project_id, judge_id)) is not none }
  }
}

pub spec fn State.is_valid(self) -> Bool {
  @has_sound_pairings() and every event_id: Text {
    every project_id: Text {
      if @is_competing(event_id, project_id) { @has_fullest_panel(event_id, project_id) }
    }
  }
}

// The same, except that one event's panels may have to be filled, if it has been assigned.
pub spec fn State.is_valid_but_for(self, unfilled_id: Str) -> Bool {
  @has_sound_pairings() and every event_id: Text {
    every project_id: Text {
      if @is_competing(event_id, project_id) {
        (event_id == unfilled_id and @panel_size(event_id) > 0)
          or @has_fullest_panel(event_id, project_id)
      }
    }
  }
}

pub proof fn new_state_is_valid() { claim State {}.is_valid() }
