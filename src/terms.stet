// The terms in which claims speak of the stored rows. None of this runs.
part of state

// The stored rows that seat a judge on a project's panel.
pub spec fn State.panel(self, event_id: Str, project_id: Str) -> [(PairingKey, Pairing)] {
  @pairings.entries().filter(((key, pairing)) => {
    key.0 == event_id and key.1 == project_id and pairing is not :conflict(_)
  })
}

pub spec fn State.is_seated(self, key: PairingKey) -> Bool {
  @pairings.row(key) is some(:assigned | :scored(_))
}

// Panels have no seats until the event is assigned.
pub spec fn State.panel_size(self, event_id: Str) -> Int {
  @events.row(event_id)?.panel_size else 0
}

pub spec fn State.has_project(self, event_id: Str, project_id: Str) -> Bool {
  @projects.row((event_id, project_id)) is not none
}

pub spec fn State.is_competing(self, event_id: Str, project_id: Str) -> Bool {
  @projects.row((event_id, project_id)) is some(project) and not project.is_withdrawn
}

// Whether two projects have the same title and entrants, however they're typed.
pub spec fn is_same_entry(a: Project, b: Project) -> Bool {
  names.digest(a.title) == names.digest(b.title)
    and names.digest(a.entrants) == names.digest(b.entrants)
}

// Whether this is one of the event's judges, and they haven't dropped out.
pub spec fn State.remains(self, event_id: Str, judge_id: Str) -> Bool {
  @judges.row(judge_id) is some(judge)
    and judge.event_id == event_id
    and judge.status is not :dropped_out
}

// A conflict bars a judge from a panel, and so does dropping out before they've scored it.
pub spec fn State.may_sit(self, key: PairingKey) -> Bool {
  match @pairings.row(key) {
    some(:conflict(_)) => false
    some(:scored(_)) => true
    some(:assigned) | none => @remains(key.0, key.2)
  }
}

// How many judges may sit on a project's panel.
pub spec fn State.eligible(self, event_id: Str, project_id: Str) -> Int {
  @judges.entries().count(((id, _)) => @may_sit((event_id, project_id, id)))
}

// So a project that has too few of those has no panel that would do.
pub proof fn no_panel_is_larger(state: State, event_id: Str, project_id: Str, panel: [Text]) {
  require state.is_valid(), panel.all_distinct(id => id)
  require panel.all(id => state.may_sit((event_id, project_id, id)))
  claim panel.size <= state.eligible(event_id, project_id)

  spec eligible =
    state.judges.entries().filter(((id, _)) => state.may_sit((event_id, project_id, id)))
  pigeonhole(panel, id => id, eligible.map(row => row.0))
}

// The aims are counted over these, so they leave out withdrawn projects.
pub spec fn State.project_ids(self, event_id: Str) -> [Text] {
  @projects.entries()
    .filter(((key, project)) => key.0 == event_id and not project.is_withdrawn)
    .map(((key, _)) => key.1)
}

pub spec fn State.judge_ids(self, event_id: Str) -> [Text] {
  @judges.entries().filter(((_, judge)) => judge.event_id == event_id).map(((id, _)) => id)
}
