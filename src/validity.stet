// What's always true of the stored data. `State.rules` has every change prove that it stays so.
part of state

// Every pairing is of a project and a judge of one event. No seat is on a withdrawn project, and no
// unscored seat is a dropout's.
pub spec fn State.has_sound_pairings(self) -> Bool {
  every key: PairingKey {
    if @pairings.row(key) is some(pairing) {
      @has_project(key.0, key.1)
        and @judges.row(key.2)?.event_id == key.0
        and (pairing is :conflict(_) or @is_competing(key.0, key.1))
        and (pairing is not :assigned or @remains(key.0, key.2))
    }
  }
}

// A panel has the event's size, unless each remaining judge is on it or has a conflict with it.
// This is only for proofs. The guard that runs is `State.seat_counts_are_right`.
pub spec fn State.has_fullest_panel(self, event_id: Str, project_id: Str) -> Bool {
  seats = @panel(event_id, project_id).size
  if seats >= @panel_size(event_id) { return seats == @panel_size(event_id) }
  every judge_id: Text {
    if @remains(event_id, judge_id) { @pairings.row((event_id, project_id, judge_id)) is not none }
  }
}

pub spec fn State.is_valid(self) -> Bool {
  @has_sound_pairings() and every event_id: Text {
    every project_id: Text {
      if @is_competing(event_id, project_id) { @has_fullest_panel(event_id, project_id) }
    }
  }
}

// The same, except that one event's panels may have to be filled, if it has been assigned.
pub spec fn State.is_valid_but_for(self, unfilled_id: Str) -> Bool {
  @has_sound_pairings() and every event_id: Text {
    every project_id: Text {
      if @is_competing(event_id, project_id) {
        (event_id == unfilled_id and @panel_size(event_id) > 0)
          or @has_fullest_panel(event_id, project_id)
      }
    }
  }
}

pub proof fn new_state_is_valid() { claim State {}.is_valid() }
