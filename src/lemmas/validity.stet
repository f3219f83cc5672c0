// Lemmas that show that a change leaves the stored data valid.
part of state

// A change that gives and takes no seat, and brings in no judge or project, leaves the panels full.
pub proof fn panels_stay_full(before: State, after: State) {
  require before.is_valid(), after.has_sound_pairings()
  require every id: Text { is_untouched(before, after, id) }
  claim after.is_valid()

  prove every event_id: Text {
    every id: Text {
      if after.is_competing(event_id, id) { after.has_fullest_panel(event_id, id) }
    }
  } by {
    same_seats_count_alike(before, after, event_id, id)
  }
}

// A change to one event leaves only that event's panels to be filled.
pub proof fn needs_only_filling(before: State, after: State, event_id: Str) {
  require before.is_valid(), after.has_sound_pairings()
  require every id: Text { id == event_id or is_untouched(before, after, id) }
  require after.panel_size(event_id) >= before.panel_size(event_id)
  require every key: PairingKey {
    if after.is_seated(key) { before.is_seated(key) }
  }

  claim after.is_valid_but_for(event_id)

  prove every other_id: Text {
    every id: Text {
      if other_id != event_id and after.is_competing(other_id, id) {
        after.has_fullest_panel(other_id, id)
      }
    }
  } by {
    same_seats_count_alike(before, after, other_id, id)
  }

  prove every id: Text {
    if after.panel_size(event_id) == 0 { after.panel(event_id, id).size == 0 }
  }
}

// Whether an event has the seats that it had, and nothing has happened that calls for more.
pub spec fn is_untouched(before: State, after: State, event_id: Str) -> Bool {
  after.panel_size(event_id) == before.panel_size(event_id)
    and (every id: Text {
      if after.is_competing(event_id, id) { before.is_competing(event_id, id) }
    })
    and (every id: Text {
      if after.remains(event_id, id) { before.remains(event_id, id) }
    })
    and every key: PairingKey {
      key.0 != event_id
        or (after.is_seated(key) == before.is_seated(key)
          and (before.pairings.row(key) is none or after.pairings.row(key) is not none))
    }
}
