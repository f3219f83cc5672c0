// The route with which an organizer withdraws a project, and releases its judges.
import error
import server/http { Request, Response, Staff }
import server/verbs { Verbs }
import ./access
import ./panels
import ./projects
import ./state { database, PairingKey, Project, same_seats_count_alike, State }

pub fn add_routes(edit router: http.Router<Text>) {
  router.write("POST /events/:event_id/projects/:project_id/withdrawal", withdraw)
}

fn withdraw(caller: Staff<Text>, request: Request, event_id: Str, project_id: Str) -> Response {
  database.write(request, caller, (state, tx) => {
    _ = access.own_project(state, tx.user_id, event_id, project_id)
    store_withdrawal(edit state, event_id, project_id)
    http.json_of(200, projects.view(state, event_id, project_id))
  })
}

// The judges that it releases aren't given other seats until the organizer assigns again.
fn store_withdrawal(edit state: State, event_id: Str, id: Str) {
  proved require state.has_project(event_id, id)
  claim if (old state).is_valid() { state.is_valid() }

  // It's refused just if the project has a score that counts.
  claim if (old state).is_valid() {
    fails == any judge_id: Text {
      (old state).pairings.row((event_id, id, judge_id)) is some(:scored(_))
    }
  }

  claim if succeeds and (old state).is_valid() { only_withdraws(old state, state, event_id, id) }
  claim if not (old state).is_competing(event_id, id) { succeeds and identical(state, old state) }

  // No other project's panel changes.
  claim every key: PairingKey {
    (key.0 == event_id and key.1 == id) or state.pairings.row(key) == (old state).pairings.row(key)
  }

  if state.is_withdrawn(event_id, id) { return }

  // Otherwise an organizer could take submitted scores out of the results.
  if state.panel_of(event_id, id).any(((_, pairing)) => pairing is :scored(_)) {
    fail error.conflict("This project has a score, which is final.", code: "score_locked")
  }

  release_judges(edit state, event_id, id)
  _ = state.projects.update((event_id, id), project => project.is_withdrawn = true)
  prove if (old state).is_valid() { state.is_valid() } by {
    withdrawal_is_valid(old state, state, event_id, id)
  }
}

// Takes every judge off a panel that has no scores.
fn release_judges(edit state: State, event_id: Str, project_id: Str) {
  claim identical(state, State { ..old state, pairings: state.pairings })
  claim every key: PairingKey {
    was = (old state).pairings.row(key)
    if key.0 == event_id and key.1 == project_id and (old state).is_seated(key) {
      was is some(:assigned) and state.pairings.row(key) is none
    } else {
      state.pairings.row(key) == was
    }
  }

  seats = state.panel_of(event_id, project_id)
  for at, (seat, _) in seats {
    invariant every key: PairingKey {
      was = (old state).pairings.row(key)
      if seats[..at].any(row => row.0 == key) {
        was is some(:assigned) and state.pairings.row(key) is none
      } else {
        state.pairings.row(key) == was
      }
    }

    panels.unseat(edit state, seat)
  }
}

// Whether all that changed is that this project is withdrawn, and has lost its unscored seats.
spec fn only_withdraws(before: State, after: State, event_id: Str, project_id: Str) -> Bool {
  identical(after.events, before.events)
    and identical(after.judges, before.judges)
    and (every key: (Text, Text) {
      was = before.projects.row(key)
      if key.0 == event_id and key.1 == project_id {
        was is some(project)
          and after.projects.row(key) == Project { ..project, is_withdrawn: true }
      } else {
        after.projects.row(key) == was
      }
    })
    and every key: PairingKey {
      was = before.pairings.row(key)
      if key.0 == event_id and key.1 == project_id and was is not some(:conflict(_)) {
        was is not some(:scored(_)) and after.pairings.row(key) is none
      } else {
        after.pairings.row(key) == was
      }
    }
}

// Withdrawing a project and releasing its judges leaves no other panel short.
proof fn withdrawal_is_valid(before: State, after: State, event_id: Str, project_id: Str) {
  require before.is_valid(), only_withdraws(before, after, event_id, project_id)
  claim after.is_valid()

  prove every other_id: Text {
    every id: Text {
      if after.is_competing(other_id, id) { after.has_fullest_panel(other_id, id) }
    }
  } by {
    same_seats_count_alike(before, after, other_id, id)
  }
}
