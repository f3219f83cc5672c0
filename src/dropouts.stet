// The route with which an organizer drops a judge, and gives their unscored seats to others.
import server/http { Request, Response, Staff }
import server/verbs { Verbs }
import ./access
import ./judges
import ./panels
import ./shortfalls { Shortfall }
import ./state { database, needs_only_filling, PairingKey, State }

pub fn add_routes(edit router: http.Router<Text>) {
  router.write("POST /events/:event_id/judges/:judge_id/dropout", drop_out)
}

// The judge's scores stand, and their other seats go to other judges.
fn drop_out(caller: Staff<Text>, request: Request, event_id: Str, judge_id: Str) -> Response {
  database.write(request, caller, (state, tx) => drop(edit state, tx.user_id, event_id, judge_id))
}

fn drop(edit state: State, organizer: Str, event_id: Str, judge_id: Str) -> Response {
  claim succeeds
    == ((old state).events.row(event_id)?.organizer == organizer
      and (old state).judges.row(judge_id)?.event_id == event_id)

  // It's refused just if one of the judge's unscored projects would be short without them.
  claim if succeeds and (old state).is_valid() {
    is_refused = any id: Text {
      (old state).pairings.row((event_id, id, judge_id)) is some(:assigned)
        and shortfalls.is_short(state, event_id, id, state.panel_size(event_id))
    }

    result.status == if is_refused { 409 } else { 200 }
  }

  claim if succeeds and (old state).is_valid() and result.status == 409 {
    any shortfalls.refusal(short) returned refusal {
      identical(refusal, result)
        and shortfalls.names_short(short, state, event_id, state.panel_size(event_id), id => {
          (old state).pairings.row((event_id, id, judge_id)) is some(:assigned)
        })
    }
  }

  _ = access.own_judge(state, organizer, event_id, judge_id)
  short = replace_dropout(edit state, event_id, judge_id)
  if not short.is_empty() { return shortfalls.refusal(short) }
  http.json_of(200, judges.view(judge_id, state.judge(judge_id)))
}

// Drops a judge, and gives their unscored seats to others. Returns those of their projects that are
// left short.
fn replace_dropout(edit state: State, event_id: Str, judge_id: Str) -> List<Shortfall> {
  proved require state.judges.row(judge_id)?.event_id == event_id
  claim if (old state).is_valid() { state.is_valid() }
  claim state.judges.row(judge_id)?.status == :dropped_out
  claim if (old state).is_valid() {
    shortfalls.names_short(result, state, event_id, state.panel_size(event_id), id => {
      (old state).pairings.row((event_id, id, judge_id)) is some(:assigned)
    })
  }

  spec before = state
  vacated = vacate(edit state, event_id, judge_id)
  _ = state.judges.update(judge_id, judge => judge.status = :dropped_out)
  prove if before.is_valid() { state.is_valid_but_for(event_id) } by {
    needs_only_filling(before, state, event_id)
  }

  panels.fill_empty_seats(edit state, event_id).filter(short => vacated.has(short.project_id))
}

// Takes a judge off the panels that they haven't scored, and returns those projects' ids.
fn vacate(edit state: State, event_id: Str, judge_id: Str) -> Set<Text> {
  claim identical(state, State { ..old state, pairings: state.pairings })
  claim every key: PairingKey {
    was = (old state).pairings.row(key)
    state.pairings.row(key)
      == if key.0 == event_id and key.2 == judge_id and was is some(:assigned) { none } else { was }
  }

  claim every id: Text {
    result.has(id) == ((old state).pairings.row((event_id, id, judge_id)) is some(:assigned))
  }

  var vacated = Set<Text>()
  seats = state.seats_of(judge_id)
  for at, (project_id, pairing) in seats {
    invariant every key: PairingKey {
      was = (old state).pairings.row(key)
      if key.0 == event_id and key.2 == judge_id and vacated.has(key.1) {
        was is some(:assigned) and state.pairings.row(key) is none
      } else {
        state.pairings.row(key) == was
      }
    }

    invariant every i in 0..at { seats[i].1 is not :assigned or vacated.has(seats[i].0) }

    if pairing is not :assigned { continue }
    panels.unseat(edit state, (event_id, project_id, judge_id))
    vacated.add(project_id)
  }

  vacated
}
