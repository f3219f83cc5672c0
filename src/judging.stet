// What a judge does once they've joined. These routes take the judge and the event from the token,
// and never from the request.
import error
import json { Json }
import server/http { Request, Response, SignedIn }
import server/verbs { Verbs }
import ./access
import ./panels
import ./state {
  Conflict, database, Name, needs_only_filling, PairingKey, panels_stay_full, Project, Reason,
  Score, State,
}

pub fn add_routes(edit router: http.Router<Text>) {
  router.read("GET /me/projects", list_projects)
  router.write("POST /me/projects/:project_id/conflict", declare_conflict)
  router.read("GET /me/assignments", list_assignments)
  router.write("POST /me/assignments/:project_id/score", submit_score)
}

pub data ListedProject is Json { id: Text, title: Text, entrants: Text, has_conflict: Bool }
pub data ProjectList is Json { projects: List<ListedProject> }

// Shows just enough of every project for a judge to recognize a conflict.
fn list_projects(caller: SignedIn<Text>, request: Request) -> ProjectList {
  claim if succeeds {
    any projects_for(_, id, role) returned list {
      id == caller.id and role == caller.role and result == list
    }
  }

  database.read(request, state => projects_for(state, caller.id, caller.role))
}

pub fn projects_for(state: State, user_id: Str, role: Int) -> ProjectList {
  event_id = access.joined_judge(state, user_id, role).event_id
  projects = state.competing_projects(event_id).map(((id, project)) => {
    has_conflict = state.pairings.get((event_id, id, user_id)) is some(:conflict(_))
    ListedProject { id, title: project.title, entrants: project.entrants, has_conflict }
  })

  ProjectList { projects }
}

data NewConflict is Json { reason: Reason = "" }

// A conflict is recorded even if nobody can take the judge's seat. Declaring it again changes
// nothing.
fn declare_conflict(
  caller: SignedIn<Text>,
  request: Request,
  project_id: Str,
  new: NewConflict,
) -> Response {
  database.write(request, caller, (state, tx) => {
    event_id = access.joined_judge(state, tx.user_id, tx.role).event_id
    record_conflict(edit state, (event_id, project_id, tx.user_id), new.reason)
    http.empty(204)
  })
}

fn record_conflict(edit state: State, key: PairingKey, reason: Reason) {
  proved require state.judges.row(key.2)?.event_id == key.0
  claim if (old state).is_valid() { state.is_valid() }

  // A conflict with one of the event's projects is never turned away, unless that's withdrawn.
  claim succeeds == (old state).is_competing(key.0, key.1)
  claim if succeeds { state.pairings.row(key) is some(:conflict(_)) }

  // No other judge loses a seat by it.
  claim every other: PairingKey {
    if other != key and (old state).is_seated(other) { state.is_seated(other) }
  }

  (event_id, project_id, _) = key
  if error.found(state.projects.get((event_id, project_id))).is_withdrawn { fail error.not_found() }

  pairing = state.pairings.get(key)
  if pairing is some(:conflict(_)) { return }

  set_aside = pairing?.submitted_score()
  state.pairings.put(key, :conflict(Conflict { reason, set_aside }))
  if pairing is none {
    prove if (old state).is_valid() { state.is_valid() } by {
      // The judge had no seat, so no panel has lost one.
      panels_stay_full(old state, state)
    }

    return
  }

  prove if (old state).is_valid() { state.is_valid_but_for(event_id) } by {
    needs_only_filling(old state, state, event_id)
  }

  _ = panels.fill_empty_seats(edit state, event_id)
}

data Assignment { project_id: Text, title: Text, entrants: Text, category: Name?, score: Int? }
Assignment is Json { writes_null = true }

data AssignmentList is Json { assignments: List<Assignment> }

fn list_assignments(caller: SignedIn<Text>, request: Request) -> AssignmentList {
  claim if succeeds {
    any assignments_for(_, id, role) returned list {
      id == caller.id and role == caller.role and result == list
    }
  }

  database.read(request, state => assignments_for(state, caller.id, caller.role))
}

// Whether a row shows a seat that this judge has, with their own score.
spec fn is_own_seat(state: State, event_id: Str, judge_id: Str, row: Assignment) -> Bool {
  match state.pairings.row((event_id, row.project_id, judge_id)) {
    some(:assigned) => row.score is none
    some(:scored(score)) => row.score is some(shown) and shown == score
    some(:conflict(_)) | none => false
  }
}

fn assignments_for(state: State, user_id: Str, role: Int) -> AssignmentList {
  claim succeeds == (role == access.judge_role and state.judges.row(user_id)?.status == :joined)

  // It has all of the caller's seats, and nobody else's.
  claim if succeeds and state.is_valid() and state.judges.row(user_id) is some(judge) {
    result.assignments.all(row => is_own_seat(state, judge.event_id, user_id, row))
  }

  // None is of a withdrawn project.
  claim if succeeds and state.is_valid() and state.judges.row(user_id) is some(judge) {
    result.assignments.all(row => state.is_competing(judge.event_id, row.project_id))
  }

  // Each has its own project's title, entrants and category, since the judge goes by those.
  claim if succeeds and state.judges.row(user_id) is some(judge) {
    result.assignments.all(row => {
      state.projects.row((judge.event_id, row.project_id)) is some(project)
        and row.title == project.title
        and row.entrants == project.entrants
        and row.category == project.category
    })
  }

  claim if succeeds and state.judges.row(user_id) is some(judge) {
    every id: Text {
      if state.is_seated((judge.event_id, id, user_id)) {
        result.assignments.any(row => row.project_id == id)
      }
    }
  }

  event_id = access.joined_judge(state, user_id, role).event_id
  assignments = state.seats_of(user_id).map(((project_id, pairing)) => {
    Project { title, entrants, category, .. } = state.project(event_id, project_id)
    Assignment { project_id, title, entrants, category, score: pairing.submitted_score() }
  })

  AssignmentList { assignments }
}

data Scored is Json { score: Score }

fn submit_score(
  caller: SignedIn<Text>,
  request: Request,
  project_id: Str,
  new: Scored,
) -> Response {
  database.write(request, caller, (state, tx) => {
    event_id = access.joined_judge(state, tx.user_id, tx.role).event_id
    record_score(edit state, (event_id, project_id, tx.user_id), new.score)
    http.json_of(201, new)
  })
}

fn record_score(edit state: State, key: PairingKey, score: Score) {
  claim if (old state).is_valid() { state.is_valid() }

  // A score for a seat that's waiting for one is never turned away, and is stored as it was given.
  claim succeeds == ((old state).pairings.row(key) is some(:assigned))
  claim if succeeds { state.pairings.row(key) == :scored(score) }

  match state.pairings.get(key) {
    some(:assigned) => state.pairings.put(key, :scored(score))
    some(:scored(_)) => fail error.conflict("A submitted score is final.", code: "score_locked")
    some(:conflict(_)) | none => fail error.not_found()
  }

  prove if (old state).is_valid() { state.is_valid() } by { panels_stay_full(old state, state) }
}
