// What a judge does once they've joined. These routes take the judge and the event from the token,
// and never from the request.
import error
import json { Json }
import server/http { Request, Response, SignedIn }
import server/verbs { Verbs }
import ./access
import ./panels
import ./state { Conflict, database, PairingKey, Reason, Score }

pub fn add_routes(edit router: http.Router<Text>) {
  router.read("GET /me/projects", list_projects)
  router.write("POST /me/projects/:project_id/conflict", declare_conflict)
  router.read("GET /me/assignments", list_assignments)
  router.write("POST /me/assignments/:project_id/score", submit_score)
}

data ListedProject is Json { id: Text, title: Text, entrants: Text, has_conflict: Bool }
data ProjectList is Json { projects: List<ListedProject> }

// Shows just enough of every project for a judge to recognize a conflict.
fn list_projects(caller: SignedIn<Text>, request: Request) -> ProjectList {
  database.read(request, state => {
    event_id = access.joined_judge(state, caller.id, caller.role).event_id
    projects = state.projects_of(event_id).map(((id, project)) => {
      has_conflict = state.pairings.get((event_id, id, caller.id)) is some(:conflict(_))
      ListedProject { id, title: project.title, entrants: project.entrants, has_conflict }
    })

    ProjectList { projects }
  })
}

data NewConflict is Json { reason: Reason = "" }

// A conflict is recorded even if nobody can take the judge's seat. Declaring it again changes
// nothing.
fn declare_conflict(
  caller: SignedIn<Text>,
  request: Request,
  project_id: Str,
  new: NewConflict,
) -> Response {
  database.write(request, caller, (state, tx) => {
    event_id = access.joined_judge(state, tx.user_id, tx.role).event_id
    if not state.projects.has((event_id, project_id)) { fail error.not_found() }

    key: PairingKey = (event_id, project_id, tx.user_id)
    pairing = state.pairings.get(key)
    if pairing is some(:conflict(_)) { return http.empty(204) }

    set_aside = pairing?.submitted_score()
    state.pairings.put(key, :conflict(Conflict { reason: new.reason, set_aside }))
    if pairing is not none { _ = panels.fill_empty_seats(edit state, event_id) }

    http.empty(204)
  })
}

data Assignment { project_id: Text, title: Text, entrants: Text, score: Int? }
Assignment is Json { writes_null = true }

data AssignmentList is Json { assignments: List<Assignment> }

fn list_assignments(caller: SignedIn<Text>, request: Request) -> AssignmentList {
  database.read(request, state => {
    event_id = access.joined_judge(state, caller.id, caller.role).event_id
    assignments = state.seats_of(caller.id).map(((project_id, pairing)) => {
      project = state.projects.get((event_id, project_id)) else panic("no project is ever removed")
      score = pairing.submitted_score()
      Assignment { project_id, title: project.title, entrants: project.entrants, score }
    })

    AssignmentList { assignments }
  })
}

data Scored is Json { score: Score }

fn submit_score(
  caller: SignedIn<Text>,
  request: Request,
  project_id: Str,
  new: Scored,
) -> Response {
  database.write(request, caller, (state, tx) => {
    event_id = access.joined_judge(state, tx.user_id, tx.role).event_id
    key: PairingKey = (event_id, project_id, tx.user_id)
    match state.pairings.get(key) {
      some(:assigned) => state.pairings.put(key, :scored(new.score))
      some(:scored(_)) => fail error.conflict("A submitted score is final.", code: "score_locked")
      some(:conflict(_)) | none => fail error.not_found()
    }

    http.json_of(201, new)
  })
}
