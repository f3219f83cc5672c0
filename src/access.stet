// Who is calling, and what they may reach. Handlers don't test the caller themselves.
import codec
import error
import server/auth
import server/config
import server/http
import ./state { database, Event, Judge, Project, State }

// Organizers are the server's staff, so a handler that takes a `Staff` is only for them.
pub const organizer_role = 1
pub const judge_role = 0

pub fn sign_in(organizers: config.Tokens, request: http.SignInRequest) -> auth.SignIn<Text> {
  if auth.verify_token(request.bearer(), organizers) is some(proof) {
    return auth.by_proof(proof, organizer_role)
  }

  auth.by_hash(request.bearer(), hash => {
    judge_id = database.state().token_holder(codec.hex(hash)) else return :unknown
    :found(judge_id, judge_role)
  })
}

// Another organizer's event gets 404, as if it didn't exist. In a change, pass its `user_id`, so
// that a proof of the rules knows who that is.
pub fn own_event(state: State, organizer: Str, event_id: Str) -> Event {
  claim if succeeds { state.events.row(event_id)?.organizer == organizer }

  event = error.found(state.events.get(event_id))
  if event.organizer != organizer { fail error.not_found() }
  event
}

pub fn own_judge(state: State, organizer: Str, event_id: Str, judge_id: Str) -> Judge {
  _ = own_event(state, organizer, event_id)
  judge = error.found(state.judges.get(judge_id))
  if judge.event_id != event_id { fail error.not_found() }
  judge
}

pub fn own_project(state: State, organizer: Str, event_id: Str, project_id: Str) -> Project {
  _ = own_event(state, organizer, event_id)
  error.found(state.projects.get((event_id, project_id)))
}

// Returns the judge who is calling, even if they only have an invitation. In a change, pass its
// `user_id` and `role`.
pub fn invited_or_joined(state: State, user_id: Str, role: Int) -> Judge {
  if role != judge_role {
    fail error.forbidden("This is for judges.", code: "not_a_judge")
  }

  judge = state.judge(user_id)
  if judge.status is :dropped_out { fail error.new(401, code: "token_revoked") }
  judge
}

// The same, but it refuses an invitation, since the organizer has seen that.
pub fn joined_judge(state: State, user_id: Str, role: Int) -> Judge {
  claim succeeds == (role == judge_role and state.judges.row(user_id)?.status == :joined)

  judge = invited_or_joined(state, user_id, role)
  if judge.status is not :joined {
    fail error.forbidden("First swap your invitation for a token.", code: "not_joined")
  }

  judge
}
