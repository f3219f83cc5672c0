// Who is calling, and what they may reach. Handlers don't test the caller themselves.
import error
import server/auth
import server/config
import server/http { Staff }
import ./state { Event, State }

// Organizers are the server's staff, so a handler that takes a `Staff` is only for them.
pub const organizer_role = 1

pub fn sign_in(organizers: config.Tokens, request: http.SignInRequest) -> auth.SignIn<Text> {
  auth.by_proof(auth.verify_token(request.bearer(), organizers), organizer_role)
}

// Another organizer's event gets 404, as if it didn't exist.
pub fn own_event(state: State, caller: Staff<Text>, event_id: Str) -> Event {
  claim if succeeds { state.events.row(event_id)?.organizer == caller.id }

  event = error.found(state.events.get(event_id))
  if event.organizer != caller.id { fail error.not_found() }
  event
}
