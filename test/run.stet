// Tries the built server, on real sockets and files. It's run in an empty folder, with the
// program's path in PROGRAM, a free port in PORT, and its address in URL.
import exec
import json { Json }
import settings
import web

data Named is Json { name: Text }
data Saved is Json { id: Text }

const organizer_token = "a-token-for-this-test-only"

// Starts the server, and waits until it says that it's ready.
fn start() -> exec.Child {
  program = settings.program("PROGRAM") else panic("PROGRAM isn't set")
  options = exec.Start {
    output: :pipe,
    error: :inherit,
    env: [exec.Variable { name: "ORGANIZER_TOKENS", value: "ann:{organizer_token}" }],
    overrides: exec.any_environment(),
  }

  :started(server) = exec.start(program, options) else panic("the server didn't start")
  if Exec.stream(server, :output)?.next() is none { panic("the server didn't start") }
  server
}

fn client(token: Str) -> web.Client {
  url = settings.url("URL") else panic("URL isn't set")
  web.Client { site: web.site(url), auth: web.bearer_from_secret(copy token, url) }
}

fn main() {
  var server = start()
  ann = client(organizer_token)
  event = ann.post_json<Saved>("/events", json.encode(Named { name: "Spring fair" }))

  // The event is really on the disk.
  _ = exec.stop(server, :kill, 0s)
  server = start()
  if ann.get_json<Named>("/events/{event.id}").name != "Spring fair" { panic("the event is lost") }
  if exec.stop(server, :term, 10s) is not :exited(0) { panic("the server didn't stop cleanly") }
}
