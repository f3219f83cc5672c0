// Runs the largest event that's allowed through the built server, on real sockets and files. It's
// run in an empty folder, with the program's path in PROGRAM and its address in URL.
import error
import exec
import json { Json }
import settings
import tasks
import web

data Named is Json { name: Text }
data NewProject is Json { title: Text, entrants: Text, category: Text? = none }
data NewJudge is Json { name: Text, categories: List<Text> }
data Known is Json { categories: List<Text> }
data Saved is Json { id: Text }
data Invited is Json { id: Text, invitation: Text }
data Joined is Json { token: Text }
data Seat { project_id: Text }
data Seats is Json { assignments: List<Seat> }
data Refusal is Json { short_projects: List<Seat> }
data Failure is Json { error: Text }
data Workload { scored: Int, waiting: Int }
data Panel { id: Text, experts: Int }
data Progress is Json { judges: List<Workload>, projects: List<Panel> }
data Standing { average: F64?, is_complete: Bool }
data Standings is Json { standings: List<Standing> }

const max_projects = 1_000
const max_judges = 300
const max_categories = 50
const largest_panels = `{"panel_size":10}`

const organizer_token = "a-token-for-this-test-only"

// Starts the server, and waits until it says that it's ready.
fn start() -> exec.Child {
  program = settings.program("PROGRAM") else panic("PROGRAM isn't set")
  options = exec.Start {
    output: :pipe,
    error: :inherit,
    env: [exec.Variable { name: "ORGANIZER_TOKENS", value: "ann:{organizer_token}" }],
    overrides: exec.any_environment(),
  }

  :started(server) = exec.start(program, options) else panic("the server didn't start")
  if Exec.stream(server, :output)?.next() is none { panic("the server didn't start") }
  server
}

fn client(token: Str) -> web.Client {
  url = settings.url("URL") else panic("URL isn't set")
  web.Client { site: web.site(url), auth: web.bearer_from_secret(copy token, url) }
}

fn ensure(holds: Bool, what: Str) {
  if holds { return }
  fail error.other("expected that {what}")
}

// Returns a name of the greatest length.
fn long_name(number: Int) -> Text { "🌋".repeat(196) + number.zero_pad(4) }

fn named(number: Int) -> Text { json.encode(Named { name: long_name(number) }) }

// Sends a request that has to get 409, and returns the reply.
fn refused(api: web.Client, path: Url, body: Str) -> web.Response {
  request = web.Request { method: "POST", body: :bytes("application/json", copy body.bytes) }
  :response(reply) = api.send(path, request) else fail error.other("there was no reply")
  ensure(reply.status == 409, "the status is 409, and not {reply.status}")
  reply
}

fn long_project(number: Int) -> Text {
  json.encode(NewProject { title: long_name(number), entrants: long_name(1) })
}

// Returns the id of a new event that has as many projects as it may.
fn add_full_event(ann: web.Client) -> Text {
  event = ann.post_json<Saved>("/events", named(0)).id
  _ = tasks.map_index(
    max_projects,
    max_tasks: 8,
    at => ann.post_json<Saved>("/events/{event}/projects", long_project(at)),
  )

  failure = refused(ann, "/events/{event}/projects", long_project(0)).parse_json<Failure>()
  ensure(failure.error == "too_many_projects", "the limit comes before any other refusal")
  event
}

fn add_judge(ann: web.Client, event: Str, number: Int) -> Invited {
  ann.post_json<Invited>("/events/{event}/judges", named(number))
}

// Nine judges are left, so every project falls short.
fn refuse_everything(ann: web.Client) {
  event = add_full_event(ann)
  for number in 0..max_judges {
    judge = add_judge(ann, event, number)
    if number < max_judges - 9 {
      _ = ann.post_json<Saved>("/events/{event}/judges/{judge.id}/dropout", `{}`)
    }
  }

  _ = refused(ann, "/events/{event}/judges", named(max_judges))
  refusal = refused(ann, "/events/{event}/assignment", largest_panels).parse_json<Refusal>()
  ensure(refusal.short_projects.size == max_projects, "every project is short")
}

fn assign_evenly(ann: web.Client, event: Str) -> Progress {
  began = Clock.monotonic()
  _ = ann.post_json<Saved>("/events/{event}/assignment", largest_panels)
  ensure(Clock.monotonic() - began <= 3s, "assigning takes 3 seconds at most")
  progress = ann.get_json<Progress>("/events/{event}/progress")
  ensure(progress.judges.all(judge => judge.waiting is 33 | 34), "the work is even")
  progress
}

// A tenth of the projects are withdrawn, and then the rest.
fn withdraw_everything(ann: web.Client) {
  event = add_full_event(ann)
  for number in 0..max_judges { _ = add_judge(ann, event, number) }
  projects = assign_evenly(ann, event).projects
  for (leavers, workload) in [(projects[..100], 30), (projects[100..], 0)] {
    _ = tasks.map(leavers, max_tasks: 8, project => {
      ann.post_json<Saved>("/events/{event}/projects/{project.id}/withdrawal", `{}`)
    })

    _ = ann.post_json<Saved>("/events/{event}/assignment", largest_panels)
    judges = ann.get_json<Progress>("/events/{event}/progress").judges
    ensure(judges.all(judge => judge.waiting == workload), "each judge has {workload} seats")
  }

  late = json.encode(NewProject { title: "P", entrants: "E" })
  failure = refused(ann, "/events/{event}/projects", late).parse_json<Failure>()
  ensure(failure.error == "too_many_projects", "withdrawn projects count toward the limit")
}

// Each category has 20 projects, and 6 judges who know just that one. Then each judge knows every
// category but that one, so most seats have to move.
fn seat_experts(ann: web.Client) {
  event = ann.post_json<Saved>("/events", named(0)).id
  names = List.filled_by(max_categories, number => long_name(number))
  for number in 0..max_categories {
    _ = ann.post_json<Named>("/events/{event}/categories", named(number))
  }

  _ = refused(ann, "/events/{event}/categories", named(max_categories))
  _ = tasks.map_index(max_projects, max_tasks: 8, at => {
    project = NewProject { title: "P{at}", entrants: "E", category: names[at % max_categories] }
    ann.post_json<Saved>("/events/{event}/projects", json.encode(project))
  })

  judges = List.filled_by(max_judges, at => {
    judge = NewJudge { name: long_name(at), categories: [names[at % max_categories]] }
    ann.post_json<Saved>("/events/{event}/judges", json.encode(judge))
  })

  panels = assign_evenly(ann, event).projects
  ensure(panels.all(panel => panel.experts == 6), "each project has its 6 experts")

  for at, judge in judges {
    known = Known { categories: names.filter(name => name != names[at % max_categories]) }
    _ = ann.post_json<Saved>("/events/{event}/judges/{judge.id}/categories", json.encode(known))
  }

  reseated = assign_evenly(ann, event).projects
  ensure(reseated.all(panel => panel.experts == 10), "experts have every seat")
}

// Ten judges get all the work, and then the others arrive and nearly every seat moves. Returns the
// event's id, once it's all scored.
fn judge_everything(ann: web.Client) -> Text {
  event = add_full_event(ann)
  var judges = List.filled_by(10, number => add_judge(ann, event, number))
  _ = ann.post_json<Saved>("/events/{event}/assignment", largest_panels)
  for number in 10..max_judges { judges.push(add_judge(ann, event, number)) }
  workloads = assign_evenly(ann, event).judges

  // The first ten were on every panel, so each seat that they have now is one that they kept.
  ensure(workloads[..10].all(judge => judge.waiting == 34), "just 9,660 seats move")

  _ = ann.post_json<Saved>("/events/{event}/judges/{judges[0].id}/dropout", `{}`)
  _ = tasks.map(judges[1..], max_tasks: 16, invited => {
    judge = client(client(invited.invitation).post_json<Joined>("/me/token", `{}`).token)
    for seat in judge.get_json<Seats>("/me/assignments").assignments {
      _ = judge.post_json<json.RawJson>("/me/assignments/{seat.project_id}/score", `{"score":75}`)
    }
  })

  event
}

fn main() {
  var server = start()
  ann = client(organizer_token)
  refuse_everything(ann)
  withdraw_everything(ann)
  seat_experts(ann)
  event = judge_everything(ann)

  // The scores are really on the disk.
  _ = exec.stop(server, :kill, 0s)
  server = start()
  standings = ann.get_json<Standings>("/events/{event}/standings").standings
  scored = standings.count(row => row.is_complete and row.average == 75.0)
  ensure(scored == max_projects, "every score is kept")
  ensure(exec.stop(server, :term, 10s) is :exited(0), "the server stops cleanly")
}
