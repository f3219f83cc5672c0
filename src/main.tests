// Tests of the whole server. They find each route by themselves, including any that's added later.
// If one of them can't make a request work, send that route one in `set_up_customer`.
import server/access_test { Customer }
import server/request_search
import server/scenarios { anonymous }
import server/two_worlds
import ./fair { Assigned, Fair, organizer, with_server }

with scenarios

fn set_up_customer(name: Str) -> Customer {
  fair = Fair(name)
  category = "{name}-category"
  expect fair.add_category(category).status() == 201
  (judge, leaver) = (fair.add_judge("{name}-judge", [category]), fair.add_judge("{name}-leaver"))
  _ = fair.add_judge("{name}-spare")
  projects = List.filled_by(6, at => {
    fair.add_project("{name}-project-{at}", if at % 2 == 0 { category } else { none })
  })

  expect judge.declare_conflict(projects[0]).status() == 204
  expect leaver.declare_conflict(projects[1]).status() == 204
  expect fair.assign(2).status() == 200
  expect judge.score(judge.assignments()[0], 50).status() == 201

  dropout = fair.organizer.new_request("POST", "{fair.path}/judges/{leaver.id}/dropout", "")
  Customer {
    people: [fair.organizer, judge.client],
    refused: [(judge.client, "/events/*")],
    leavers: [(leaver.client, dropout)],
  }
}

test "each route keeps one organizer's events from another's" {
  set_time_limit(5m)
  access_test.run(with_server, set_up_customer)
}

test "the health check needs no token" {
  with_server(() => { expect anonymous().get("/healthz").status() == 200 })
}

test "no sequence of requests breaks a rule, panics or gets a 500" (seed: request_search.Seed) {
  request_search.run(with_server, seed, set_up_customer)
}

// Assigns an event whose first judge knows its first project's category. The requests that say so
// show two_worlds what to send to those routes, where a locked category would tell of a score.
fn with_an_expert(project_count: Size, judge_count: Size) -> Assigned {
  event = Assigned(project_count, judge_count, 2)
  expect event.fair.add_category("Physics").status() == 201
  expect event.fair.set_category(event.projects[0], "Physics").status() == 200
  expect event.fair.set_categories(event.judges[0], ["Physics"]).status() == 200
  event
}

// This runs with the score and without it, and fails if the others are sent anything different.
test "nobody but the organizer can tell that another judge has scored" {
  set_time_limit(120s)
  two_worlds.run(with_server, worlds => {
    Assigned { projects, judges, .. } = with_an_expert(1, 2)
    _ = worlds.secretly(
      owner: judges[0].client,
      outsiders: [judges[1].client, organizer("bo"), anonymous()],
      () => judges[0].score(projects[0], 73),
    )
  })
}

test "nobody but the organizer can tell why a judge has a conflict" {
  set_time_limit(120s)
  two_worlds.run(with_server, worlds => {
    Assigned { fair, projects, judges } = with_an_expert(1, 3)
    path = "/me/projects/{projects[0]}/conflict"
    _ = worlds.secretly_either(
      owner: fair.organizer,
      outsiders: [judges[1].client, judges[2].client, organizer("bo"), anonymous()],
      () => judges[0].client.post(path, `{"reason":"Lu is my niece"}`),
      () => judges[0].client.post(path, `{}`),
    )
  })
}

// The outsiders include the judge who takes over the seat.
test "nobody but the organizer can tell that a conflict has set a score aside" {
  set_time_limit(120s)
  two_worlds.run(with_server, worlds => {
    Assigned { fair, projects, judges } = with_an_expert(1, 3)
    _ = worlds.secretly(
      owner: fair.organizer,
      outsiders: [judges[1].client, judges[2].client, organizer("bo"), anonymous()],
      () => judges[0].score(projects[0], 73),
    )
    expect judges[0].declare_conflict(projects[0]).status() == 204
  })
}

test "nobody but the organizer can tell that a judge who had no seat has a conflict" {
  set_time_limit(120s)
  two_worlds.run(with_server, worlds => {
    Assigned { fair, projects, judges } = with_an_expert(2, 4)
    _ = worlds.secretly(
      owner: fair.organizer,
      outsiders: [judges[0].client, judges[3].client, organizer("bo"), anonymous()],
      () => judges[2].declare_conflict(projects[0]),
    )
  })
}
