// Tests of the whole server. They find each route by themselves, including any that's added later.
// If one of them can't make a request work, send that route one in `set_up_customer`.
import server/access_test { Customer }
import server/request_search
import server/scenarios
import ./fair { Fair, with_server }

with scenarios

fn set_up_customer(name: Str) -> Customer {
  fair = Fair(name)
  judge = fair.add_judge("{name}-judge")
  _ = fair.add_project("{name}-project")
  expect judge.declare_conflict(fair.add_project("{name}-coached")).status() == 204
  leaver = fair.add_judge("{name}-leaver")
  _ = fair.add_judge("{name}-other")
  _ = fair.add_project("{name}-spare")
  expect fair.assign(1).status() == 200
  expect judge.score(judge.assignments()[0], 50).status() == 201
  Customer {
    people: [fair.organizer, judge.client],
    refused: [(judge.client, "/events/*")],
    leavers: [
      (
        leaver.client,
        fair.organizer.new_request("POST", "{fair.path}/judges/{leaver.id}/dropout", ""),
      ),
    ],
  }
}

test "each route keeps one organizer's events from another's" {
  set_time_limit(5m)
  access_test.run(with_server, set_up_customer)
}

test "no sequence of requests breaks a rule, panics or gets a 500" (seed: request_search.Seed) {
  request_search.run(with_server, seed, set_up_customer)
}
