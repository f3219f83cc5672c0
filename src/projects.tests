import server/scenarios
import ./fair { Fair, with_server }

with scenarios

test "a project is only found in its own event" {
  with_server(() => {
    (spring, fall) = (Fair("ann"), Fair("ann"))
    volcano = spring.add_project("Volcano")
    expect spring.get("/projects/{volcano}").text_at("entrants") == "The makers of Volcano"
    expect fall.get("/projects/{volcano}").status() == 404

    expect spring.add_judge("Cy").client.get("/me/projects").text_at("projects.0.id") == volcano
    expect fall.add_judge("Di").client.get("/me/projects").int_at("projects.size") == 0
  })
}

test "an entry that's retried under its idempotency key gets the first reply" {
  with_server(() => {
    keyed = Fair("ann").with_idempotency_key("k")
    (first, again) = (keyed.enter("A"), keyed.enter("A"))
    expect first.status() == 201 and again.status() == 201
    expect again.text_at("id") == first.text_at("id")
  })
}
