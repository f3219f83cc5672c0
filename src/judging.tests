import server/scenarios
import ./fair { Fair, with_server }

with scenarios

test "a conflict is shown to its judge and the organizer, and is only recorded once" {
  with_server(() => {
    fair = Fair("ann")
    volcano = fair.add_project("Volcano")
    (cy, di) = (fair.add_judge("Cy"), fair.add_judge("Di"))
    expect cy.declare_conflict(volcano).status() == 204
    expect cy.client.post("/me/projects/{volcano}/conflict", `{"reason":"Other"}`).status() == 204

    shown = fair.get("/projects/{volcano}")
    expect shown.int_at("conflicts.size") == 1 and shown.text_at("conflicts.0.judge") == "Cy"
    expect shown.text_at("conflicts.0.reason") == "I coached them"
    expect cy.client.get("/me/projects").json_at("projects.0.has_conflict") == "true"
    expect di.client.get("/me/projects").json_at("projects.0.has_conflict") == "false"
  })
}

test "a judge can't declare a conflict in another event" {
  with_server(() => {
    volcano = Fair("ann").add_project("Volcano")
    expect Fair("ann").add_judge("Cy").declare_conflict(volcano).status() == 404
  })
}
