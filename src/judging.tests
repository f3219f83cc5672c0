import tasks
import server/scenarios
import ./fair { Assigned, Fair, bad_field, column, error_of, with_server }

with scenarios

test "a conflict is shown to its judge and the organizer, and is only recorded once" {
  with_server(() => {
    fair = Fair("ann")
    volcano = fair.add_project("Volcano")
    (cy, di) = (fair.add_judge("Cy"), fair.add_judge("Di"))
    expect cy.declare_conflict(volcano).status() == 204
    expect cy.declare_conflict(volcano, "Other").status() == 204

    shown = fair.get("/projects/{volcano}")
    expect shown.int_at("conflicts.size") == 1 and shown.text_at("conflicts.0.judge") == "Cy"
    expect shown.text_at("conflicts.0.reason") == "I coached them"
    expect cy.client.get("/me/projects").json_at("projects.0.has_conflict") == "true"
    expect di.client.get("/me/projects").json_at("projects.0.has_conflict") == "false"
  })
}

test "a conflict's reason may be left out, and can have 200 characters" {
  with_server(() => {
    fair = Fair("ann")
    (a, cy, di) = (fair.add_project("A"), fair.add_judge("Cy"), fair.add_judge("Di"))
    expect bad_field(cy.declare_conflict(a, "é".repeat(201))) == "reason"
    expect fair.get("/projects/{a}").json_at("conflicts") == "[]"

    longest = "é".repeat(200)
    expect cy.declare_conflict(a, longest).status() == 204
    expect di.client.post("/me/projects/{a}/conflict", `{}`).status() == 204
    shown = fair.get("/projects/{a}")
    expect column<Text>(shown, "conflicts", "judge") == ["Cy", "Di"]
    expect column<Text>(shown, "conflicts", "reason") == [longest, ""]
  })
}

test "a judge can't declare a conflict in another event" {
  with_server(() => {
    volcano = Fair("ann").add_project("Volcano")
    expect Fair("ann").add_judge("Cy").declare_conflict(volcano).status() == 404
  })
}

test "a judge sees and scores only their own assignments" {
  with_server(() => {
    Assigned { fair, projects, judges } = Assigned(2, 2, 1)
    expect judges[0].assignments() == [projects[0]]
    expect judges[0].score(projects[1], 50).status() == 404
    expect fair.organizer.post("/me/assignments/{projects[0]}/score", `{"score":1}`).status() == 403
    expect judges[0].client.get("/me/assignments").json_at("assignments.0.score") == "null"
  })
}

test "a judge's lists have each project's own title and entrants" {
  with_server(() => {
    judge = Assigned(2, 1, 1).judges[0]
    for list in ["projects", "assignments"] {
      reply = judge.client.get("/me/{list}")
      expect column<Text>(reply, list, "title") == ["P0", "P1"]
      expect column<Text>(reply, list, "entrants") == ["The makers of P0", "The makers of P1"]
    }
  })
}

test "a score is a whole number from 0 to 100" {
  with_server(() => {
    Assigned { projects, judges, .. } = Assigned(2, 1, 1)
    path = "/me/assignments/{projects[0]}/score"
    for body in [`{"score":-1}`, `{"score":101}`, `{"score":7.5}`, `{"score":null}`, `{}`] {
      expect judges[0].client.post(path, body).status() == 400
    }

    expect judges[0].score(projects[0], 0).status() == 201
    expect judges[0].score(projects[1], 100).status() == 201
  })
}

test "a submitted score is locked, and its judge can't be moved or taken over" {
  with_server(() => {
    Assigned { fair, projects, judges } = Assigned(2, 1, 1)
    for id in projects { expect judges[0].score(id, 70).status() == 201 }
    expect error_of(judges[0].score(projects[0], 90)) == (409, "score_locked")
    expect error_of(fair.invite_again(judges[0])) == (409, "has_scored")

    _ = fair.add_judge("Late")
    expect fair.assign(1).status() == 200
    expect projects.all(id => fair.get("/projects/{id}").int_at("panel.0.score") == 70)
  })
}

test "when two scores for one seat arrive at once, the one that's accepted is kept" {
  with_server(() => {
    Assigned { fair, projects, judges } = Assigned(1, 1, 1)
    statuses = simulate(
      only: [],
      () => tasks.map_index(2, score => judges[0].score(projects[0], score).status()),
    )
    expect statuses.sorted() == [201, 409]
    expect statuses[fair.get("/projects/{projects[0]}").int_at("panel.0.score")] == 201
  })
}

test "whatever crashes, an acknowledged score is kept" {
  with_server(() => {
    Assigned { fair, projects, judges } = Assigned(1, 3, 3)
    replies = simulate(() => tasks.map_index(3, at => judges[at].score(projects[0], 60 + at)))
    for at, reply in replies {
      // A judge who got no answer tries again.
      if reply.end is not :status(201) { _ = judges[at].score(projects[0], 60 + at) }
      expect fair.get("/projects/{projects[0]}").int_at("panel.{at}.score") == 60 + at
    }
  })
}

test "a conflict after scoring keeps the score on record, but takes the judge off the panel" {
  with_server(() => {
    Assigned { fair, projects, judges } = Assigned(1, 1, 1)
    _ = judges[0].score(projects[0], 95)
    for _ in 0..2 {
      expect judges[0].declare_conflict(projects[0]).status() == 204
    }

    expect fair.get("/projects/{projects[0]}").int_at("conflicts.0.set_aside_score") == 95
    expect fair.panel(projects[0]) == "" and judges[0].score(projects[0], 10).status() == 404
  })
}
