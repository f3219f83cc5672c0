import tasks
import server/scenarios
import ./fair { Assigned, Fair, column, error_of, with_server, with_token }

with scenarios

test "a dropout's scores stand, their other seats are filled, and their token ends" {
  with_server(() => {
    Assigned { fair, projects, judges } = Assigned(4, 2, 1)
    _ = fair.add_judge("Spare")
    _ = judges[0].score(projects[0], 80)
    for _ in 0..2 {
      expect fair.drop_out(judges[0]).text_at("status") == "dropped_out"
    }

    expect projects.map(id => fair.panel(id)) == ["J0", "J1", "Spare", "J1"]
    expect fair.get("/projects/{projects[0]}").int_at("panel.0.score") == 80
    expect judges[0].client.get("/me").status() == 401
    expect error_of(fair.invite_again(judges[0])) == (409, "dropped_out")
    expect fair.assign(1).status() == 200 and fair.panel(projects[0]) == "J0"
  })
}

test "a dropout is refused until someone can take their seats" {
  with_server(() => {
    Assigned { fair, projects, judges } = Assigned(2, 2, 2)
    _ = judges[0].score(projects[0], 80)
    refused = fair.drop_out(judges[0])
    expect refused.status() == 409 and refused.int_at("short_projects.size") == 1
    expect refused.text_at("short_projects.0.project_id") == projects[1]
    expect judges[0].assignments() == projects

    _ = fair.add_judge("Spare")
    expect fair.drop_out(judges[0]).status() == 200
    expect projects.map(id => fair.panel(id)) == ["J0 J1", "J1 Spare"]
  })
}

test "a token that's stolen after a score is stopped by adding a judge, and dropping its owner" {
  with_server(() => {
    fair = Fair("ann")
    (a, b, cy) = (fair.add_project("A"), fair.add_project("B"), fair.add_judge("Cy"))
    expect fair.assign(1).status() == 200 and cy.score(a, 90).status() == 201
    thief = with_token("thief", cy.client.post("/me/token", "").text_at("token"))
    expect cy.client.get("/me").status() == 401
    expect error_of(fair.invite_again(cy)) == (409, "has_scored")
    expect error_of(fair.drop_out(cy)) == (409, "not_enough_judges")
    expect thief.get("/me").status() == 200

    di = fair.add_judge("Di")
    expect fair.drop_out(cy).status() == 200 and thief.get("/me").status() == 401
    expect fair.panel(a) == "Cy" and fair.get("/projects/{a}").int_at("panel.0.score") == 90
    expect di.assignments() == [b]
    expect column<Int>(fair.get("/progress"), "projects", "waiting") == [0, 1]
  })
}

test "once every score is in, dropping each judge keeps the results from changing" {
  with_server(() => {
    Assigned { fair, projects, judges } = Assigned(3, 3, 2)
    for at, judge in judges {
      for id in judge.assignments() { _ = judge.score(id, 70 + at) }
    }

    results = fair.get("/standings")
    expect results.json_at("is_complete") == "true"
    for judge in judges { expect fair.drop_out(judge).status() == 200 }

    for judge in judges { expect judge.declare_conflict(projects[0]).status() == 401 }
    expect fair.assign(2).status() == 200
    expect fair.get("/standings").body == results.body
  })
}

test "a late project is refused if too few judges remain" {
  with_server(() => {
    Assigned { fair, projects, judges } = Assigned(1, 2, 2)
    _ = judges[0].score(projects[0], 80)
    expect fair.drop_out(judges[0]).status() == 200
    refused = fair.enter("Late")
    expect refused.status() == 409 and refused.text_at("short_projects.0.title") == "Late"
    expect judges[1].assignments() == projects
  })
}

test "a score that races with its judge's dropout is either kept or refused" {
  with_server(() => {
    Assigned { fair, projects, judges } = Assigned(1, 2, 1)
    statuses = simulate(only: [], () => tasks.map_index(2, at => {
      if at == 0 {
        judges[0].score(projects[0], 80).status()
      } else {
        fair.drop_out(judges[0]).status()
      }
    }))

    expect (statuses, fair.panel(projects[0])) is ([201, 200], "J0") | ([401, 200], "J1")
  })
}
