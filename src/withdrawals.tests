import tasks
import server/scenarios { kill, start }
import ./fair { Assigned, Fair, column, error_of, organizer, science_fair, with_server }

with scenarios

test "a withdrawn project is left out of the standings, the progress and a judge's lists" {
  with_server(() => {
    Assigned { fair, projects, judges } = Assigned(3, 1, 1)
    (cy, judged) = (judges[0], projects[..2])
    expect cy.score(projects[0], 90).status() == 201 and cy.score(projects[1], 80).status() == 201
    expect fair.get("/standings").json_at("is_complete") == "false"

    withdrawn = fair.withdraw(projects[2])
    expect withdrawn.status() == 200 and withdrawn.json_at("is_withdrawn") == "true"
    expect withdrawn.json_at("panel") == "[]"
    expect fair.get("/projects/{projects[2]}").body == withdrawn.body
    expect fair.get("/projects/{projects[0]}").json_at("is_withdrawn") == "false"

    standings = fair.get("/standings")
    expect standings.json_at("is_complete") == "true"
    expect column<Text>(standings, "standings", "project_id") == judged
    expect standings.int_at("standings.0.rank") == 1 and standings.int_at("standings.1.rank") == 2

    progress = fair.get("/progress")
    expect column<Text>(progress, "projects", "id") == judged
    expect ["scored", "waiting", "empty"].map(count => progress.int_at(count)) == [2, 0, 0]
    expect progress.int_at("judges.0.waiting") == 0

    expect column<Text>(cy.client.get("/me/projects"), "projects", "id") == judged
    expect cy.assignments() == judged
  })
}

test "only the event's organizer can withdraw a project" {
  with_server(() => {
    Assigned { fair, projects, judges } = Assigned(1, 1, 1)
    path = "{fair.path}/projects/{projects[0]}/withdrawal"
    expect organizer("bo").post(path, "").status() == 404
    expect judges[0].client.post(path, "").status() == 403
    expect Fair("ann").withdraw(projects[0]).status() == 404
    expect judges[0].assignments() == projects
  })
}

test "a withdrawn project doesn't hold up an assignment, and is never given judges" {
  with_server(() => {
    fair = Fair("ann")
    (a, b) = (fair.add_project("A"), fair.add_project("B"))
    for name in ["Cy", "Di"] {
      expect fair.add_judge(name).declare_conflict(b).status() == 204
    }

    expect error_of(fair.assign(2)) == (409, "not_enough_judges")

    expect fair.withdraw(b).status() == 200
    expect fair.assign(2).status() == 200 and fair.panel(a) == "Cy Di"

    _ = fair.add_judge("Ed")
    expect fair.assign(2).status() == 200 and fair.panel(b) == ""
    expect column<Text>(fair.get("/projects/{b}"), "conflicts", "judge") == ["Cy", "Di"]
  })
}

test "withdrawing moves no other seat, and later changes go by the projects that remain" {
  with_server(() => {
    Assigned { fair, judges, .. } = Assigned(6, 2, 1)
    (cy, di) = (judges[0], judges[1])
    kept = di.assignments()
    for id in cy.assignments() { expect fair.withdraw(id).status() == 200 }
    expect cy.assignments().is_empty() and di.assignments() == kept and kept.size == 3

    late = fair.add_project("Late")
    expect cy.assignments() == [late]

    expect fair.assign(1).status() == 200
    expect cy.assignments().size == 2 and cy.assignments().has(late)
    expect di.assignments().size == 2 and di.assignments().all(id => kept.has(id))
  })
}

test "a withdrawn project isn't counted as without an expert" {
  with_server(() => {
    fair = science_fair()
    (_, b) = (fair.add_project("A", "Physics"), fair.add_project("B", "Biology"))
    _ = fair.add_judge("Cy", ["Physics"])
    expect fair.assign(1).status() == 200 and fair.get("/progress").int_at("without_expert") == 1
    expect fair.withdraw(b).status() == 200 and fair.get("/progress").int_at("without_expert") == 0
  })
}

test "a withdrawn project doesn't hold up a dropout" {
  with_server(() => {
    fair = Fair("ann")
    (a, cy) = (fair.add_project("A"), fair.add_judge("Cy"))
    expect fair.add_judge("Di").declare_conflict(a).status() == 204
    expect fair.assign(1).status() == 200
    expect error_of(fair.drop_out(cy)) == (409, "not_enough_judges")

    expect fair.withdraw(a).status() == 200 and fair.drop_out(cy).status() == 200
    standings = fair.get("/standings")
    expect standings.json_at("is_complete") == "true" and standings.json_at("standings") == "[]"
  })
}

test "a project can't be withdrawn while it has a score that counts, even a dropout's" {
  with_server(() => {
    Assigned { fair, projects, judges } = Assigned(1, 2, 2)
    expect judges[1].score(projects[0], 0).status() == 201
    if each(false, true) { expect fair.drop_out(judges[1]).status() == 200 }
    before = fair.get("/projects/{projects[0]}").body

    expect error_of(fair.withdraw(projects[0])) == (409, "score_locked")
    expect fair.get("/projects/{projects[0]}").body == before
    expect fair.get("/standings").int_at("standings.0.scores_received") == 1
  })
}

test "a score that's been set aside doesn't stop a withdrawal, and stays on record" {
  with_server(() => {
    Assigned { fair, projects, judges } = Assigned(1, 2, 1)
    expect judges[0].score(projects[0], 95).status() == 201
    expect judges[0].declare_conflict(projects[0]).status() == 204
    expect fair.withdraw(projects[0]).int_at("conflicts.0.set_aside_score") == 95
    expect judges[1].assignments().is_empty()
  })
}

test "a project stays withdrawn after a restart, and takes no score, conflict or category" {
  with_server(() => {
    Assigned { fair, projects, judges } = Assigned(3, 1, 1)
    (cy, c) = (judges[0], projects[2])
    expect cy.score(projects[0], 90).status() == 201 and cy.score(projects[1], 80).status() == 201
    withdrawn = fair.withdraw(c).body
    kill()
    start([])

    expect fair.get("/projects/{c}").json_at("is_withdrawn") == "true"
    again = fair.withdraw(c)
    expect again.status() == 200 and again.body == withdrawn
    expect cy.score(c, 70).status() == 404 and cy.declare_conflict(c).status() == 404
    expect error_of(fair.set_category(c, none)) == (409, "withdrawn")
    expect fair.get("/projects/{c}").body == withdrawn
  })
}

test "a withdrawal comes after an unknown category, but before a lock or an earlier conflict" {
  with_server(() => {
    fair = science_fair()
    (a, cy) = (fair.add_project("A", "Physics"), fair.add_judge("Cy"))
    expect fair.assign(1).status() == 200 and cy.score(a, 90).status() == 201
    expect cy.declare_conflict(a).status() == 204 and fair.withdraw(a).status() == 200

    expect fair.set_category(a, "Art").status() == 400
    for name in ["Physics", "Biology"] {
      expect error_of(fair.set_category(a, name)) == (409, "withdrawn")
    }

    expect cy.declare_conflict(a).status() == 404
  })
}

test "when a score and a withdrawal race, just one of them is accepted" {
  with_server(() => {
    Assigned { fair, projects, judges } = Assigned(1, 1, 1)
    statuses = simulate(only: [], () => tasks.map_index(2, at => {
      (if at == 0 { judges[0].score(projects[0], 80) } else { fair.withdraw(projects[0]) }).status()
    }))

    expect (statuses, fair.get("/progress").int_at("scored"), fair.panel(projects[0])) is (
      [201, 409],
      1,
      "J0",
    ) | ([404, 200], 0, "")
  })
}

test "whatever crashes, a withdrawal that races with an assignment is whole, and kept" {
  with_server(() => {
    Assigned { fair, projects, .. } = Assigned(2, 2, 2)
    _ = fair.add_judge("Late")
    replies = simulate(() => tasks.map_index(2, at => {
      if at == 0 { fair.withdraw(projects[0]) } else { fair.assign(2) }
    }))

    shown = fair.get("/projects/{projects[0]}")
    is_withdrawn = shown.json_at("is_withdrawn") == "true"
    expect is_withdrawn or replies[0].end is not :status(200)
    expect shown.int_at("panel.size") == if is_withdrawn { 0 } else { 2 }
    expect fair.get("/projects/{projects[1]}").int_at("panel.size") == 2
  })
}
