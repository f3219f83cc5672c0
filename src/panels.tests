import tasks
import server/scenarios
import ./fair { Assigned, Fair, TestJudge, column, error_of, with_server }

with scenarios

test "every project gets a whole panel without conflicts, and the work is shared evenly" {
  with_server(() => {
    fair = Fair("ann")
    projects = ["A", "B", "C"].map(title => fair.add_project(title))
    judges = ["Cy", "Di", "Ed"].map(name => fair.add_judge(name))
    _ = judges[0].declare_conflict(projects[0])
    _ = judges[2].declare_conflict(projects[2])

    expect fair.assign(2).int_at("panel_size") == 2
    expect projects.map(id => fair.panel(id)) == ["Di Ed", "Cy Ed", "Cy Di"]
    expect judges[0].assignments() == [projects[1], projects[2]]
  })
}

test "a refusal names each project that falls short, and saves nothing" {
  with_server(() => {
    fair = Fair("ann")
    projects = ["A", "B", "C"].map(title => fair.add_project(title))
    (cy, di) = (fair.add_judge("Cy"), fair.add_judge("Di"))
    _ = cy.declare_conflict(projects[0])
    for judge in [cy, di] { _ = judge.declare_conflict(projects[2]) }

    refused = fair.assign(2)
    expect error_of(refused) == (409, "not_enough_judges")
    expect refused.int_at("short_projects.size") == 2
    expect refused.text_at("short_projects.0.project_id") == projects[0]
    expect refused.int_at("short_projects.0.eligible_judges") == 1
    expect refused.text_at("short_projects.1.title") == "C"
    expect refused.int_at("short_projects.1.missing_judges") == 2
    expect fair.get("").json_at("panel_size") == "null" and fair.panel(projects[1]) == ""

    _ = fair.add_judge("Ed")
    expect fair.assign(1).status() == 200
  })
}

test "a late judge gets a share when the event is assigned again, at the same size" {
  with_server(() => {
    fair = Fair("ann")
    for title in ["A", "B"] { _ = fair.add_project(title) }
    cy = fair.add_judge("Cy")
    expect fair.assign(0).status() == 400 and fair.assign(11).status() == 400
    expect fair.assign(1).status() == 200

    di = fair.add_judge("Di")
    expect di.assignments().is_empty()
    expect error_of(fair.assign(2)) == (409, "panel_size_fixed")
    expect fair.assign(1).status() == 200
    expect cy.assignments().size == 1 and di.assignments().size == 1
  })
}

// What an assignment did to each judge: how many seats they lost, and how many they then had.
data Outcome { lost: List<Int>, workloads: List<Int> }

fn assign_again(fair: Fair, judges: [TestJudge], panel_size: Int) -> Outcome {
  before = judges.map(judge => judge.assignments())
  expect fair.assign(panel_size).status() == 200
  after = judges.map(judge => judge.assignments())
  Outcome {
    lost: List.filled_by(judges.size, at => before[at].count(id => not after[at].has(id))),
    workloads: after.map(ids => ids.size),
  }
}

test "a fourth judge takes one seat from each of the other three" {
  with_server(() => {
    Assigned { fair, judges, .. } = Assigned(12, 3, 1)
    expect assign_again(fair, judges + [fair.add_judge("Late")], 1)
      == Outcome { lost: [1, 1, 1, 0], workloads: [3, 3, 3, 3] }
  })
}

test "a 31st judge takes 11 seats from 11 judges, and assigning once more moves nothing" {
  set_time_limit(120s)
  with_server(() => {
    Assigned { fair, judges, .. } = Assigned(120, 30, 3)
    everyone = judges + [fair.add_judge("Late")]
    Outcome { lost, workloads } = assign_again(fair, everyone, 3)
    expect lost.sum() == 11 and workloads[30] == 11 and lost.max() == 1
    expect assign_again(fair, everyone, 3).lost.sum() == 0
  })
}

test "a 21st judge takes 28 seats, and no others move" {
  set_time_limit(120s)
  with_server(() => {
    Assigned { fair, judges, .. } = Assigned(200, 20, 3)
    Outcome { lost, workloads } = assign_again(fair, judges + [fair.add_judge("Late")], 3)
    expect lost.sum() == 28 and workloads[20] == 28
    expect workloads.count(n => n == 29) == 12 and workloads.count(n => n == 28) == 9
  })
}

// Cy has A and B, and Di has the projects that are entered late. Then Ed is added, who has
// conflicts with A and B.
fn with_three_judges(late_titles: [Text]) -> Assigned {
  fair = Fair("ann")
  early = ["A", "B"].map(title => fair.add_project(title))
  cy = fair.add_judge("Cy")
  expect fair.assign(1).status() == 200

  di = fair.add_judge("Di")
  late = late_titles.map(title => fair.add_project(title))
  expect di.assignments() == late

  ed = fair.add_judge("Ed")
  for id in early { _ = ed.declare_conflict(id) }
  Assigned { fair, projects: early + late, judges: [cy, di, ed] }
}

test "two seats move if one would leave the work less even" {
  with_server(() => {
    Assigned { fair, projects, judges } = with_three_judges(["C"])
    expect assign_again(fair, judges, 1) == Outcome { lost: [1, 1, 0], workloads: [1, 1, 1] }
    expect fair.panel(projects[2]) == "Ed"
  })
}

test "one seat moves if a second would leave the work no more even" {
  with_server(() => {
    Assigned { fair, projects, judges } = with_three_judges(["C", "D"])
    expect assign_again(fair, judges, 1) == Outcome { lost: [0, 1, 0], workloads: [2, 1, 1] }
    expect judges[0].assignments() == projects[..2]
  })
}

test "assigning again leaves the scored seats, and their scores" {
  with_server(() => {
    Assigned { fair, projects, judges } = Assigned(4, 1, 1)
    for at, id in projects[..3] { _ = judges[0].score(id, 70 + at) }
    expect assign_again(fair, judges + [fair.add_judge("Di")], 1)
      == Outcome { lost: [1, 0], workloads: [3, 1] }
    expect fair.panel(projects[3]) == "Di"
    for at, id in projects[..3] {
      expect fair.get("/projects/{id}").int_at("panel.0.score") == 70 + at
    }
  })
}

test "a late conflict passes the seat to the least busy judge, and moves nobody else" {
  with_server(() => {
    Assigned { fair, projects, judges } = Assigned(2, 5, 2)
    expect projects.map(id => fair.panel(id)) == ["J0 J1", "J2 J3"]
    _ = judges[0].score(projects[0], 95)
    expect judges[0].declare_conflict(projects[0]).status() == 204
    expect projects.map(id => fair.panel(id)) == ["J1 J4", "J2 J3"]
  })
}

test "a seat that nobody may take stays empty until a judge is added" {
  with_server(() => {
    Assigned { fair, projects, judges } = Assigned(1, 2, 2)
    expect judges[0].declare_conflict(projects[0]).status() == 204
    expect fair.panel(projects[0]) == "J1"
    expect fair.assign(2).text_at("short_projects.0.project_id") == projects[0]

    // That doesn't hold up a project that can have a whole panel.
    expect fair.panel(fair.add_project("Other")) == "J0 J1"

    _ = fair.add_judge("Late")
    expect fair.panel(projects[0]) == "J1 Late"
  })
}

test "a late project gets its panel at once" {
  with_server(() => {
    fair = Assigned(1, 4, 2).fair
    expect fair.panel(fair.add_project("Late")) == "J2 J3"
  })
}

test "assigning an empty event fixes its panel size, so a project has to wait for enough judges" {
  with_server(() => {
    fair = Fair("ann")
    expect fair.assign(2).status() == 200
    expect error_of(fair.assign(1)) == (409, "panel_size_fixed")

    _ = fair.add_judge("Cy")
    refused = fair.enter("A")
    expect error_of(refused) == (409, "not_enough_judges")
    expect column<Int>(refused, "short_projects", "eligible_judges") == [1]
    expect column<Int>(refused, "short_projects", "missing_judges") == [1]

    _ = fair.add_judge("Di")
    entered = fair.enter("A")
    expect entered.status() == 201 and column<Text>(entered, "panel", "judge") == ["Cy", "Di"]
  })
}

test "conflicts that race with the assignment never leave their judges on the panel" {
  with_server(() => {
    fair = Fair("ann")
    project = fair.add_project("A")
    judges = ["Cy", "Di", "Ed", "Flo"].map(name => fair.add_judge(name))
    replies = simulate(only: [], () => tasks.map_index(3, at => {
      if at == 2 { fair.assign(2) } else { judges[at].declare_conflict(project) }
    }))

    expect replies.map(reply => reply.status()) == [204, 204, 200]
    expect fair.panel(project) == "Ed Flo"
  })
}
