import server/scenarios
import ./fair { Assigned, Fair, column, science_fair, with_server }

with scenarios

// Returns each row's title, rank, average and whether it's complete.
fn standings_of(fair: Fair) -> List<Text> {
  reply = fair.get("/standings")
  List.filled_by(reply.int_at("standings.size"), at => {
    fields = ["rank", "average", "is_complete"].map(name => reply.json_at("standings.{at}.{name}"))
    "{reply.text_at("standings.{at}.title")} {fields.join(" ")}"
  })
}

test "the standings use only the scores received, and mark the projects that are waiting" {
  with_server(() => {
    Assigned { fair, projects, judges } = Assigned(5, 2, 2)
    for (judge, project, score) in [
      (0, 1, 0),
      (1, 1, 91),
      (0, 2, 70),
      (1, 2, 90),
      (0, 3, 80),
      (1, 4, 0),
    ] {
      expect judges[judge].score(projects[project], score).status() == 201
    }

    expect standings_of(fair) == [
      "P2 1 80.00 true",
      "P3 1 80.00 false",
      "P1 3 45.50 true",
      "P4 4 0.00 false",
      "P0 null null false",
    ]
    expect fair.get("/standings").json_at("is_complete") == "false"
  })
}

test "an average that's halfway between two hundredths is rounded up" {
  with_server(() => {
    Assigned { fair, projects, judges } = Assigned(1, 8, 8)
    for at, judge in judges {
      expect judge.score(projects[0], if at == 0 { 81 } else { 80 }).status() == 201
    }

    expect standings_of(fair) == ["P0 1 80.13 true"]
  })
}

test "a score that's set aside stops counting, and the project waits for the new judge" {
  with_server(() => {
    Assigned { fair, projects, judges } = Assigned(1, 3, 2)
    _ = judges[0].score(projects[0], 100)
    _ = judges[1].score(projects[0], 60)
    expect standings_of(fair) == ["P0 1 80.00 true"]

    _ = judges[0].declare_conflict(projects[0])
    expect standings_of(fair) == ["P0 1 60.00 false"]

    _ = judges[2].score(projects[0], 65)
    expect standings_of(fair) == ["P0 1 62.50 true"]
    expect fair.get("/standings").json_at("is_complete") == "true"
  })
}

test "an event that hasn't been assigned isn't complete" {
  with_server(() => {
    fair = Fair("ann")
    expect fair.get("/standings").json_at("is_complete") == "false"
    _ = fair.add_project("A")
    expect standings_of(fair) == ["A null null false"]
  })
}

test "progress counts the seats that are scored, waiting and empty" {
  with_server(() => {
    Assigned { fair, projects, judges } = Assigned(3, 2, 2)
    for id in projects { _ = judges[0].score(id, 50) }
    _ = judges[1].declare_conflict(projects[2])

    progress = fair.get("/progress")
    counts = ["scored", "waiting", "empty"]
    expect counts.map(name => progress.int_at(name)) == [3, 2, 1]
    expect counts.map(name => progress.int_at("projects.0.{name}")) == [1, 1, 0]
    expect counts.map(name => progress.int_at("projects.2.{name}")) == [1, 0, 1]
    expect progress.int_at("judges.0.scored") == 3 and progress.int_at("judges.0.waiting") == 0
    expect progress.int_at("judges.1.scored") == 0 and progress.int_at("judges.1.waiting") == 2
  })
}

test "each project is also ranked among those of its category" {
  with_server(() => {
    fair = science_fair()
    physics = ["A", "B", "C", "D"].map(title => fair.add_project(title, "Physics"))
    (e, _) = (fair.add_project("E", "Biology"), fair.add_project("F", "Biology"))
    (g, cy) = (fair.add_project("G"), fair.add_judge("Cy"))
    expect fair.assign(1).status() == 200
    for at, id in physics + [e, g] { _ = cy.score(id, [90, 80, 80, 70, 85, 95][at]) }

    reply = fair.get("/standings")
    expect column<Text>(reply, "standings", "title") == ["G", "A", "E", "B", "C", "D", "F"]
    expect column<Int?>(reply, "standings", "rank") == [1, 2, 3, 4, 4, 6, none]
    expect column<Int?>(reply, "standings", "category_rank") == [none, 1, 1, 2, 2, 4, none]
    expect column<Text?>(reply, "standings", "category")
      == [none, "Physics", "Biology", "Physics", "Physics", "Physics", "Biology"]
    expect column<Text?>(cy.client.get("/me/assignments"), "assignments", "category")
      == ["Physics", "Physics", "Physics", "Physics", "Biology", "Biology", none]
  })
}

test "progress counts each panel's experts, including a dropout whose score counts" {
  with_server(() => {
    fair = science_fair()
    a = fair.add_project("A", "Physics")
    (b, c) = (fair.add_project("B", "Biology"), fair.add_project("C"))
    (cy, _) = (fair.add_judge("Cy", ["Physics", "Chemistry"]), fair.add_judge("Di", ["Physics"]))
    expect fair.get("/progress").int_at("without_expert") == 2

    expect fair.assign(2).status() == 200
    for id in [a, b, c] { _ = cy.score(id, 50) }
    expect fair.drop_out(cy).status() == 200

    progress = fair.get("/progress")
    expect progress.int_at("without_expert") == 1
    expect column<Int>(progress, "projects", "experts") == [2, 0, 0]
    expect column<Text?>(progress, "projects", "category") == ["Physics", "Biology", none]
    expect column<List<Text>>(progress, "judges", "categories")
      == [["Physics", "Chemistry"], ["Physics"]]
  })
}
