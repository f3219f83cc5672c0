import server/scenarios
import ./fair { Assigned, Fair, with_server }

with scenarios

// Returns each row's title, rank, average and whether it's complete.
fn standings_of(fair: Fair) -> List<Text> {
  reply = fair.get("/standings")
  List.filled_by(reply.int_at("standings.size"), at => {
    fields = ["rank", "average", "is_complete"].map(name => reply.json_at("standings.{at}.{name}"))
    "{reply.text_at("standings.{at}.title")} {fields.join(" ")}"
  })
}

test "the standings use only the scores received, and mark the projects that are waiting" {
  with_server(() => {
    Assigned { fair, projects, judges } = Assigned(5, 2, 2)
    for (judge, project, score) in [
      (0, 1, 0),
      (1, 1, 91),
      (0, 2, 70),
      (1, 2, 90),
      (0, 3, 80),
      (1, 4, 0),
    ] {
      expect judges[judge].score(projects[project], score).status() == 201
    }

    expect standings_of(fair) == [
      "P2 1 80.00 true",
      "P3 1 80.00 false",
      "P1 3 45.50 true",
      "P4 4 0.00 false",
      "P0 null null false",
    ]
    expect fair.get("/standings").json_at("is_complete") == "false"
  })
}

test "a score that's set aside stops counting, and the project waits for the new judge" {
  with_server(() => {
    Assigned { fair, projects, judges } = Assigned(1, 3, 2)
    _ = judges[0].score(projects[0], 100)
    _ = judges[1].score(projects[0], 60)
    expect standings_of(fair) == ["P0 1 80.00 true"]

    _ = judges[0].declare_conflict(projects[0])
    expect standings_of(fair) == ["P0 1 60.00 false"]

    _ = judges[2].score(projects[0], 65)
    expect standings_of(fair) == ["P0 1 62.50 true"]
    expect fair.get("/standings").json_at("is_complete") == "true"
  })
}

test "an event that hasn't been assigned isn't complete" {
  with_server(() => {
    fair = Fair("ann")
    expect fair.get("/standings").json_at("is_complete") == "false"
    _ = fair.add_project("A")
    expect standings_of(fair) == ["A null null false"]
  })
}

test "progress counts the seats that are scored, waiting and empty" {
  with_server(() => {
    Assigned { fair, projects, judges } = Assigned(3, 2, 2)
    for id in projects { _ = judges[0].score(id, 50) }
    _ = judges[1].declare_conflict(projects[2])

    progress = fair.get("/progress")
    counts = ["scored", "waiting", "empty"]
    expect counts.map(name => progress.int_at(name)) == [3, 2, 1]
    expect counts.map(name => progress.int_at("projects.0.{name}")) == [1, 1, 0]
    expect counts.map(name => progress.int_at("projects.2.{name}")) == [1, 0, 1]
    expect progress.int_at("judges.0.scored") == 3 and progress.int_at("judges.0.waiting") == 0
    expect progress.int_at("judges.1.scored") == 0 and progress.int_at("judges.1.waiting") == 2
  })
}
