import tasks
import server/scenarios { kill, start }
import ./fair { Assigned, Fair, error_of, science_fair, with_server }
import ./typist { Typist }

with scenarios

// Returns the id of the project that an entry was refused for repeating.
fn repeated(refused: scenarios.Reply) -> Text {
  expect error_of(refused) == (409, "already_entered")
  refused.text_at("project_id")
}

test "a project can't be entered twice in one event, whatever its category" {
  with_server(() => {
    fair = science_fair()
    id = fair.enter_by("Volcano", "Lu Chen").text_at("id")
    expect repeated(fair.enter_by("Volcano", "Lu Chen")) == id
    expect repeated(fair.enter_by(" VOLCANO!", "luchen", "Physics")) == id
    expect fair.enter_by("Volcano", "Lu Chen", "Art").status() == 400
    expect fair.get("/projects/{id}").json_at("category") == "null"

    for (title, entrants) in [
      ("Volcano", "Bo Li"),
      ("Volcano 2", "Lu Chen"),
      ("Volcano Lu", "Chen"),
    ] {
      expect fair.enter_by(title, entrants).status() == 201
    }

    expect fair.get("/progress").int_at("projects.size") == 4
    expect Fair("ann").enter_by("Volcano", "Lu Chen").status() == 201
  })
}

test "titles of just punctuation match each other, and so do such entrants" {
  with_server(() => {
    fair = Fair("ann")
    by_lu = fair.enter_by("?", "Lu Chen").text_at("id")
    expect repeated(fair.enter_by("!", "Lu Chen")) == by_lu
    expect fair.enter_by("!", "Bo Li").status() == 201

    volcano = fair.enter_by("Volcano", "?").text_at("id")
    expect repeated(fair.enter_by("Volcano", "!")) == volcano
  })
}

test "a project is refused just if it has another's title and entrants" (seed: u64) {
  with_server(() => {
    fair = Fair("ann")
    var typist = Typist(seed), ids = Map<(Text, Text), Text>()
    drawn = List.filled_by(3, _ => typist.draw())
    for at in 0..18 {
      (title, entrants) = (drawn[at % 3], drawn[at / 3 % 3])
      reply = fair.enter_by(typist.typed(title), typist.typed(entrants))
      if ids.get((title.plain, entrants.plain)) is some(id) {
        expect repeated(reply) == id
      } else {
        ids[(title.plain, entrants.plain)] = reply.text_at("id")
      }
    }
  })
}

// No character grows more as it's normalized than U+FDFA, which becomes 18.
test "the longest titles and entrants can be entered, and are compared to their ends" {
  with_server(() => {
    fair = Fair("ann")
    (a, b) = ("\u{fdfa}".repeat(199) + "a", "\u{fdfa}".repeat(199) + "b")
    for (title, entrants) in [(a, a), (a, b), (b, a)] {
      entered = fair.enter_by(title, entrants)
      expect entered.status() == 201
      expect repeated(fair.enter_by(title, entrants)) == entered.text_at("id")
    }

    for name in [a, b] { expect fair.invite(name).status() == 201 }
  })
}

test "when a project is entered twice at once, only one is kept" {
  with_server(() => {
    fair = Fair("ann")
    replies = simulate(only: [], () => tasks.map_index(2, _ => fair.enter("B")))
      .sorted_by(reply => reply.status())
    expect replies[0].status() == 201 and repeated(replies[1]) == replies[0].text_at("id")
    expect fair.get("/progress").int_at("projects.size") == 1
  })
}

test "a repeated entry is refused as one, even if it would also be short of judges" {
  with_server(() => {
    Assigned { fair, projects, judges } = Assigned(1, 1, 1)
    expect judges[0].score(projects[0], 80).status() == 201
    expect fair.drop_out(judges[0]).status() == 200
    expect error_of(fair.enter("Late")) == (409, "not_enough_judges")
    expect repeated(fair.enter("P0")) == projects[0]
  })
}

test "a withdrawn project can be entered again, unless it has a conflict" {
  with_server(() => {
    fair = Fair("ann")
    (a, cy, di) = (fair.add_project("A"), fair.add_judge("Cy"), fair.add_judge("Di"))
    expect cy.declare_conflict(a).status() == 204 and fair.assign(1).status() == 200
    expect di.assignments() == [a] and fair.withdraw(a).status() == 200

    refused = fair.enter("A")
    expect repeated(refused) == a and refused.text_at("message").contains("conflict")
    kill()
    start([])
    expect repeated(fair.enter("A")) == a and cy.assignments().is_empty()

    b = fair.add_project("B")
    expect fair.withdraw(b).status() == 200
    again = fair.enter("B")
    expect again.status() == 201 and again.text_at("id") != b
    expect repeated(fair.enter("B")) == again.text_at("id")
  })
}
