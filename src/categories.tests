import tasks
import server/scenarios
import ./fair { Fair, bad_field, error_of, named, organizer, science_fair, with_server, with_token }

with scenarios

test "categories are listed in the order added, and each can be added once" {
  with_server(() => {
    fair = science_fair()
    expect error_of(fair.add_category(" physics")) == (409, "name_taken")
    expect fair.add_category(" ").status() == 400
    expect fair.add_category("Art").text_at("name") == "Art"
    expect fair.get("/categories").json_at("categories")
      == `["Physics","Biology","Chemistry","Art"]`
    expect Fair("ann").get("/categories").json_at("categories") == "[]"
  })
}

test "an event can have 50 categories" {
  with_server(() => {
    fair = science_fair()
    for at in 0..47 { expect fair.add_category("C{at}").status() == 201 }

    expect error_of(fair.add_category("One more")) == (409, "too_many_categories")
    expect fair.get("/categories").int_at("categories.size") == 50
  })
}

test "when a category is added twice at once, only one is kept" {
  with_server(() => {
    fair = Fair("ann")
    statuses =
      simulate(only: [], () => tasks.map(["Art", "ART"], name => fair.add_category(name).status()))
    expect statuses.sorted() == [201, 409]
    expect fair.get("/categories").int_at("categories.size") == 1
  })
}

test "only the event's organizer can use the routes for categories" {
  with_server(() => {
    fair = science_fair()
    (project, cy) = (fair.add_project("A"), fair.add_judge("Cy"))
    for (client, status) in [(organizer("bo"), 404), (cy.client, 403)] {
      expect client.get("{fair.path}/categories").status() == status
      for (path, body) in [
        ("/categories", named("Art")),
        ("/projects/{project}/category", `{"category":"Physics"}`),
        ("/judges/{cy.id}/categories", `{"categories":["Phisics"]}`),
      ] {
        expect client.post("{fair.path}{path}", body).status() == status
      }
    }

    other = science_fair()
    expect other.set_category(project, "Physics").status() == 404
    expect other.set_categories(cy, ["Physics"]).status() == 404
  })
}

test "a project's category is spelled as it was added, and has to be one of the event's" {
  with_server(() => {
    fair = science_fair()
    entered = fair.enter("A", "PHYSICS")
    expect entered.text_at("category") == "Physics"
    expect fair.get("/projects/{entered.text_at("id")}").text_at("category") == "Physics"
    expect fair.enter("B").json_at("category") == "null"
    expect fair.post("/projects", `{"title":"C","entrants":"Lu","category":null}`).status() == 201

    for refused in [
      fair.enter("D", "Phisics"),
      fair.enter("D", ""),
      Fair("ann").enter("D", "Physics"),
    ] {
      expect bad_field(refused) == "category"
    }

    expect fair.get("/progress").int_at("projects.size") == 3
  })
}

test "a judge's categories are shown once each, in the event's order, beside their status" {
  with_server(() => {
    fair = science_fair()
    added = fair.invite("Cy", ["biology", "Physics", "Biology"])
    path = "/judges/{added.text_at("id")}"
    invited = fair.post("{path}/invitation", "")
    joined = with_token("cy", invited.text_at("invitation")).post("/me/token", "")
    for reply in [added, invited, joined, fair.post("{path}/dropout", "")] {
      expect reply.json_at("categories") == `["Physics","Biology"]`
    }

    expect fair.get("/judges").json_at("judges.0.categories") == `["Physics","Biology"]`
    expect fair.invite("Di").json_at("categories") == "[]"
  })
}

test "a judge isn't added if one of their categories isn't the event's" {
  with_server(() => {
    fair = science_fair()
    expect bad_field(fair.invite("Cy", ["Physics", each("Phisics", "")])) == "categories"
    expect fair.get("/judges").int_at("judges.size") == 0
  })
}

test "a judge can have 50 of the longest names, even if they're sent escaped" {
  with_server(() => {
    fair = Fair("ann")
    quoted = List.filled_by(50, at => "\"{`\ud83c\udf0b`.repeat(198)}{at.zero_pad(2)}\"")
    for name in quoted {
      expect fair.post("/categories", "\{\"name\":{name}}").status() == 201
    }

    added = fair.post("/judges", "\{\"name\":{quoted[0]},\"categories\":[{quoted.join(",")}]}")
    expect added.int_at("categories.size") == 50
  })
}

test "a project's category can be replaced, or taken away by a null" {
  with_server(() => {
    fair = science_fair()
    id = fair.add_project("A", "Physics")
    replaced = fair.set_category(id, "biology")
    expect replaced.status() == 200 and replaced.text_at("category") == "Biology"
    for refused in [fair.set_category(id, "Art"), fair.post("/projects/{id}/category", `{}`)] {
      expect bad_field(refused) == "category"
    }

    expect fair.get("/projects/{id}").body == replaced.body
    expect fair.set_category(id, none).json_at("category") == "null"
  })
}

test "a judge's categories can be replaced, until they drop out" {
  with_server(() => {
    fair = science_fair()
    cy = fair.add_judge("Cy", ["Physics"])
    replaced = fair.set_categories(cy, ["chemistry", "Biology"])
    expect replaced.status() == 200 and replaced.json_at("categories") == `["Biology","Chemistry"]`
    for body in [`{"categories":["Art"]}`, `{"categories":null}`, `{}`] {
      expect bad_field(fair.post("/judges/{cy.id}/categories", body)) == "categories"
    }

    expect fair.get("/judges").json_at("judges.0") == replaced.body
    expect fair.set_categories(cy, []).json_at("categories") == "[]"
    expect cy.client.get("/me").status() == 200

    _ = fair.drop_out(cy)
    expect error_of(fair.set_categories(cy, ["Physics"])) == (409, "dropped_out")
  })
}

test "a project's category is locked by a score, even one that's been set aside" {
  with_server(() => {
    fair = science_fair()
    (a, f) = (fair.add_project("A", "Physics"), fair.add_project("F", "Biology"))
    (g, cy) = (fair.add_project("G"), fair.add_judge("Cy"))
    expect fair.assign(1).status() == 200
    for id in [a, g] { expect cy.score(id, 90).status() == 201 }

    expect fair.set_category(f, "Physics").status() == 200
    for is_set_aside in [false, true] {
      if is_set_aside {
        for id in [a, f] { expect cy.declare_conflict(id).status() == 204 }
      }

      expect fair.set_category(a, "physics").text_at("category") == "Physics"
      expect fair.set_category(g, none).status() == 200
      for refused in [
        fair.set_category(g, "Biology"),
        fair.set_category(a, "Biology"),
        fair.set_category(a, none),
      ] {
        expect error_of(refused) == (409, "category_locked")
      }
    }

    // A conflict that had no score locks nothing.
    expect fair.set_category(f, "Chemistry").status() == 200
  })
}

test "a change of category that races with a score is either made or refused" {
  with_server(() => {
    fair = science_fair()
    (id, cy) = (fair.add_project("A", "Physics"), fair.add_judge("Cy"))
    expect fair.assign(1).status() == 200
    statuses = simulate(only: [], () => tasks.map_index(2, at => {
      if at == 0 { cy.score(id, 80).status() } else { fair.set_category(id, "Biology").status() }
    }))

    expect (statuses, fair.get("/projects/{id}").text_at("category")) is ([201, 200], "Biology")
      | ([201, 409], "Physics")
  })
}
