import tasks
import server/scenarios
import ./fair { Fair, named, organizer, science_fair, with_server }

with scenarios

test "categories are listed in the order added, and each can be added once" {
  with_server(() => {
    fair = science_fair()
    again = fair.post("/categories", named(" physics"))
    expect again.status() == 409 and again.text_at("error") == "name_taken"
    expect fair.post("/categories", named(" ")).status() == 400
    expect fair.post("/categories", named("Art")).text_at("name") == "Art"
    expect fair.get("/categories").json_at("categories")
      == `["Physics","Biology","Chemistry","Art"]`
    expect Fair("ann").get("/categories").json_at("categories") == "[]"
  })
}

test "an event can have 50 categories" {
  with_server(() => {
    fair = science_fair()
    for at in 0..47 {
      expect fair.post("/categories", named("C{at}")).status() == 201
    }

    refused = fair.post("/categories", named("One more"))
    expect refused.status() == 409 and refused.text_at("error") == "too_many_categories"
    expect fair.get("/categories").int_at("categories.size") == 50
  })
}

test "when a category is added twice at once, only one is kept" {
  with_server(() => {
    fair = Fair("ann")
    statuses = simulate(
      only: [],
      () => tasks.map(["Art", "ART"], name => fair.post("/categories", named(name)).status()),
    )
    expect statuses.sorted() == [201, 409]
    expect fair.get("/categories").int_at("categories.size") == 1
  })
}

test "only the event's organizer can add or list its categories" {
  with_server(() => {
    fair = science_fair()
    for (client, status) in [(organizer("bo"), 404), (fair.add_judge("Cy").client, 403)] {
      expect client.get("{fair.path}/categories").status() == status
      expect client.post("{fair.path}/categories", named("Art")).status() == status
    }
  })
}
