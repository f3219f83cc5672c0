import server/scenarios { anonymous, kill, start }
import ./fair { Fair, error_of, named, organizer, with_server, with_token }

with scenarios

test "an event is saved once for each idempotency key, and survives a crash" {
  with_server(() => {
    ann = organizer("ann").with_header("idempotency-key", "k")
    for _ in 0..2 {
      expect ann.post("/events", named("Spring fair")).status() == 201
    }

    kill()
    start([])
    expect ann.get("/events").int_at("events.size") == 1
    expect ann.get("/events").text_at("events.0.name") == "Spring fair"
  })
}

test "only its organizer can see an event" {
  with_server(() => {
    fair = Fair("ann")
    expect fair.get("").text_at("name") == "The fair of ann"
    expect organizer("bo").get(fair.path).status() == 404
    expect organizer("bo").get("/events").int_at("events.size") == 0
    expect anonymous().get(fair.path).status() == 401
    expect with_token("eve", "a-token-that-was-never-issued").get(fair.path).status() == 401
  })
}

test "each organizer can have 1,000 events" {
  set_time_limit(120s)
  with_server(() => {
    ann = organizer("ann")
    for at in 0..1_000 { expect ann.post("/events", named("E{at}")).status() == 201 }
    expect error_of(ann.post("/events", named("One more"))) == (409, "too_many_events")
    expect ann.get("/events").int_at("events.size") == 1_000
    expect organizer("bo").post("/events", named("Bo's first")).status() == 201
  })
}
