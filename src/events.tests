import server/scenarios { anonymous, kill, start }
import ./fair { Fair, bad_field, error_of, named, organizer, with_server, with_token }
import ./typist { Typist }

with scenarios

test "an event is saved once for each idempotency key, and survives a crash" {
  with_server(() => {
    ann = organizer("ann").with_header("idempotency-key", "k")
    for _ in 0..2 {
      expect ann.post("/events", named("Spring fair")).status() == 201
    }

    kill()
    start([])
    expect ann.get("/events").int_at("events.size") == 1
    expect ann.get("/events").text_at("events.0.name") == "Spring fair"
  })
}

test "only its organizer can see an event" {
  with_server(() => {
    fair = Fair("ann")
    expect fair.get("").text_at("name") == "The fair of ann"
    expect organizer("bo").get(fair.path).status() == 404
    expect organizer("bo").get("/events").int_at("events.size") == 0
    expect anonymous().get(fair.path).status() == 401
    expect with_token("eve", "a-token-that-was-never-issued").get(fair.path).status() == 401
  })
}

test "each organizer can have 1,000 events" {
  set_time_limit(120s)
  with_server(() => {
    ann = organizer("ann")
    for at in 0..1_000 { expect ann.post("/events", named("E{at}")).status() == 201 }
    expect error_of(ann.post("/events", named("One more"))) == (409, "too_many_events")
    expect ann.get("/events").int_at("events.size") == 1_000
    expect organizer("bo").post("/events", named("Bo's first")).status() == 201
  })
}

test "a name has 1 to 200 characters" {
  with_server(() => {
    ann = organizer("ann")
    expect ann.post("/events", named(" ")).status() == 400
    expect ann.post("/events", named("é".repeat(200))).status() == 201
    expect ann.post("/events", named("é".repeat(201))).status() == 400
  })
}

test "a blank isn't a name" {
  with_server(() => {
    fair = Fair("ann")
    for (refused, field) in [
      (fair.add_category("?"), "name"),
      (fair.invite("?"), "name"),
      (fair.post("/projects", `{"title":"\u200b","entrants":"Lu"}`), "title"),
      (fair.post("/projects", `{"title":"A","entrants":"\u200b"}`), "entrants"),
      (fair.organizer.post("/events", named("\u{200b}")), "name"),
    ] {
      expect bad_field(refused) == field
    }

    expect fair.enter("?").status() == 201
    expect fair.add_category("🚀").status() == 201
  })
}

test "every name needs something to see, and a judge's or a category's something to compare" (
  seed: u64,
) {
  with_server(() => {
    fair = Fair("ann")
    var typist = Typist(seed)
    name = typist.draw()
    for (text, is_seen, is_compared) in [
      (typist.blank(), false, false),
      (typist.just_punctuation(), true, false),
      (typist.blank() + typist.typed(name), true, true),
    ] {
      for (reply, field, is_accepted) in [
        (fair.organizer.post("/events", named(text)), "name", is_seen),
        (fair.enter_by(text, "Lu"), "title", is_seen),
        (fair.enter_by("A", text), "entrants", is_seen),
        (fair.invite(text), "name", is_compared),
        (fair.add_category(text), "name", is_compared),
      ] {
        expect if is_accepted { reply.status() == 201 } else { bad_field(reply) == field }
      }
    }
  })
}
