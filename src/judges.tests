import tasks
import server/scenarios
import ./fair { Assigned, Fair, bad_field, error_of, with_server, with_token }

with scenarios

test "an invitation is only good for getting a token, and only once" {
  with_server(() => {
    fair = Fair("ann")
    invited = with_token("cy", fair.invite("Cy").text_at("invitation"))
    expect error_of(invited.get("/me")) == (403, "not_joined")
    expect fair.get("/judges").text_at("judges.0.status") == "invited"

    cy = with_token("cy", invited.post("/me/token", "").text_at("token"))
    expect cy.get("/me").text_at("event") == "The fair of ann"
    expect fair.get("/judges").text_at("judges.0.status") == "joined"
    expect invited.post("/me/token", "").status() == 401
  })
}

test "when two people use one invitation at once, only one gets a token" {
  with_server(() => {
    invited = with_token("cy", Fair("ann").invite("Cy").text_at("invitation"))
    replies = simulate(only: [], () => tasks.map_index(2, _ => invited.post("/me/token", "")))
    expect replies.map(reply => reply.status()).sorted() == [201, 401]
  })
}

test "a new invitation ends the old token" {
  with_server(() => {
    fair = Fair("ann")
    cy = fair.add_judge("Cy")
    invitation = fair.invite_again(cy).text_at("invitation")
    expect cy.client.get("/me").status() == 401
    expect error_of(with_token("cy", invitation).get("/me")) == (403, "not_joined")
    expect with_token("cy", invitation).post("/me/token", "").text_at("id") == cy.id
  })
}

test "a token or an invitation is never sent twice, even under an idempotency key" {
  with_server(() => {
    keyed = Fair("ann").with_idempotency_key("add")
    invitation = keyed.invite("Cy").text_at("invitation")
    expect error_of(keyed.invite("Cy")) == (409, "already_done")

    invited = with_token("cy", invitation).with_header("idempotency-key", "swap")
    expect invited.post("/me/token", "").status() == 201
    expect invited.post("/me/token", "").status() == 401
  })
}

test "a judge can be invited again once none of their scores counts" {
  with_server(() => {
    Assigned { fair, projects, judges } = Assigned(1, 1, 1)
    _ = judges[0].score(projects[0], 80)
    expect error_of(fair.invite_again(judges[0])) == (409, "has_scored")

    _ = judges[0].declare_conflict(projects[0])
    expect fair.invite_again(judges[0]).status() == 201
    expect fair.get("/projects/{projects[0]}").int_at("conflicts.0.set_aside_score") == 80
  })
}

test "a judge can't be added to an event twice" {
  with_server(() => {
    fair = Fair("ann")
    _ = fair.add_judge("Cy Young")
    expect error_of(fair.invite("cy young")) == (409, "name_taken")
    expect Fair("ann").invite("Cy Young").status() == 201
  })
}

test "an event can have 300 judges, counting dropouts, but an unknown category is refused first" {
  set_time_limit(120s)
  with_server(() => {
    fair = Fair("ann")
    dropout = fair.add_judge("J0")
    for at in 1..300 { expect fair.invite("J{at}").status() == 201 }
    expect fair.drop_out(dropout).status() == 200

    for name in ["Late", "J1"] {
      expect error_of(fair.invite(name)) == (409, "too_many_judges")
    }

    expect bad_field(fair.invite("Late", ["Art"])) == "categories"
    expect bad_field(fair.set_categories(dropout, ["Art"])) == "categories"
  })
}

test "judges and organizers can't use each other's routes" {
  with_server(() => {
    fair = Fair("ann")
    expect fair.add_judge("Cy").client.get("{fair.path}/judges").status() == 403
    expect fair.organizer.post("/me/token", "").status() == 403
  })
}
