import tasks
import server/scenarios
import ./fair { Fair, named, with_server, with_token }

with scenarios

test "an invitation is only good for getting a token, and only once" {
  with_server(() => {
    fair = Fair("ann")
    invited = with_token("cy", fair.post("/judges", named("Cy")).text_at("invitation"))
    expect invited.get("/me").text_at("error") == "not_joined"
    expect fair.get("/judges").text_at("judges.0.status") == "invited"

    cy = with_token("cy", invited.post("/me/token", "").text_at("token"))
    expect cy.get("/me").text_at("event") == "The fair of ann"
    expect fair.get("/judges").text_at("judges.0.status") == "joined"
    expect invited.post("/me/token", "").status() == 401
  })
}

test "when two people use one invitation at once, only one gets a token" {
  with_server(() => {
    invited = with_token("cy", Fair("ann").post("/judges", named("Cy")).text_at("invitation"))
    replies = simulate(only: [], () => tasks.map_index(2, _ => invited.post("/me/token", "")))
    expect replies.map(reply => reply.status()).sorted() == [201, 401]
  })
}

test "a new invitation ends the old token" {
  with_server(() => {
    fair = Fair("ann")
    cy = fair.add_judge("Cy")
    invitation = fair.post("/judges/{cy.id}/invitation", "").text_at("invitation")
    expect cy.client.get("/me").status() == 401
    expect with_token("cy", invitation).post("/me/token", "").text_at("id") == cy.id
  })
}

test "a judge can't be added to an event twice" {
  with_server(() => {
    fair = Fair("ann")
    _ = fair.add_judge("Cy Young")
    expect fair.post("/judges", named("cy young")).text_at("error") == "name_taken"
    expect Fair("ann").post("/judges", named("Cy Young")).status() == 201
  })
}

test "judges and organizers can't use each other's routes" {
  with_server(() => {
    fair = Fair("ann")
    expect fair.add_judge("Cy").client.get("{fair.path}/judges").status() == 403
    expect fair.organizer.post("/me/token", "").status() == 403
  })
}
