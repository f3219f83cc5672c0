// Helpers for the tests that run the real server on a simulated network, disk and clock.
import json { Json }
import server/access_test
import server/scenarios { Reply, TestClient, as_user }
import ./main

fn token_of(name: Str) -> Text { "organizer-token-of-{name}" }

// The organizers are Ann, Bo, and those that the access test asks for.
pub fn with_server(scene: fn()) { with_saved_server([], scene) }

// The same, with these files in the server's data folder.
pub fn with_saved_server(saved: [(Str, [u8])], scene: fn()) {
  var names = Set<Text>.of(["ann", "bo"])
  for name in access_test.names { names.add(name) }
  tokens = names.keys().map(name => "{name}:{token_of(name)}").join(",")
  paths = saved.map(((name, _)) => "data/{name}")
  files = List<(Str, [u8])>.filled_by(saved.size, at => (paths[at], saved[at].1))
  scenarios.run(main.main, settings: ["ORGANIZER_TOKENS={tokens}"], files: files, scene)
}

pub fn with_token(name: Str, token: Str) -> TestClient {
  as_user(name).with_header("authorization", "Bearer {token}")
}

pub fn organizer(name: Str) -> TestClient { with_token(name, token_of(name)) }

pub fn named(name: Str) -> Text { json.object().put("name", name).finish() }

// Returns one field of each item in a list.
pub fn column<T: Json + Owned>(reply: Reply, list: Str, field: Str) -> List<T> {
  List.filled_by(reply.int_at("{list}.size"), at => {
    json.decode<T>(reply.json_at("{list}.{at}.{field}"))
  })
}

// Returns a refusal's status and its code.
pub fn error_of(reply: Reply) -> (Int, Text) { (reply.status(), reply.text_at("error")) }

// Returns the field that a request is refused for, or none unless it got 400.
pub fn bad_field(reply: Reply) -> Text? {
  if reply.status() == 400 { reply.text_at("field") } else { none }
}

// An event, as its organizer reaches it.
pub data Fair { organizer: TestClient, path: Text }

pub fn Fair.new(organizer_name: Str) -> Fair {
  client = organizer(organizer_name)
  id = client.post("/events", named("The fair of {organizer_name}")).text_at("id")
  Fair { organizer: client, path: "/events/{id}" }
}

pub fn Fair.with_idempotency_key(self, key: Str) -> Fair {
  Fair { ..self, organizer: @organizer.with_header("idempotency-key", key) }
}

pub fn Fair.get(self, path: Str) -> Reply { @organizer.get("{@path}{path}") }

pub fn Fair.post(self, path: Str, body: Str) -> Reply { @organizer.post("{@path}{path}", body) }

pub fn Fair.add_category(self, name: Str) -> Reply { @post("/categories", named(name)) }

// Returns a new event of Ann's that has three categories.
pub fn science_fair() -> Fair {
  fair = Fair("ann")
  for name in ["Physics", "Biology", "Chemistry"] { expect fair.add_category(name).status() == 201 }

  fair
}

pub fn Fair.enter(self, title: Str, category: Text? = none) -> Reply {
  @enter_by(title, "The makers of {title}", category)
}

pub fn Fair.enter_by(self, title: Str, entrants: Str, category: Text? = none) -> Reply {
  var body = json.object().put("title", title).put("entrants", entrants)
  if category is some(name) { body = body.put("category", name) }
  @post("/projects", body.finish())
}

// Returns the project's id.
pub fn Fair.add_project(self, title: Str, category: Text? = none) -> Text {
  @enter(title, category).text_at("id")
}

pub fn Fair.set_category(self, project_id: Str, category: Text?) -> Reply {
  value = if category is some(name) { json.quote(name) } else { "null" }
  @post("/projects/{project_id}/category", "\{\"category\":{value}}")
}

pub fn Fair.withdraw(self, project_id: Str) -> Reply {
  @post("/projects/{project_id}/withdrawal", "")
}

pub fn Fair.assign(self, panel_size: Int) -> Reply {
  @post("/assignment", json.object().put("panel_size", panel_size).finish())
}

// Returns the names of a project's judges, as in "Cy Di".
pub fn Fair.panel(self, project_id: Str) -> Text {
  column<Text>(@get("/projects/{project_id}"), "panel", "judge").join(" ")
}

pub data TestJudge { id: Text, client: TestClient }

pub fn Fair.invite(self, name: Str, categories: List<Text> = []) -> Reply {
  var body = json.object().put("name", name)
  if not categories.is_empty() { body = body.put("categories", categories) }
  @post("/judges", body.finish())
}

// Adds a judge, who then swaps their invitation for a token.
pub fn Fair.add_judge(self, name: Str, categories: List<Text> = []) -> TestJudge {
  invitation = @invite(name, categories).text_at("invitation")
  joined = with_token(name, invitation).post("/me/token", "")
  TestJudge { id: joined.text_at("id"), client: with_token(name, joined.text_at("token")) }
}

pub fn Fair.invite_again(self, judge: TestJudge) -> Reply {
  @post("/judges/{judge.id}/invitation", "")
}

pub fn Fair.set_categories(self, judge: TestJudge, categories: List<Text>) -> Reply {
  @post("/judges/{judge.id}/categories", json.object().put("categories", categories).finish())
}

pub fn Fair.drop_out(self, judge: TestJudge) -> Reply { @post("/judges/{judge.id}/dropout", "") }

pub fn TestJudge.declare_conflict(self, project_id: Str, reason: Str = "I coached them") -> Reply {
  @client.post("/me/projects/{project_id}/conflict", json.object().put("reason", reason).finish())
}

// Returns the ids of the judge's projects.
pub fn TestJudge.assignments(self) -> List<Text> {
  column<Text>(@client.get("/me/assignments"), "assignments", "project_id")
}

pub fn TestJudge.score(self, project_id: Str, score: Int) -> Reply {
  @client.post("/me/assignments/{project_id}/score", json.object().put("score", score).finish())
}

// An assigned event with projects P0, P1 and so on, and judges J0, J1 and so on.
pub data Assigned { fair: Fair, projects: List<Text>, judges: List<TestJudge> }

pub fn Assigned.new(project_count: Size, judge_count: Size, panel_size: Int) -> Assigned {
  fair = Fair("ann")
  projects = List.filled_by(project_count, at => fair.add_project("P{at}"))
  judges = List.filled_by(judge_count, at => fair.add_judge("J{at}"))
  expect fair.assign(panel_size).status() == 200
  Assigned { fair, projects, judges }
}
