// Runs generated actions on the server, and after each compares it with what the spec says of a few
// plain lists. The model doesn't choose panels. It reads the server's, and judges them.
import json { Json }
import server/scenarios { Reply, kill, start }
import ./fair { Fair, TestJudge, texts_in, with_server }

with scenarios

const panel_size = 2

type Pick = Int where 0 <= it <= 5  // a project or a judge, which wraps around
type Points = Int where 0 <= it <= 100

type Action =
  | add_project
  | add_judge
  | assign
  | conflict(project: Pick, judge: Pick)
  | score(project: Pick, judge: Pick, points: Points)
  | drop_out(Pick)
  | crash

type Actions = List<Action> where it.size <= 30

// Projects and judges are positions in their lists, and a pair is a project and a judge.
type Model {
  fair: Fair,
  projects: List<Text> = [],
  judges: List<TestJudge> = [],
  is_assigned: Bool = false,
  dropouts: Set<Int> = Set(),
  conflicts: Set<(Int, Int)> = Set(),
  scores: Map<(Int, Int), Int> = Map(),  // those that count
  seats: Set<(Int, Int)> = Set(),
}

fn Model.may_sit(self, project: Int, judge: Int) -> Bool {
  if @conflicts.has((project, judge)) { return false }
  not @dropouts.has(judge) or @scores.has((project, judge))
}

fn Model.eligible(self, project: Int) -> Int {
  List.filled_by(@judges.size, judge => judge).count(judge => @may_sit(project, judge))
}

// Expects `reply` to be refused just if some of the projects that it's about are short.
fn Model.expect_outcome(self, reply: Reply, is_about: fn(Int) -> Bool) -> Bool {
  var short = List<Text>()
  for project, id in @projects {
    if is_about(project) and @eligible(project) < panel_size { short.push(id) }
  }

  expect reply.status() == if short.is_empty() { 200 } else { 409 }
  if not short.is_empty() {
    expect texts_in(reply, "short_projects", "project_id") == short
  }

  short.is_empty()
}

fn Model.perform(edit self, action: Action) {
  match action {
    :add_project => {
      reply = @fair.post("/projects", `{"title":"P","entrants":"E"}`)
      is_short = @is_assigned and @judges.size - @dropouts.size < panel_size
      expect reply.status() == if is_short { 409 } else { 201 }
      if not is_short { @projects.push(reply.text_at("id")) }
    }
    :add_judge => @judges.push(@fair.add_judge("J{@judges.size}"))
    :assign => if @expect_outcome(@fair.assign(panel_size), _ => true) { @is_assigned = true }
    :conflict(project, judge) => @declare_conflict(project % @projects.size, judge % @judges.size)
    :score(project, judge, points) => @score(project % @projects.size, judge % @judges.size, points)
    :drop_out(judge) => @drop_out(judge % @judges.size)
    :crash => {
      kill()
      start([])
    }
  }
}

fn Model.declare_conflict(edit self, project: Int, judge: Int) {
  status = @judges[judge].declare_conflict(@projects[project]).status()
  expect status == if @dropouts.has(judge) { 401 } else { 204 }
  if status != 204 { return }
  @conflicts.add((project, judge))
  _ = @scores.swap_remove((project, judge))
}

fn Model.score(edit self, project: Int, judge: Int, points: Int) {
  status = @judges[judge].score(@projects[project], points).status()
  pair = (project, judge)
  expect status == match pair {
    _ if @dropouts.has(judge) => 401
    _ if @scores.has(pair) => 409
    _ if @seats.has(pair) => 201
    else => 404
  }

  if status == 201 { @scores[pair] = points }
}

fn Model.drop_out(edit self, judge: Int) {
  var without = copy self
  without.dropouts.add(judge)
  is_done = without.expect_outcome(@fair.drop_out(@judges[judge]), project => {
    @seats.has((project, judge)) and not @scores.has((project, judge))
  })

  if is_done { self = without }
}

// Reads the server's panels, which may only have lost a judge who could have stayed if `may_move`.
fn Model.check_panels(edit self, may_move: Bool) {
  var seats = Set<(Int, Int)>()
  for project, id in @projects {
    panel = texts_in(@fair.get("/projects/{id}"), "panel", "judge_id")
    expect panel.size == if @is_assigned { min(panel_size, @eligible(project)) } else { 0 }
    for at, judge in @judges {
      if panel.has(judge.id) { seats.add((project, at)) }
    }
  }

  expect seats.all(((project, judge)) => @may_sit(project, judge))
  for (project, judge) in @seats {
    must_stay = @scores.has((project, judge)) or (@may_sit(project, judge) and not may_move)
    if must_stay { expect seats.has((project, judge)) }
  }

  @seats = seats
}

data Row { project_id: Text, average: F64?, scores_received: Int, is_complete: Bool }
data Table is Json { standings: List<Row> }

fn Model.check_standings(self) {
  rows = json.decode<Table>(@fair.get("/standings").body).standings
  expect rows.size == @projects.size
  expect rows.map(row => row.average else -1.0).reversed().is_sorted()
  for row in rows {
    scores = @scores.filter_map(((project, _), points) => if @projects[project] == row.project_id {
      points
    } else {
      none
    })

    expect row.scores_received == scores.size and row.is_complete == (scores.size == panel_size)
    expect row.average
      == if scores.is_empty() { none } else { F64(scores.sum()) / F64(scores.size) }
  }
}

test "the server agrees with a plain model" (starts_assigned: Bool, actions: Actions) {
  set_time_limit(120s)
  with_server(() => {
    var model = Model { fair: Fair("ann") }
    for _ in 0..3 {
      model.perform(:add_project)
      model.perform(:add_judge)
    }

    if starts_assigned { model.perform(:assign) }
    model.check_panels(may_move: false)
    for action in actions {
      model.perform(action)
      model.check_panels(may_move: action is :assign)
      model.check_standings()
    }
  })
}
