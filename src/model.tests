// Runs generated actions on the server, and after each compares it with what the spec says of a few
// plain lists. The model doesn't choose panels. It reads the server's, and judges them.
import json { Json }
import server/scenarios { Reply, kill, start }
import ./fair { Fair, TestJudge, column, error_of, science_fair, with_server }

with scenarios

type PanelSize = Int where 1 <= it <= 4
type Pick = Int where 0 <= it <= 5    // a project or a judge, which wraps around
type Choice = Int where 0 <= it <= 7  // a category, or a bit for each
type Points = Int where 0 <= it <= 100

type Action =
  | add_project(Choice)
  | enter_again(project: Pick, choice: Choice)
  | add_judge(Choice)
  | set_category(project: Pick, choice: Choice)
  | set_categories(judge: Pick, choice: Choice)
  | assign
  | resize(PanelSize)
  | conflict(project: Pick, judge: Pick)
  | score(project: Pick, judge: Pick, points: Points)
  | drop_out(Pick)
  | withdraw(Pick)
  | crash

type Actions = List<Action> where it.size <= 30

data Project {
  id: Text,
  title: Text,
  category: Text?,
  is_withdrawn: Bool = false,
  has_had_score: Bool = false,
}

// Projects and judges are positions in their lists, and a pair is a project and a judge.
type Model {
  fair: Fair,
  panel_size: PanelSize,
  categories: List<Text>,
  projects: List<Project> = [],
  judges: List<TestJudge> = [],
  known_by: List<List<Text>> = [],
  is_assigned: Bool = false,
  dropouts: Set<Int> = Set(),
  conflicts: Set<(Int, Int)> = Set(),
  scores: Map<(Int, Int), Int> = Map(),  // those that count
  seats: Set<(Int, Int)> = Set(),
}

fn Model.one_category(self, choice: Choice) -> Text? { @categories.get(choice % 4) }

fn Model.some_categories(self, choice: Choice) -> List<Text> {
  List
    .filled_by(3, at => at)
    .filter_map(at => if ((choice >> at) & 1) == 1 { @categories.get(at) } else { none })
}

fn Model.competing(self) -> List<Int> {
  List
    .filled_by(@projects.size, project => project)
    .filter(project => not @projects[project].is_withdrawn)
}

fn Model.is_expert(self, project: Int, judge: Int) -> Bool {
  @projects[project].category is some(name) and @known_by[judge].has(name)
}

fn Model.experts(self, project: Int) -> Int {
  @seats.count(((seated_on, judge)) => seated_on == project and @is_expert(project, judge))
}

fn Model.may_sit(self, project: Int, judge: Int) -> Bool {
  if @projects[project].is_withdrawn or @conflicts.has((project, judge)) { return false }
  not @dropouts.has(judge) or @scores.has((project, judge))
}

fn Model.eligible(self, project: Int) -> Int {
  List.filled_by(@judges.size, judge => judge).count(judge => @may_sit(project, judge))
}

data Shortfall { project_id: Text, eligible_judges: Int, missing_judges: Int }
data Refusal is Json { short_projects: List<Shortfall> }

// Expects `reply` to be refused just if some of the projects that it's about are short.
fn Model.expect_outcome(self, reply: Reply, is_about: fn(Int) -> Bool) -> Bool {
  var short = List<Shortfall>()
  for project in @competing() {
    eligible_judges = @eligible(project)
    missing_judges = @panel_size - eligible_judges
    if is_about(project) and missing_judges > 0 {
      short.push(Shortfall { project_id: @projects[project].id, eligible_judges, missing_judges })
    }
  }

  expect reply.status() == if short.is_empty() { 200 } else { 409 }
  if not short.is_empty() {
    expect json.decode<Refusal>(reply.body).short_projects == short
  }

  short.is_empty()
}

fn Model.perform(edit self, action: Action) {
  match action {
    :add_project(choice) => @enter("P{@projects.size}", @one_category(choice))
    :enter_again(project, choice) =>
      @enter(@projects[project % @projects.size].title, @one_category(choice))
    :add_judge(choice) => {
      @judges.push(@fair.add_judge("J{@judges.size}", @some_categories(choice)))
      @known_by.push(@some_categories(choice))
    }
    :set_category(project, choice) => @set_category(project % @projects.size, @one_category(choice))
    :set_categories(judge, choice) =>
      @set_categories(judge % @judges.size, @some_categories(choice))
    :assign => if @expect_outcome(@fair.assign(@panel_size), _ => true) { @is_assigned = true }
    :resize(size) => if not @is_assigned {
      @panel_size = size
    } else if size != @panel_size {
      expect error_of(@fair.assign(size)) == (409, "panel_size_fixed")
    }
    :conflict(project, judge) => @declare_conflict(project % @projects.size, judge % @judges.size)
    :score(project, judge, points) => @score(project % @projects.size, judge % @judges.size, points)
    :drop_out(judge) => @drop_out(judge % @judges.size)
    :withdraw(project) => @withdraw(project % @projects.size)
    :crash => {
      kill()
      start([])
    }
  }
}

// A project's entrants go by its title.
fn Model.enter(edit self, title: Text, category: Text?) {
  reply = @fair.enter(title, category)
  barring = @competing() + @conflicts.keys().map(((project, _)) => project)
  if barring.first_where(project => @projects[project].title == title) is some(earlier) {
    expect reply.status() == 409 and reply.text_at("project_id") == @projects[earlier].id
    return
  }

  is_short = @is_assigned and @judges.size - @dropouts.size < @panel_size
  expect reply.status() == if is_short { 409 } else { 201 }
  if is_short { return }
  @projects.push(Project { id: reply.text_at("id"), title, category })
}

fn Model.set_category(edit self, project: Int, category: Text?) {
  edit entry = @projects[project]
  is_locked = entry.has_had_score and category != entry.category
  status = @fair.set_category(entry.id, category).status()
  expect status == if is_locked or entry.is_withdrawn { 409 } else { 200 }
  if status == 200 { entry.category = category }
}

fn Model.set_categories(edit self, judge: Int, categories: List<Text>) {
  status = @fair.set_categories(@judges[judge], categories).status()
  expect status == if @dropouts.has(judge) { 409 } else { 200 }
  if status == 200 { @known_by[judge] = categories }
}

fn Model.declare_conflict(edit self, project: Int, judge: Int) {
  Project { id, is_withdrawn, .. } = @projects[project]
  status = @judges[judge].declare_conflict(id).status()
  expect status == if @dropouts.has(judge) { 401 } else if is_withdrawn { 404 } else { 204 }
  if status != 204 { return }
  @conflicts.add((project, judge))
  _ = @scores.swap_remove((project, judge))
}

fn Model.score(edit self, project: Int, judge: Int, points: Int) {
  status = @judges[judge].score(@projects[project].id, points).status()
  pair = (project, judge)
  expect status == match pair {
    _ if @dropouts.has(judge) => 401
    _ if @scores.has(pair) => 409
    _ if @seats.has(pair) => 201
    else => 404
  }

  if status != 201 { return }
  @scores[pair] = points
  @projects[project].has_had_score = true
}

fn Model.drop_out(edit self, judge: Int) {
  var without = copy self
  without.dropouts.add(judge)
  is_done = without.expect_outcome(@fair.drop_out(@judges[judge]), project => {
    @seats.has((project, judge)) and not @scores.has((project, judge))
  })

  if is_done { self = without }
}

fn Model.withdraw(edit self, project: Int) {
  status = @fair.withdraw(@projects[project].id).status()
  expect status == if @scores_of(project).is_empty() { 200 } else { 409 }
  if status == 200 { @projects[project].is_withdrawn = true }
}

// Reads the server's panels, which may only have lost a judge who could have stayed if `may_move`.
fn Model.check_panels(edit self, may_move: Bool) {
  var seats = Set<(Int, Int)>()
  for project, entry in @projects {
    panel = column<Text>(@fair.get("/projects/{entry.id}"), "panel", "judge_id")
    expect panel.size == if @is_assigned { min(@panel_size, @eligible(project)) } else { 0 }
    for at, judge in @judges {
      if panel.has(judge.id) { seats.add((project, at)) }
    }
  }

  expect seats.all(((project, judge)) => @may_sit(project, judge))
  for (project, judge) in @seats {
    must_stay = @scores.has((project, judge)) or (@may_sit(project, judge) and not may_move)
    if must_stay { expect seats.has((project, judge)) }
  }

  // An assignment chooses all the unscored seats, and any other action just the new ones.
  chosen = seats.filter(pair => not @scores.has(pair) and (may_move or not @seats.has(pair)))
  before = replace(edit @seats, seats)
  @check_workloads(chosen.keys())
  @check_later_aims(before, chosen.keys())
}

fn Model.workload(self, judge: Int) -> Int { @seats.count(((_, holder)) => holder == judge) }

// No judge could pass a `chosen` seat to one who has two fewer, even by way of other judges.
fn Model.check_workloads(self, chosen: [(Int, Int)]) {
  for giver in 0..@judges.size {
    var reached: List<Int> = [giver]
    for _ in @judges {
      for (project, holder) in chosen {
        for taker in 0..@judges.size {
          is_free = @may_sit(project, taker) and not @seats.has((project, taker))
          if is_free and reached.has(holder) { reached.push_unique(taker) }
        }
      }
    }

    expect reached.all(taker => @workload(taker) >= @workload(giver) - 1)
  }
}

// What one handover would lose by the later aims. Each counts for more than any chain could gain by
// those after it.
fn Model.loss(self, before: Set<(Int, Int)>, project: Int, holder: Int, taker: Int) -> Int {
  had = @experts(project)
  left = had - Int(@is_expert(project, holder)) + Int(@is_expert(project, taker))
  moves = Int(before.has((project, holder))) - Int(before.has((project, taker)))
  1_000_000 * (Int(left == 0) - Int(had == 0)) + 1_000 * (had - left) + moves
}

// No chain of handovers would gain more than it loses, if it leaves the workloads as even. So it
// ends with its first judge, or with one who has a seat fewer.
fn Model.check_later_aims(self, before: Set<(Int, Int)>, chosen: [(Int, Int)]) {
  for giver in 0..@judges.size {
    var losses = Map.of_pairs([(giver, 0)])  // to pass a seat to each judge
    for _ in @judges {
      for (project, holder) in chosen {
        so_far = losses.get(holder) else continue
        for taker in 0..@judges.size {
          if not @may_sit(project, taker) or @seats.has((project, taker)) { continue }
          loss = so_far + @loss(before, project, holder, taker)
          losses[taker] = min(loss, losses.get(taker) else loss)
        }
      }
    }

    for taker, loss in losses {
      if taker == giver or @workload(taker) == @workload(giver) - 1 { expect loss >= 0 }
    }
  }
}

type Average = Decimal(2)

data Row {
  rank: Int?,
  category_rank: Int?,
  project_id: Text,
  category: Text?,
  average: Average?,
  scores_received: Int,
  is_complete: Bool,
}

data Table is Json { is_complete: Bool, standings: List<Row> }

fn Model.scores_of(self, project: Int) -> List<Int> {
  @scores.filter_map(((scored, _), points) => if scored == project { points } else { none })
}

// Ranks come from the exact means, though averages are shown rounded.
fn Model.row(self, project: Int) -> Row {
  scores = @scores_of(project)
  category = @projects[project].category
  better = List.filled_by(@projects.size, other => other).filter(other => {
    @scores_of(other).sum() * scores.size > scores.sum() * @scores_of(other).size
  })

  Row {
    rank: if scores.is_empty() { none } else { better.size + 1 },
    category_rank: if scores.is_empty() or category is none {
      none
    } else {
      better.count(other => @projects[other].category == category) + 1
    },
    project_id: @projects[project].id,
    category,
    average: if scores.is_empty() {
      none
    } else {
      Average(scores.sum()).div(scores.size, :half_up)
    },
    scores_received: scores.size,
    is_complete: scores.size == @panel_size,
  }
}

fn Model.check_standings(self) {
  rows = @competing().map(project => @row(project))
  expect json.decode<Table>(@fair.get("/standings").body) == Table {
    is_complete: @is_assigned and rows.all(row => row.is_complete),
    standings: rows.sorted_by(row => (row.rank is none, row.rank else 0)),
  }
}

data ProjectProgress { category: Text?, scored: Int, waiting: Int, empty: Int, experts: Int }
data JudgeProgress { categories: List<Text>, scored: Int, waiting: Int }

data Progress is Json {
  scored: Int,
  waiting: Int,
  empty: Int,
  without_expert: Int,
  projects: List<ProjectProgress>,
  judges: List<JudgeProgress>,
}

// Returns how many of some of the seats are scored, and how many are waiting.
fn Model.count_seats(self, includes: fn(Int, Int) -> Bool) -> (Int, Int) {
  seats = @seats.filter(((project, judge)) => includes(project, judge))
  scored = seats.count(pair => @scores.has(pair))
  (scored, seats.size - scored)
}

fn Model.check_progress(self) {
  size = if @is_assigned { @panel_size } else { 0 }
  projects = @competing().map(at => {
    (scored, waiting) = @count_seats((project, _) => project == at)
    empty = size - scored - waiting
    ProjectProgress {
      category: @projects[at].category,
      scored,
      waiting,
      empty,
      experts: @experts(at),
    }
  })

  judges = List.filled_by(@judges.size, at => {
    (scored, waiting) = @count_seats((_, judge) => judge == at)
    JudgeProgress { categories: @known_by[at], scored, waiting }
  })

  (scored, waiting) = @count_seats((_, _) => true)
  expect json.decode<Progress>(@fair.get("/progress").body) == Progress {
    scored,
    waiting,
    empty: size * projects.size - scored - waiting,
    without_expert: projects.count(
      each => each is ProjectProgress { category: some(_), experts: 0, .. }
    ),
    projects,
    judges,
  }
}

data Assignment { project_id: Text, category: Text?, score: Int? }
data Assignments is Json { assignments: List<Assignment> }

// Each judge is shown their own seats and scores, and no others. They can list each project that
// isn't withdrawn.
fn Model.check_assignments(self) {
  for at, judge in @judges {
    reply = judge.client.get("/me/assignments")
    expect reply.status() == if @dropouts.has(at) { 401 } else { 200 }
    if @dropouts.has(at) { continue }

    var own = List<Assignment>()
    for project, entry in @projects {
      if not @seats.has((project, at)) { continue }
      own.push(Assignment {
        project_id: entry.id,
        category: entry.category,
        score: @scores.get((project, at)),
      })
    }

    expect json.decode<Assignments>(reply.body).assignments == own
    expect column<Text>(judge.client.get("/me/projects"), "projects", "id")
      == @competing().map(project => @projects[project].id)
  }
}

fn Model.step(edit self, action: Action) {
  @perform(action)

  // A refused assignment moves nobody.
  is_whole = @competing().all(at => @eligible(at) >= @panel_size)
  @check_panels(may_move: action is :assign and is_whole)
  @check_standings()
  @check_progress()
}

// Starts with three projects, and one judge more than a panel needs.
fn play(panel_size: PanelSize, has_categories: Bool, actions: [Action]) {
  with_server(() => {
    var model = if has_categories {
      Model { fair: science_fair(), panel_size, categories: ["Physics", "Biology", "Chemistry"] }
    } else {
      Model { fair: Fair("ann"), panel_size, categories: [] }
    }

    for choice in [0, 1, 1] { model.perform(:add_project(choice)) }
    for choice in 0..=panel_size { model.perform(:add_judge(choice)) }
    model.check_panels(may_move: false)
    for action in actions { model.step(action) }
    model.check_assignments()
  })
}

test "the server agrees with a plain model" (
  panel_size: PanelSize,
  has_categories: Bool,
  starts_assigned: Bool,
  actions: Actions,
) {
  set_time_limit(120s)
  var all = copy actions
  if starts_assigned { all.insert(0, :assign) }
  play(panel_size, has_categories, all)
}

// Generated actions seldom get this far.
test "the server agrees with the model through a whole fair, with ties and late changes" {
  set_time_limit(120s)
  var actions: List<Action> = [:conflict(0, 0), :add_project(0), :assign]
  for project in 0..4 {
    for judge in 1..4 {
      actions.push(:score(project, judge, 50 + project / 2 + judge / 3))
    }
  }

  actions += [:add_judge(3), :assign, :conflict(1, 2), :set_category(1, 0), :drop_out(1)]
  actions += [:add_project(2), :add_judge(4), :set_categories(0, 7), :assign]
  for project in 0..5 {
    for judge in 0..6 { actions.push(:score(project, judge, 51)) }
  }

  play(each(1..=4), each(false, true), actions)
}

test "the server agrees with the model as late judges arrive one by one" {
  set_time_limit(120s)
  var actions = List.filled_by(9, at => Action.add_project(at % 4)) + [:assign]
  for late in 0..3 {
    actions += [:add_judge(4 + late), :conflict(late, 3 + late), :assign]
  }

  play(each(1..=2), each(false, true), actions)
}

test "the server agrees with the model as projects are withdrawn, among other late changes" {
  set_time_limit(120s)
  var actions = List.filled_by(3, at => Action.add_project(at)) + [:withdraw(5), :assign]
  for judge in 0..2 { actions += [:score(0, judge, 60), :score(1, judge, 70)] }
  actions += [:withdraw(0), :conflict(1, 0), :conflict(1, 1), :withdraw(1), :withdraw(3), :crash]
  actions += [:add_project(1), :add_judge(3), :drop_out(0), :conflict(3, 1), :assign]
  play(each(1..=3), each(false, true), actions)
}

test "the server agrees with the model as projects are withdrawn and entered again" {
  set_time_limit(120s)
  var actions: List<Action> = [:add_judge(0), :conflict(0, 0), :assign, :enter_again(0, 1)]
  for project in 0..3 { actions += [:withdraw(project), :enter_again(project, 2)] }

  // The second entries are projects 3 and 4. Only the first of those gets conflicts.
  for judge in 0..3 { actions += [:score(3, judge, 60), :conflict(3, judge)] }
  actions += [:withdraw(3), :withdraw(4), :drop_out(0), :crash]
  for project in 0..3 {
    actions += [:enter_again(project, 0), :enter_again(project, 0)]
  }

  play(1, each(false, true), actions)
}
