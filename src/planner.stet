// Chooses the panels. Projects and judges are just positions here, and nothing is stored.

// What one judge is to one project.
pub type Cell =
  | barred   // may not judge it
  | free     // may judge it, but isn't on its panel
  | movable  // is on its panel, and may be taken off
  | fixed    // is on its panel, and has to stay

pub fn Cell.is_seated(self) -> Bool { self is :movable | :fixed }

// A row for each project, with a cell for each judge. So no judge can have two seats on a panel.
pub type Grid = List<List<Cell>>

// `short` is the projects that didn't get a whole panel.
pub data Plan { grid: Grid, short: List<Int> }

spec fn seated(row: [Cell]) -> Int { row.count(cell => cell is :movable | :fixed) }
spec fn eligible(row: [Cell]) -> Int { row.count(cell => cell is not :barred) }

// Whether a panel leaves out the judges that `given` bars, and keeps those that it fixes.
spec fn respects(row: [Cell], given: [Cell]) -> Bool {
  row.size == given.size and every judge in 0..row.size {
    (row[judge] is :barred) == (given[judge] is :barred)
      and (row[judge] is :fixed) == (given[judge] is :fixed)
  }
}

// Seats `panel_size` judges on each project, or all that it may have if there are too few.
pub fn plan(given: Grid, judge_count: Size, panel_size: Size) -> Plan {
  require given.all(
    row => row.size == judge_count and row.count(cell => cell.is_seated()) <= panel_size
  )
  claim result.grid.size == given.size
  claim every project, row in result.grid { respects(row, given[project]) }
  claim every project, row in result.grid {
    seated(row) == min(panel_size, eligible(given[project]))
  }

  claim every project, row in given { result.short.has(project) == (eligible(row) < panel_size) }

  var grid = copy given, loads = workloads(given, judge_count), short = List<Int>()
  for project in 0..grid.size {
    fill(edit grid[project], edit loads, panel_size)
    if given[project].count(cell => cell is not :barred) < panel_size { short.push(project) }
  }

  Plan { grid, short }
}

// A project is only called short if no panel at all would do for it.
pub proof fn short_project_has_no_panel(given: [Cell], panel: [Cell], panel_size: Int) {
  require eligible(given) < panel_size, respects(panel, given)
  claim seated(panel) < panel_size
}

// Returns how many seats each judge has.
fn workloads(grid: Grid, judge_count: Size) -> List<Int> {
  List.filled_by(judge_count, judge => grid.count(row => row[judge].is_seated()))
}

// Gives each of a project's empty seats to the free judge who has the least work.
fn fill(edit row: List<Cell>, edit loads: List<Int>, panel_size: Size) {
  require row.count(cell => cell.is_seated()) <= panel_size
  claim respects(row, old row)
  claim seated(row) == min(panel_size, eligible(old row))

  for _ in row.count(cell => cell.is_seated())..panel_size {
    judge = least_busy(row, loads) else break
    row[judge] = :movable
    loads[judge] += 1
  }
}

fn least_busy(row: [Cell], loads: [Int]) -> Size? {
  claim if result is some(judge) {
    judge < row.size and row[judge] is :free
  } else {
    not row.has(:free)
  }

  var best: Size? = none
  for judge, cell in row {
    if cell is not :free { continue }
    if best is some(other) and loads[other] <= loads[judge] { continue }
    best = judge
  }

  best
}
