// Chooses the panels. Projects and judges are just positions here, and nothing is stored.
part evenness, lemmas/evenness, lemmas/prices, prices, trades

import graph
import ./flows { Link }

// What one judge is to one project.
pub type Cell =
  | barred   // may not judge it
  | free     // may judge it, but isn't on its panel
  | movable  // is on its panel, and may be taken off
  | fixed    // is on its panel, and has to stay

pub fn Cell.is_seated(self) -> Bool { self is :movable | :fixed }

// A row for each project, with a cell for each judge. So no judge can have two seats on a panel.
pub type Grid = List<List<Cell>>

// For each project, whether each judge knows its category. The row is empty if it has none.
pub type Experts = List<List<Bool>>

fn knows(experts: [Bool], judge: Int) -> Bool { experts.get(judge) is some(true) }

fn count_experts(row: [Cell], experts: [Bool]) -> Int {
  claim result == seated_experts(row, experts)

  if experts.is_empty() { return 0 }
  var count = 0
  for judge, cell in row {
    if cell.is_seated() and knows(experts, judge) { count += 1 }
  }

  count
}

// `short` is the projects that didn't get a whole panel.
pub data Plan { grid: Grid, short: List<Int> }

pub spec fn seated(row: [Cell]) -> Int { row.count(cell => cell is :movable | :fixed) }
pub spec fn eligible(row: [Cell]) -> Int { row.count(cell => cell is not :barred) }

// Whether a panel leaves out the judges that `given` bars, and keeps those that it fixes.
pub spec fn respects(row: [Cell], given: [Cell]) -> Bool {
  row.size == given.size and every judge in 0..row.size {
    (row[judge] is :barred) == (given[judge] is :barred)
      and (row[judge] is :fixed) == (given[judge] is :fixed)
  }
}

// Seats `panel_size` judges on each project, or all that it may have if there are too few. The
// workloads are as even as they can be. Then, in order, as few panels as possible have no expert,
// experts have as many seats as possible, and as few seats as possible are moved.
pub fn plan(given: Grid, experts: Experts, judge_count: Size, panel_size: Size) -> Plan {
  require given.all(
    row => row.size == judge_count and row.count(cell => cell.is_seated()) <= panel_size
  )
  claim result.grid.size == given.size
  claim every project, row in result.grid { respects(row, given[project]) }
  claim every project, row in result.grid {
    seated(row) == min(panel_size, eligible(given[project]))
  }

  claim every project, row in given { result.short.has(project) == (eligible(row) < panel_size) }

  // These hold because the plan is checked before it's returned.
  claim is_most_even(result.grid, judge_count)
  claim is_best(result.grid, given, experts, judge_count)

  var grid = copy given, loads = workloads(given, judge_count), short = List<Int>()
  for project in 0..grid.size {
    fill(edit grid[project], edit loads, panel_size)
    if given[project].count(cell => cell is not :barred) < panel_size { short.push(project) }
  }

  tiers = even_out(edit grid, edit loads)
  if not is_plainly_best(grid, given, experts) {
    // This is more than there are seats, and more than one aim can set two prices apart, since a
    // path through the network passes each judge once at most.
    base = grid.size * panel_size + judge_count + 3
    prices = trade_seats(edit grid, given, experts, tiers, base)
    if not fits_prices(grid, given, experts, prices) { panic("a plan that's as even is better") }
  }

  if not fits_tiers(grid, tiers) { panic("the workloads aren't as even as they could be") }
  Plan { grid, short }
}

// A project is only called short if no panel at all would do for it.
pub proof fn short_project_has_no_panel(given: [Cell], panel: [Cell], panel_size: Int) {
  require eligible(given) < panel_size, respects(panel, given)
  claim seated(panel) < panel_size
}

// Returns how many seats each judge has.
fn workloads(grid: Grid, judge_count: Size) -> List<Int> {
  claim result.size == judge_count
  claim every judge, count in result { count == load(grid, judge) }

  List.filled_by(judge_count, judge => grid.count(row => row[judge].is_seated()))
}

// Gives each of a project's empty seats to the free judge who has the least work.
fn fill(edit row: List<Cell>, edit loads: List<Int>, panel_size: Size) {
  require row.count(cell => cell.is_seated()) <= panel_size
  claim respects(row, old row)
  claim seated(row) == min(panel_size, eligible(old row))

  for _ in row.count(cell => cell.is_seated())..panel_size {
    judge = least_busy(row, loads) else break
    row[judge] = :movable
    loads[judge] += 1
  }
}

fn least_busy(row: [Cell], loads: [Int]) -> Size? {
  claim if result is some(judge) {
    judge < row.size and row[judge] is :free
  } else {
    not row.has(:free)
  }

  var best: Size? = none
  for judge, cell in row {
    if cell is not :free { continue }
    if best is some(other) and loads[other] <= loads[judge] { continue }
    best = judge
  }

  best
}

// Moves seats until no judge could pass work to one who has at least two seats fewer, even by way
// of other judges. That makes the heaviest workload as light as it can be, then the next, and so
// on.
//
// Each round moves a group of judges toward the middle of their range. That splits them in two, and
// no later move between the halves would help, so each half is then evened out alone. Returns each
// judge's tier, which is the lightest workload in the group that they end up in.
fn even_out(edit grid: Grid, edit loads: List<Int>) -> List<Int> {
  claim result.size == (old loads).size
  claim grid.size == (old grid).size
  claim every project, row in grid {
    respects(row, (old grid)[project]) and seated(row) == seated((old grid)[project])
  }

  var tiers = List.filled(loads.size, 0), is_first_round = true
  var groups: List<List<Int>> = [List.filled_by(loads.size, judge => judge)]
  while groups.pop() is some(group) {
    group_loads = group.map(judge => loads[judge])
    lightest = group_loads.min() else continue
    heaviest = group_loads.max() else continue
    if heaviest - lightest < 2 {
      for judge in group { tiers[judge] = lightest }
      continue
    }

    // If few judges are barred, everyone can reach the average at once, so that's tried first.
    target = if is_first_round { group_loads.sum() / group.size } else { (lightest + heaviest) / 2 }
    is_first_round = false
    round = level(grid, loads, group, target)
    for handover in round.handovers {
      hand_over(edit grid[handover.project], handover.from, handover.to)
      loads[handover.from] -= 1
      loads[handover.to] += 1
    }

    groups.push(round.heavier)
    groups.push(round.lighter)
  }

  tiers
}

fn hand_over(edit row: List<Cell>, from: Int, to: Int) {
  require row[from] is :movable, row[to] is :free
  claim respects(row, old row) and seated(row) == seated(old row)

  row[from] = :free
  row[to] = :movable
}

data Handover { project: Int, from: Int, to: Int }

// After the handovers, the `heavier` judges have at least the target and can't pass any work to the
// `lighter` ones, who have at most the target.
data Round { handovers: List<Handover>, heavier: List<Int>, lighter: List<Int> }

// Finds the most work that can go from the group's judges who are over `target` to those under it.
// That's a maximum flow, in which a unit goes from a judge to a project by giving up a seat, and
// from a project to a judge by taking one.
fn level(grid: Grid, loads: [Int], group: [Int], target: Int) -> Round {
  // The nodes are the judges, then the projects, and then these two.
  first_project = loads.size
  source = first_project + grid.size
  sink = source + 1

  var edges = List<(Int, Int)>()
  for project, row in grid {
    if not group.any(judge => row[judge] is :movable) { continue }
    for judge in group {
      if row[judge] is :movable { edges.push((judge, first_project + project)) }
    }

    for judge in group {
      if row[judge] is :free { edges.push((first_project + project, judge)) }
    }
  }

  seat_edges = edges.size
  var capacities = List.filled(seat_edges, u32(1))
  for judge in group {
    edges.push(if loads[judge] > target { (source, judge) } else { (judge, sink) })
    capacities.push(u32((loads[judge] - target).abs()))
  }

  network = graph.Network.from_edges(sink + 1, edges) else panic("every edge joins two nodes")
  flow = network.max_flow(source, sink, capacities)

  // The edges into each project come just before those out of it, and carry as much.
  var handovers = List<Handover>(), givers = List<Int>()
  for index, (from, to) in edges[..seat_edges] {
    if flow.edge_flows[index] == 0 { continue }
    if from < first_project {
      givers.push(from)
    } else {
      giver = givers.pop() else panic("a seat that's taken was given up")
      handovers.push(Handover { project: from - first_project, from: giver, to })
    }
  }

  Round {
    handovers,
    heavier: group.filter(judge => flow.is_source_side[judge]),
    lighter: group.filter(judge => not flow.is_source_side[judge]),
  }
}
