// What it means to move as few seats as possible, and a quick check that shows it.
part of planner

// How many of the judges who were on a panel aren't any more.
pub spec fn moved(row: [Cell], given: [Cell]) -> Int {
  range_list(0, given.size)
    .count(judge => is_seated_in(given, judge) and not is_seated_in(row, judge))
}

pub spec fn row_at(grid: [List<Cell>], project: Int) -> [Cell] {
  if 0 <= project < grid.size { grid[project] } else { [] }
}

pub spec fn moves(grid: [List<Cell>], given: [List<Cell>]) -> Int {
  range_list(0, given.size).sum(project => moved(row_at(grid, project), row_at(given, project)))
}

// Whatever limit you pick, `other` has no more seats beyond it than `grid` has.
pub spec fn is_as_even(other: [List<Cell>], grid: [List<Cell>], judge_count: Int) -> Bool {
  every limit: Int {
    excess(other, judge_count, limit) <= excess(grid, judge_count, limit)
  }
}

// No other choice of panels that's as even moves fewer of the seats that were given.
pub spec fn has_fewest_moves(grid: [List<Cell>], given: [List<Cell>], judge_count: Int) -> Bool {
  every other: Grid {
    if is_alternative(other, grid) and is_as_even(other, grid, judge_count) {
      moves(grid, given) <= moves(other, given)
    }
  }
}

// Whether anyone has been taken off a panel.
fn has_moves(grid: Grid, given: Grid) -> Bool {
  claim if not result { moves(grid, given) == 0 }

  for project, row in given {
    invariant every i in 0..project { moved(row_at(grid, i), row_at(given, i)) == 0 }

    if any judge, cell in row { cell.is_seated() and not grid[project][judge].is_seated() } {
      return true
    }
  }

  false
}

// A price for each judge, and how much it goes up with each seat that they hold. Against those, a
// move counts for 1, an expert's seat for `base`, and a panel with no expert for `base` times that.
data Prices { of_judges: List<Int>, per_seat: Size, base: Size }

// Each judge's price is in step with their workload, each panel has its cheapest judges, and no
// number of seats could outweigh an earlier aim. That shows that no plan that's as even is better,
// however the prices were found.
fn fits_prices(grid: Grid, given: Grid, experts: Experts, prices: Prices) -> Bool {
  claim if result { has_fewest_moves(grid, given, prices.of_judges.size) }

  Prices { of_judges, per_seat, base } = prices
  if grid.size != given.size or count_seats(grid) >= base or count_seats(given) >= base {
    return false
  }

  for project, row in grid {
    if not has_cheapest_judges(row, given[project], experts[project], prices) { return false }
  }

  loads = workloads(grid, of_judges.size)
  for judge, price in of_judges {
    if price < per_seat * loads[judge] or price > per_seat * (loads[judge] + 1) { return false }
  }

  true
}

fn count_seats(grid: Grid) -> Int { grid.sum(row => row.count(cell => cell.is_seated())) }

// Whether no judge who could leave the panel costs more than `cutoff`, and none who could join it
// costs less.
spec fn is_cheapest(row: [Cell], given: [Cell], prices: [Int], cutoff: Int) -> Bool {
  row.size == prices.size and given.size == prices.size and every judge, price in prices {
    cost = price - Int(is_seated_in(given, judge))
    (row[judge] is not :movable or cost <= cutoff) and (row[judge] is not :free or cost >= cutoff)
  }
}

// Having an expert at all is worth a bonus, which is shown as a further discount on every expert.
// A panel that has none must be cheapest with the whole bonus, and one that has several with none
// of it. A panel that has one may use as much as it takes to keep them.
fn has_cheapest_judges(row: [Cell], given: [Cell], experts: [Bool], prices: Prices) -> Bool {
  Prices { of_judges, base, .. } = prices
  if row.size != of_judges.size or given.size != of_judges.size { return false }
  bonus = match count_experts(row, experts) {
    0 => base * base
    1 => min(overcharge(row, costs(given, experts, of_judges, base)), base * base)
    else => 0
  }

  overcharge(row, costs(given, experts, of_judges, base + bonus)) == 0
}

// What each judge costs a panel.
fn costs(given: [Cell], experts: [Bool], prices: [Int], discount: Int) -> List<Int> {
  List.filled_by(prices.size, judge => {
    prices[judge] - Int(given[judge].is_seated()) - if knows(experts, judge) { discount } else { 0 }
  })
}

// The most that a panel could save by trading one judge for another.
fn overcharge(row: [Cell], costs: [Int]) -> Size {
  cutoff = dearest(row, costs)
  var most = 0
  for judge, cell in row {
    if cell is :free and costs[judge] < cutoff { most = max(most, cutoff - costs[judge]) }
  }

  most
}

// The highest cost of a judge who could leave the panel, or the least Int if none could.
fn dearest(row: [Cell], costs: [Int]) -> Int {
  var highest = Int.min_value()
  for judge, cell in row {
    if cell is :movable { highest = max(highest, costs[judge]) }
  }

  highest
}
