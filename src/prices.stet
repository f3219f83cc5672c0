// What it means to move as few seats as possible, and a quick check that shows it.
part of planner

// How many of the judges who were on a panel aren't any more.
pub spec fn moved(row: [Cell], given: [Cell]) -> Int {
  range_list(0, given.size)
    .count(judge => is_seated_in(given, judge) and not is_seated_in(row, judge))
}

pub spec fn row_at(grid: [List<Cell>], project: Int) -> [Cell] {
  if 0 <= project < grid.size { grid[project] } else { [] }
}

pub spec fn moves(grid: [List<Cell>], given: [List<Cell>]) -> Int {
  range_list(0, given.size).sum(project => moved(row_at(grid, project), row_at(given, project)))
}

// Whatever limit you pick, `other` has no more seats beyond it than `grid` has.
pub spec fn is_as_even(other: [List<Cell>], grid: [List<Cell>], judge_count: Int) -> Bool {
  every limit: Int {
    excess(other, judge_count, limit) <= excess(grid, judge_count, limit)
  }
}

// No other choice of panels that's as even moves fewer of the seats that were given.
pub spec fn has_fewest_moves(grid: [List<Cell>], given: [List<Cell>], judge_count: Int) -> Bool {
  every other: Grid {
    if is_alternative(other, grid) and is_as_even(other, grid, judge_count) {
      moves(grid, given) <= moves(other, given)
    }
  }
}

// Whether anyone has been taken off a panel.
fn has_moves(grid: Grid, given: Grid) -> Bool {
  claim if not result { moves(grid, given) == 0 }

  for project, row in given {
    invariant every i in 0..project { moved(row_at(grid, i), row_at(given, i)) == 0 }

    if any judge, cell in row { cell.is_seated() and not grid[project][judge].is_seated() } {
      return true
    }
  }

  false
}

// A price for each judge, and how much it goes up with each seat that they hold.
data Prices { of_judges: List<Int>, per_seat: Size }

// Each judge's price is in step with their workload, and each panel has its cheapest judges. That
// shows that no plan that's as even moves fewer seats, however the prices were found.
fn fits_prices(grid: Grid, given: Grid, prices: Prices) -> Bool {
  claim if result { has_fewest_moves(grid, given, prices.of_judges.size) }

  Prices { of_judges, per_seat } = prices
  if grid.size != given.size { return false }
  cutoffs =
    List.filled_by(grid.size, project => dearest(grid[project], costs(given[project], of_judges)))
  for project, row in grid {
    if not splits_at(row, given[project], of_judges, cutoffs[project]) { return false }
  }

  loads = workloads(grid, of_judges.size)
  for judge, price in of_judges {
    if price < per_seat * loads[judge] or price > per_seat * (loads[judge] + 1) { return false }
  }

  prove every other: Grid {
    if is_alternative(other, grid) and is_as_even(other, grid, of_judges.size) {
      moves(grid, given) <= moves(other, given)
    }
  } by {
    prices_give_fewest_moves(grid, other, given, of_judges, per_seat, cutoffs)
  }

  true
}

// Whether no judge who could leave the panel costs more than `cutoff`, and none who could join it
// costs less.
spec fn is_cheapest(row: [Cell], given: [Cell], prices: [Int], cutoff: Int) -> Bool {
  row.size == prices.size and given.size == prices.size and every judge, price in prices {
    cost = price - Int(is_seated_in(given, judge))
    (row[judge] is not :movable or cost <= cutoff) and (row[judge] is not :free or cost >= cutoff)
  }
}

fn splits_at(row: [Cell], given: [Cell], prices: [Int], cutoff: Int) -> Bool {
  claim if result { is_cheapest(row, given, prices, cutoff) }

  row.size == prices.size
    and given.size == prices.size
    and every judge, cost in costs(given, prices) {
      (row[judge] is not :movable or cost <= cutoff) and (row[judge] is not :free or cost >= cutoff)
    }
}

// What each judge costs a panel.
fn costs(given: [Cell], prices: [Int]) -> List<Int> {
  List.filled_by(prices.size, judge => prices[judge] - Int(given[judge].is_seated()))
}

// The highest cost of a judge who could leave the panel, or the least Int if none could.
fn dearest(row: [Cell], costs: [Int]) -> Int {
  var highest = Int.min_value()
  for judge, cell in row {
    if cell is :movable { highest = max(highest, costs[judge]) }
  }

  highest
}
