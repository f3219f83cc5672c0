// What it means for a plan to be best by the aims that come after evenness, and a quick check that
// shows it.
part of planner

// How many of the judges who were on a panel aren't any more.
pub spec fn moved(row: [Cell], given: [Cell]) -> Int {
  range_list(0, given.size)
    .count(judge => is_seated_in(given, judge) and not is_seated_in(row, judge))
}

pub spec fn row_at(grid: [List<Cell>], project: Int) -> [Cell] {
  if 0 <= project < grid.size { grid[project] } else { [] }
}

pub spec fn moves(grid: [List<Cell>], given: [List<Cell>]) -> Int {
  range_list(0, given.size).sum(project => moved(row_at(grid, project), row_at(given, project)))
}

pub spec fn is_expert_in(experts: [Bool], judge: Int) -> Bool { experts.get(judge) is some(true) }

pub spec fn seated_experts(row: [Cell], experts: [Bool]) -> Int {
  range_list(0, row.size).count(judge => is_seated_in(row, judge) and is_expert_in(experts, judge))
}

pub spec fn experts_on(grid: [List<Cell>], experts: [List<Bool>], project: Int) -> Int {
  if 0 <= project < experts.size {
    seated_experts(row_at(grid, project), experts[project])
  } else {
    0
  }
}

// How a choice of panels does by each of those aims.
pub spec data Merits { without_expert: Int, expert_seats: Int, moves: Int }

// The first aim on which the two differ decides.
pub spec fn is_as_good(a: Merits, b: Merits) -> Bool {
  if a.without_expert != b.without_expert { return a.without_expert < b.without_expert }
  if a.expert_seats != b.expert_seats { return a.expert_seats > b.expert_seats }
  a.moves <= b.moves
}

// A project with no category counts as without an expert here, as it does in every other plan.
pub spec fn merits(grid: [List<Cell>], given: [List<Cell>], experts: [List<Bool>]) -> Merits {
  Merits {
    without_expert: range_list(0, grid.size)
      .count(project => experts_on(grid, experts, project) == 0),
    expert_seats: range_list(0, grid.size).sum(project => experts_on(grid, experts, project)),
    moves: moves(grid, given),
  }
}

// Whatever limit you pick, `other` has no more seats beyond it than `grid` has.
pub spec fn is_as_even(other: [List<Cell>], grid: [List<Cell>], judge_count: Int) -> Bool {
  every limit: Int {
    excess(other, judge_count, limit) <= excess(grid, judge_count, limit)
  }
}

// No other choice of panels that's as even is better.
pub spec fn is_best(
  grid: [List<Cell>],
  given: [List<Cell>],
  experts: [List<Bool>],
  judge_count: Int,
) -> Bool {
  every other: Grid {
    if is_alternative(other, grid) and is_as_even(other, grid, judge_count) {
      is_as_good(merits(grid, given, experts), merits(other, given, experts))
    }
  }
}

// With no categories and no moves, there's nothing to gain.
fn is_plainly_best(grid: Grid, given: Grid, experts: Experts) -> Bool {
  claim every judge_count: Int {
    if result { is_best(grid, given, experts, judge_count) }
  }

  if experts.any(row => not row.is_empty()) or has_moves(grid, given) { return false }
  prove every other: Grid {
    if other.size == grid.size {
      is_as_good(merits(grid, given, experts), merits(other, given, experts))
    }
  } by {
    // Both plans leave every panel without an expert, so only their moves could differ.
    no_categories_no_experts(grid, given, experts)
    no_categories_no_experts(other, given, experts)
  }

  true
}

// Whether anyone has been taken off a panel.
fn has_moves(grid: Grid, given: Grid) -> Bool {
  claim if not result { moves(grid, given) == 0 }

  for project, row in given {
    invariant every i in 0..project { moved(row_at(grid, i), row_at(given, i)) == 0 }

    if any judge, cell in row { cell.is_seated() and not grid[project][judge].is_seated() } {
      return true
    }
  }

  false
}

// A price for each judge, and how much it goes up with each seat that they hold. Against those, a
// move counts for 1, an expert's seat for `base`, and a panel with no expert for `base` times that.
data Prices { of_judges: List<Int>, per_seat: Size, base: Size }

// Each judge's price is in step with their workload, each panel has its cheapest judges, and no
// number of seats could outweigh an earlier aim. That shows that no plan that's as even is better,
// however the prices were found.
fn fits_prices(grid: Grid, given: Grid, experts: Experts, prices: Prices) -> Bool {
  claim if result { is_best(grid, given, experts, prices.of_judges.size) }

  Prices { of_judges, per_seat, base } = prices
  if given.size != grid.size or experts.size != grid.size { return false }
  if count_seats(grid) >= base or count_seats(given) >= base { return false }
  for project, row in grid {
    if not has_cheapest_judges(row, given[project], experts[project], prices) { return false }
  }

  loads = workloads(grid, of_judges.size)
  for judge, price in of_judges {
    if price < per_seat * loads[judge] or price > per_seat * (loads[judge] + 1) { return false }
  }

  prove every other: Grid {
    if is_alternative(other, grid) and is_as_even(other, grid, of_judges.size) {
      is_as_good(merits(grid, given, experts), merits(other, given, experts))
    }
  } by {
    prices_give_least_penalty(grid, other, given, experts, of_judges, per_seat, base)
    least_penalty_is_best(grid, other, given, experts, base)
  }

  true
}

fn count_seats(grid: Grid) -> Int {
  claim result == grid.sum(row => seated(row))

  grid.sum(row => row.count(cell => cell.is_seated()))
}

// Having an expert at all is worth a bonus, which is shown as a further discount on every expert.
// A panel that has none must be cheapest with the whole bonus, and one that has several with none
// of it. A panel that has one may use as much as it takes to keep them.
fn has_cheapest_judges(row: [Cell], given: [Cell], experts: [Bool], prices: Prices) -> Bool {
  claim if result {
    is_cheapest_panel(row, given, experts, prices.of_judges, prices.base)
  }

  Prices { of_judges, base, .. } = prices
  if row.size != of_judges.size or given.size != of_judges.size { return false }
  bonus = match count_experts(row, experts) {
    0 => base * base
    1 => min(overcharge(row, costs(given, experts, of_judges, base)), base * base)
    else => 0
  }

  charged = costs(given, experts, of_judges, base + bonus)
  if overcharge(row, charged) > 0 { return false }

  cutoff = dearest(row, charged)
  proof bonus_gives_cheapest_panel(row, given, experts, of_judges, base, bonus, cutoff)
  true
}

// What each judge costs a panel.
fn costs(given: [Cell], experts: [Bool], prices: [Int], discount: Int) -> List<Int> {
  claim result.size == prices.size
  claim every judge, each in result { each == cost(given, experts, prices, discount, judge) }

  List.filled_by(prices.size, judge => {
    prices[judge] - Int(given[judge].is_seated()) - if knows(experts, judge) { discount } else { 0 }
  })
}

// The most that a panel could save by trading one judge for another.
fn overcharge(row: [Cell], costs: [Int]) -> Size {
  claim if result == 0 {
    every judge, cell in row {
      cell is not :free or (costs.get(judge) is some(each) and each >= dearest(row, costs))
    }
  }

  cutoff = dearest(row, costs)
  var most = 0
  for judge, cell in row {
    if cell is :free and costs[judge] < cutoff { most = max(most, cutoff - costs[judge]) }
  }

  most
}

// The highest cost of a judge who could leave the panel, or the least Int if none could.
fn dearest(row: [Cell], costs: [Int]) -> Int {
  claim every judge, cell in row {
    cell is not :movable or (costs.get(judge) is some(each) and each <= result)
  }

  var highest = Int.min_value()
  for judge, cell in row {
    if cell is :movable { highest = max(highest, costs[judge]) }
  }

  highest
}
