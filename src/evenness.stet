// What it means for workloads to be as even as possible, and a quick check that shows it.
part of planner

pub spec fn is_seated_in(row: [Cell], judge: Int) -> Bool {
  row.get(judge) is some(:movable | :fixed)
}

pub spec fn load(grid: [List<Cell>], judge: Int) -> Int {
  grid.count(row => is_seated_in(row, judge))
}

// How many seats the judges hold beyond `limit` each.
pub spec fn excess(grid: [List<Cell>], judge_count: Int, limit: Int) -> Int {
  range_list(0, judge_count).sum(judge => max(load(grid, judge) - limit, 0))
}

// Whether `other` has panels of the same sizes, which respect the same barred and fixed cells.
pub spec fn is_alternative(other: [List<Cell>], grid: [List<Cell>]) -> Bool {
  other.size == grid.size and every project, row in grid {
    respects(other[project], row) and seated(other[project]) == seated(row)
  }
}

// Whatever limit you pick, no other choice of panels has fewer seats beyond it.
pub spec fn is_most_even(grid: [List<Cell>], judge_count: Int) -> Bool {
  every other: Grid {
    every limit: Int {
      if is_alternative(other, grid) {
        excess(grid, judge_count, limit) <= excess(other, judge_count, limit)
      }
    }
  }
}

// How many judges have more than `limit` seats.
pub spec fn judges_over(grid: [List<Cell>], judge_count: Int, limit: Int) -> Int {
  range_list(0, judge_count).count(judge => load(grid, judge) > limit)
}

// So the heaviest workload is as light as it can be, then the next, and so on. Counting down from
// the top, no other choice of panels is the first to have fewer judges over a limit.
pub proof fn heaviest_are_lightest(grid: Grid, other: Grid, judge_count: Size, limit: Size) {
  require is_most_even(grid, judge_count), is_alternative(other, grid)
  require every higher in limit + 1..grid.size {
    judges_over(other, judge_count, higher) == judges_over(grid, judge_count, higher)
  }

  claim judges_over(grid, judge_count, limit) <= judges_over(other, judge_count, limit)

  same_counts_give_same_excess(grid, other, judge_count, limit + 1)
  excess_steps_down(grid, judge_count, limit)
}

// Each judge's workload is their tier or one more, and no seat could go to a judge of a lower tier.
// That shows that the workloads are as even as possible, however the tiers were found.
fn fits_tiers(grid: Grid, tiers: [Int]) -> Bool {
  claim if result { is_most_even(grid, tiers.size) }

  if not grid.all(row => row.size == tiers.size and has_no_step_down(row, tiers)) { return false }
  loads = workloads(grid, tiers.size)
  for judge, tier in tiers {
    if loads[judge] != tier and loads[judge] - 1 != tier { return false }
  }

  prove every other: Grid {
    every limit: Int {
      if is_alternative(other, grid) {
        excess(grid, tiers.size, limit) <= excess(other, tiers.size, limit)
      }
    }
  } by {
    tiers_give_least_excess(grid, other, tiers, limit)
  }

  true
}

spec fn only_steps_up(row: [Cell], tiers: [Int]) -> Bool {
  row.size == tiers.size and every from in 0..row.size {
    every to in 0..row.size {
      if row[from] is :movable and row[to] is :free { tiers[from] <= tiers[to] }
    }
  }
}

fn has_no_step_down(row: [Cell], tiers: [Int]) -> Bool {
  require row.size == tiers.size
  claim if result { only_steps_up(row, tiers) }

  var highest_movable = Int.min_value(), lowest_free = Int.max_value()
  for judge, cell in row {
    invariant every i in 0..judge { row[i] is not :movable or tiers[i] <= highest_movable }
    invariant every i in 0..judge { row[i] is not :free or tiers[i] >= lowest_free }

    if cell is :movable { highest_movable = max(highest_movable, tiers[judge]) }
    if cell is :free { lowest_free = min(lowest_free, tiers[judge]) }
  }

  highest_movable <= lowest_free
}
