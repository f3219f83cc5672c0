// Why tiers show that workloads are as even as possible. Take the judges whose tier is at least
// some limit. They hold all the seats beyond that limit, and on no panel could they hold fewer
// seats than they do. So any other choice of panels has at least as many seats beyond it.
part of planner

// How many of a panel's seats are held by the judges whose tier is at least `limit`.
spec fn upper_seats(row: [Cell], tiers: [Int], limit: Int) -> Int {
  range_list(0, tiers.size)
    .count(judge => tiers.get(judge) is some(tier) and tier >= limit and is_seated_in(row, judge))
}

spec fn lower_seats(row: [Cell], tiers: [Int], limit: Int) -> Int {
  range_list(0, tiers.size)
    .count(judge => tiers.get(judge) is some(tier) and tier < limit and is_seated_in(row, judge))
}

spec fn upper_load(grid: [List<Cell>], tiers: [Int], limit: Int, judge: Int) -> Int {
  if tiers.get(judge) is some(tier) and tier >= limit { load(grid, judge) } else { 0 }
}

proof fn seats_are_upper_or_lower(row: [Cell], tiers: [Int], limit: Int) {
  require row.size == tiers.size
  claim upper_seats(row, tiers, limit) + lower_seats(row, tiers, limit) == seated(row)
}

proof fn upper_seats_are_fewest(row: [Cell], other: [Cell], tiers: [Int], limit: Int) {
  require only_steps_up(row, tiers), respects(other, row), seated(other) == seated(row)
  claim upper_seats(row, tiers, limit) <= upper_seats(other, tiers, limit)

  if any judge in 0..row.size { row[judge] is :movable and tiers[judge] >= limit } {
    // Then every lower judge who may sit already does.
    prove every judge in 0..row.size {
      if tiers[judge] < limit and is_seated_in(other, judge) { is_seated_in(row, judge) }
    }

    prove lower_seats(other, tiers, limit) <= lower_seats(row, tiers, limit)
    seats_are_upper_or_lower(row, tiers, limit)
  } else {
    // Then each upper judge's seat is fixed.
    prove every judge in 0..row.size {
      if tiers[judge] >= limit and is_seated_in(row, judge) { is_seated_in(other, judge) }
    }
  }
}

proof fn upper_loads_add_up(grid: [List<Cell>], tiers: [Int], limit: Int) {
  claim grid.sum(row => upper_seats(row, tiers, limit))
    == range_list(0, tiers.size).sum(judge => upper_load(grid, tiers, limit, judge))

  sum_by_rows_or_columns(
    grid,
    range_list(0, tiers.size),
    (row, judge) => Int(
      tiers.get(judge) is some(tier) and tier >= limit and is_seated_in(row, judge)
    ),
    row => upper_seats(row, tiers, limit),
    judge => upper_load(grid, tiers, limit, judge),
  )
}

proof fn tiers_give_least_excess(
  grid: [List<Cell>],
  other: [List<Cell>],
  tiers: [Int],
  limit: Int,
) {
  require every row in grid { only_steps_up(row, tiers) }
  require every judge, tier in tiers { tier <= load(grid, judge) <= tier + 1 }
  require is_alternative(other, grid)
  claim excess(grid, tiers.size, limit) <= excess(other, tiers.size, limit)

  prove every project, row in grid {
    upper_seats(row, tiers, limit) <= upper_seats(other[project], tiers, limit)
  } by {
    upper_seats_are_fewest(row, other[project], tiers, limit)
  }

  prove grid.sum(row => upper_seats(row, tiers, limit))
    <= other.sum(row => upper_seats(row, tiers, limit))

  upper_loads_add_up(grid, tiers, limit)
  upper_loads_add_up(other, tiers, limit)

  spec judges = range_list(0, tiers.size)
  prove judges.sum(
    judge => max(load(grid, judge) - limit, 0) + upper_load(other, tiers, limit, judge)
  )
    <= judges.sum(
      judge => max(load(other, judge) - limit, 0) + upper_load(grid, tiers, limit, judge)
    )
}

proof fn excess_steps_down(grid: [List<Cell>], judge_count: Int, limit: Int) {
  claim excess(grid, judge_count, limit)
    == excess(grid, judge_count, limit + 1) + judges_over(grid, judge_count, limit)
}

proof fn same_counts_give_same_excess(
  a: [List<Cell>],
  b: [List<Cell>],
  judge_count: Int,
  from: Int,
) {
  require a.size == b.size
  require every limit in from..a.size {
    judges_over(a, judge_count, limit) == judges_over(b, judge_count, limit)
  }

  decreases max(a.size - from, 0)
  claim excess(a, judge_count, from) == excess(b, judge_count, from)

  if from < a.size {
    same_counts_give_same_excess(a, b, judge_count, from + 1)
    excess_steps_down(a, judge_count, from)
  }
}
