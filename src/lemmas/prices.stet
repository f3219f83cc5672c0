// Why prices show that a plan moves the fewest seats. Charge a plan its judge's price for each
// seat, and one for each move. No other plan is charged less, since each panel has its cheapest
// judges. And one that's as even pays no more for its seats, since prices rise with workloads. So
// it has at least as many moves.
part of planner

spec fn seat_charge(row: [Cell], judge: Int, price: Int) -> Int {
  if is_seated_in(row, judge) { price } else { 0 }
}

spec fn price_of(prices: [Int], judge: Int) -> Int { prices.get(judge) else 0 }

spec fn panel_charge(row: [Cell], prices: [Int]) -> Int {
  range_list(0, prices.size).sum(judge => seat_charge(row, judge, price_of(prices, judge)))
}

spec fn judge_charge(grid: [List<Cell>], prices: [Int], judge: Int) -> Int {
  price_of(prices, judge) * load(grid, judge)
}

proof fn flat_charge(row: [Cell], price: Int) {
  claim range_list(0, row.size).sum(judge => seat_charge(row, judge, price)) == price * seated(row)

  sum_scaled(
    range_list(0, row.size),
    price,
    judge => Int(is_seated_in(row, judge)),
    judge => seat_charge(row, judge, price),
  )
}

proof fn cheapest_panel_is_charged_least(
  row: [Cell],
  other: [Cell],
  given: [Cell],
  prices: [Int],
  cutoff: Int,
) {
  require is_cheapest(row, given, prices, cutoff),
    respects(other, row),
    seated(other) == seated(row)
  claim panel_charge(row, prices) + moved(row, given)
    <= panel_charge(other, prices) + moved(other, given)

  flat_charge(row, cutoff)
  flat_charge(other, cutoff)
  sum_le(
    range_list(0, prices.size),
    judge => seat_charge(row, judge, price_of(prices, judge))
      + Int(is_seated_in(given, judge) and not is_seated_in(row, judge))
      + seat_charge(other, judge, cutoff),
    judge => seat_charge(other, judge, price_of(prices, judge))
      + Int(is_seated_in(given, judge) and not is_seated_in(other, judge))
      + seat_charge(row, judge, cutoff),
  )
}

proof fn charges_add_up(grid: [List<Cell>], prices: [Int]) {
  claim grid.sum(row => panel_charge(row, prices))
    == range_list(0, prices.size).sum(judge => judge_charge(grid, prices, judge))

  prove every judge in 0..prices.size {
    judge_charge(grid, prices, judge)
      == grid.sum(row => seat_charge(row, judge, price_of(prices, judge)))
  } by {
    sum_scaled(
      grid,
      price_of(prices, judge),
      row => Int(is_seated_in(row, judge)),
      row => seat_charge(row, judge, price_of(prices, judge)),
    )
  }

  sum_by_rows_or_columns(
    grid,
    range_list(0, prices.size),
    (row, judge) => seat_charge(row, judge, price_of(prices, judge)),
    row => panel_charge(row, prices),
    judge => judge_charge(grid, prices, judge),
  )
}

// A workload's seats beyond each limit below `top`, added up. So its nth seat counts n times.
spec fn burden(seats: Int, top: Int) -> Int {
  range_list(0, top).sum(limit => max(seats - limit, 0))
}

proof fn burden_grows(seats: Int, top: Int) {
  require 0 <= seats, 0 <= top
  decreases top
  claim burden(seats + 1, top) == burden(seats, top) + min(seats + 1, top)

  if top > 0 { burden_grows(seats, top - 1) }
}

proof fn price_is_below_burden(seats: Int, other: Int, top: Int, price: Int, per_seat: Int) {
  require 0 <= seats <= top, 0 <= other <= top, 0 <= per_seat
  require per_seat * seats <= price <= per_seat * (seats + 1)
  decreases (other - seats).abs()
  claim price * other + per_seat * burden(seats, top)
    <= price * seats + per_seat * burden(other, top)

  if other > seats {
    price_is_below_burden(seats, other - 1, top, price, per_seat)

    // A further seat's burden outweighs its price.
    burden_grows(other - 1, top)
  } else if other < seats {
    price_is_below_burden(seats, other + 1, top, price, per_seat)

    // And the price of a seat that's given up outweighs its burden.
    burden_grows(other, top)
  }
}

proof fn burdens_add_up(grid: [List<Cell>], judge_count: Int, per_seat: Int) {
  spec judges = range_list(0, judge_count)
  claim judges.sum(judge => per_seat * burden(load(grid, judge), grid.size))
    == per_seat * range_list(0, grid.size).sum(limit => excess(grid, judge_count, limit))

  sum_by_rows_or_columns(
    judges,
    range_list(0, grid.size),
    (judge, limit) => max(load(grid, judge) - limit, 0),
    judge => burden(load(grid, judge), grid.size),
    limit => excess(grid, judge_count, limit),
  )
}

proof fn even_plan_pays_no_more(
  grid: [List<Cell>],
  other: [List<Cell>],
  prices: [Int],
  per_seat: Int,
) {
  require other.size == grid.size,
    grid.size <= 1 << 48,
    is_as_even(other, grid, prices.size),
    0 <= per_seat
  require every judge, price in prices {
    per_seat * load(grid, judge) <= price <= per_seat * (load(grid, judge) + 1)
  }

  claim other.sum(row => panel_charge(row, prices)) <= grid.sum(row => panel_charge(row, prices))

  spec judges = range_list(0, prices.size)
  prove every judge in 0..prices.size {
    judge_charge(other, prices, judge) + per_seat * burden(load(grid, judge), grid.size)
      <= judge_charge(grid, prices, judge) + per_seat * burden(load(other, judge), other.size)
  } by {
    price_is_below_burden(load(grid, judge), load(other, judge), grid.size, prices[judge], per_seat)
  }

  sum_le(
    judges,
    judge => judge_charge(other, prices, judge) + per_seat * burden(load(grid, judge), grid.size),
    judge => judge_charge(grid, prices, judge) + per_seat * burden(load(other, judge), other.size),
  )

  sum_le(
    range_list(0, grid.size),
    limit => excess(other, prices.size, limit),
    limit => excess(grid, prices.size, limit),
  )
  burdens_add_up(grid, prices.size, per_seat)
  burdens_add_up(other, prices.size, per_seat)
  charges_add_up(grid, prices)
  charges_add_up(other, prices)
}

proof fn prices_give_fewest_moves(
  grid: [List<Cell>],
  other: [List<Cell>],
  given: [List<Cell>],
  prices: [Int],
  per_seat: Int,
  cutoffs: [Int],
) {
  require given.size == grid.size, cutoffs.size == grid.size, grid.size <= 1 << 48, 0 <= per_seat
  require every project, row in grid { is_cheapest(row, given[project], prices, cutoffs[project]) }
  require every judge, price in prices {
    per_seat * load(grid, judge) <= price <= per_seat * (load(grid, judge) + 1)
  }

  require is_alternative(other, grid), is_as_even(other, grid, prices.size)
  claim moves(grid, given) <= moves(other, given)

  spec projects = range_list(0, grid.size)
  prove every at in 0..grid.size {
    panel_charge(row_at(grid, at), prices) + moved(row_at(grid, at), row_at(given, at))
      <= panel_charge(row_at(other, at), prices) + moved(row_at(other, at), row_at(given, at))
  } by {
    cheapest_panel_is_charged_least(grid[at], other[at], given[at], prices, cutoffs[at])
  }

  sum_le(
    projects,
    at => panel_charge(row_at(grid, at), prices) + moved(row_at(grid, at), row_at(given, at)),
    at => panel_charge(row_at(other, at), prices) + moved(row_at(other, at), row_at(given, at)),
  )

  prove projects.sum(at => panel_charge(row_at(grid, at), prices))
    == grid.sum(row => panel_charge(row, prices))
  prove projects.sum(at => panel_charge(row_at(other, at), prices))
    == other.sum(row => panel_charge(row, prices))
  even_plan_pays_no_more(grid, other, prices, per_seat)
}
