// Why prices show that a plan is best. Charge a plan its judge's price for each seat, and a penalty
// for how it does by the later aims. No other plan is charged less, since each panel has its
// cheapest judges. And one that's as even pays no more for its seats, since prices rise with
// workloads. So its penalty is at least as high, and the earlier aims weigh the most in that.
part of planner

spec fn seat_charge(row: [Cell], judge: Int, price: Int) -> Int {
  if is_seated_in(row, judge) { price } else { 0 }
}

spec fn price_of(prices: [Int], judge: Int) -> Int { prices.get(judge) else 0 }

spec fn panel_charge(row: [Cell], prices: [Int]) -> Int {
  range_list(0, prices.size).sum(judge => seat_charge(row, judge, price_of(prices, judge)))
}

spec fn judge_charge(grid: [List<Cell>], prices: [Int], judge: Int) -> Int {
  price_of(prices, judge) * load(grid, judge)
}

proof fn flat_charge(row: [Cell], price: Int) {
  claim range_list(0, row.size).sum(judge => seat_charge(row, judge, price)) == price * seated(row)

  sum_scaled(
    range_list(0, row.size),
    price,
    judge => Int(is_seated_in(row, judge)),
    judge => seat_charge(row, judge, price),
  )
}

spec fn panel_penalty(row: [Cell], given: [Cell], experts: [Bool], base: Int) -> Int {
  count = seated_experts(row, experts)
  (if count == 0 { base * base } else { 0 }) - base * count + moved(row, given)
}

spec fn penalty(each: Merits, base: Int) -> Int {
  base * base * each.without_expert - base * each.expert_seats + each.moves
}

// No other choice of judges for this panel is charged less.
spec fn is_cheapest_panel(
  row: [Cell],
  given: [Cell],
  experts: [Bool],
  prices: [Int],
  base: Int,
) -> Bool {
  every other: List<Cell> {
    if respects(other, row) and seated(other) == seated(row) {
      panel_charge(row, prices) + panel_penalty(row, given, experts, base)
        <= panel_charge(other, prices) + panel_penalty(other, given, experts, base)
    }
  }
}

spec fn cost(given: [Cell], experts: [Bool], prices: [Int], discount: Int, judge: Int) -> Int {
  price_of(prices, judge)
    - Int(is_seated_in(given, judge))
    - if is_expert_in(experts, judge) { discount } else { 0 }
}

// Whether no judge who could leave the panel costs more than `cutoff`, and none who could join it
// costs less.
spec fn splits_at(
  row: [Cell],
  given: [Cell],
  experts: [Bool],
  prices: [Int],
  discount: Int,
  cutoff: Int,
) -> Bool {
  row.size == prices.size and given.size == prices.size and every judge, cell in row {
    (cell is not :movable or cost(given, experts, prices, discount, judge) <= cutoff)
      and (cell is not :free or cost(given, experts, prices, discount, judge) >= cutoff)
  }
}

spec fn rebate(row: [Cell], experts: [Bool], discount: Int, judge: Int) -> Int {
  if is_seated_in(row, judge) and is_expert_in(experts, judge) { discount } else { 0 }
}

proof fn rebates_add_up(row: [Cell], experts: [Bool], discount: Int) {
  claim range_list(0, row.size).sum(judge => rebate(row, experts, discount, judge))
    == discount * seated_experts(row, experts)

  sum_scaled(
    range_list(0, row.size),
    discount,
    judge => Int(is_seated_in(row, judge) and is_expert_in(experts, judge)),
    judge => rebate(row, experts, discount, judge),
  )
}

proof fn split_panel_is_charged_least(
  row: [Cell],
  other: [Cell],
  given: [Cell],
  experts: [Bool],
  prices: [Int],
  discount: Int,
  cutoff: Int,
) {
  require splits_at(row, given, experts, prices, discount, cutoff)
  require respects(other, row), seated(other) == seated(row)
  claim panel_charge(row, prices) + moved(row, given) + discount * seated_experts(other, experts)
    <= panel_charge(other, prices) + moved(other, given) + discount * seated_experts(row, experts)

  flat_charge(row, cutoff)
  flat_charge(other, cutoff)
  rebates_add_up(row, experts, discount)
  rebates_add_up(other, experts, discount)
  sum_le(
    range_list(0, prices.size),
    judge => seat_charge(row, judge, price_of(prices, judge))
      + Int(is_seated_in(given, judge) and not is_seated_in(row, judge))
      + rebate(other, experts, discount, judge)
      + seat_charge(other, judge, cutoff),
    judge => seat_charge(other, judge, price_of(prices, judge))
      + Int(is_seated_in(given, judge) and not is_seated_in(other, judge))
      + rebate(row, experts, discount, judge)
      + seat_charge(row, judge, cutoff),
  )
}

// The bonus on each expert never overstates what another panel would gain, or understates what it
// would lose.
proof fn bonus_gives_cheapest_panel(
  row: [Cell],
  given: [Cell],
  experts: [Bool],
  prices: [Int],
  base: Int,
  bonus: Int,
  cutoff: Int,
) {
  require splits_at(row, given, experts, prices, base + bonus, cutoff), 0 <= bonus <= base * base
  require seated_experts(row, experts) != 0 or bonus == base * base
  require seated_experts(row, experts) <= 1 or bonus == 0
  claim is_cheapest_panel(row, given, experts, prices, base)

  prove every other: List<Cell> {
    if respects(other, row) and seated(other) == seated(row) {
      panel_charge(row, prices) + panel_penalty(row, given, experts, base)
        <= panel_charge(other, prices) + panel_penalty(other, given, experts, base)
    }
  } by {
    split_panel_is_charged_least(row, other, given, experts, prices, base + bonus, cutoff)
  }
}

proof fn charges_add_up(grid: [List<Cell>], prices: [Int]) {
  claim grid.sum(row => panel_charge(row, prices))
    == range_list(0, prices.size).sum(judge => judge_charge(grid, prices, judge))

  prove every judge in 0..prices.size {
    judge_charge(grid, prices, judge)
      == grid.sum(row => seat_charge(row, judge, price_of(prices, judge)))
  } by {
    sum_scaled(
      grid,
      price_of(prices, judge),
      row => Int(is_seated_in(row, judge)),
      row => seat_charge(row, judge, price_of(prices, judge)),
    )
  }

  sum_by_rows_or_columns(
    grid,
    range_list(0, prices.size),
    (row, judge) => seat_charge(row, judge, price_of(prices, judge)),
    row => panel_charge(row, prices),
    judge => judge_charge(grid, prices, judge),
  )
}

// A workload's seats beyond each limit below `top`, added up. So its nth seat counts n times.
spec fn burden(seats: Int, top: Int) -> Int {
  range_list(0, top).sum(limit => max(seats - limit, 0))
}

proof fn burden_grows(seats: Int, top: Int) {
  require 0 <= seats, 0 <= top
  decreases top
  claim burden(seats + 1, top) == burden(seats, top) + min(seats + 1, top)

  if top > 0 { burden_grows(seats, top - 1) }
}

proof fn price_is_below_burden(seats: Int, other: Int, top: Int, price: Int, per_seat: Int) {
  require 0 <= seats <= top, 0 <= other <= top, 0 <= per_seat
  require per_seat * seats <= price <= per_seat * (seats + 1)
  decreases (other - seats).abs()
  claim price * other + per_seat * burden(seats, top)
    <= price * seats + per_seat * burden(other, top)

  if other > seats {
    price_is_below_burden(seats, other - 1, top, price, per_seat)

    // A further seat's burden outweighs its price.
    burden_grows(other - 1, top)
  } else if other < seats {
    price_is_below_burden(seats, other + 1, top, price, per_seat)

    // And the price of a seat that's given up outweighs its burden.
    burden_grows(other, top)
  }
}

proof fn burdens_add_up(grid: [List<Cell>], judge_count: Int, per_seat: Int) {
  spec judges = range_list(0, judge_count)
  claim judges.sum(judge => per_seat * burden(load(grid, judge), grid.size))
    == per_seat * range_list(0, grid.size).sum(limit => excess(grid, judge_count, limit))

  sum_by_rows_or_columns(
    judges,
    range_list(0, grid.size),
    (judge, limit) => max(load(grid, judge) - limit, 0),
    judge => burden(load(grid, judge), grid.size),
    limit => excess(grid, judge_count, limit),
  )
}

proof fn even_plan_pays_no_more(
  grid: [List<Cell>],
  other: [List<Cell>],
  prices: [Int],
  per_seat: Int,
) {
  require other.size == grid.size, is_as_even(other, grid, prices.size), 0 <= per_seat
  require every judge, price in prices {
    per_seat * load(grid, judge) <= price <= per_seat * (load(grid, judge) + 1)
  }

  claim other.sum(row => panel_charge(row, prices)) <= grid.sum(row => panel_charge(row, prices))

  spec judges = range_list(0, prices.size)
  prove every judge in 0..prices.size {
    judge_charge(other, prices, judge) + per_seat * burden(load(grid, judge), grid.size)
      <= judge_charge(grid, prices, judge) + per_seat * burden(load(other, judge), other.size)
  } by {
    price_is_below_burden(load(grid, judge), load(other, judge), grid.size, prices[judge], per_seat)
  }

  sum_le(
    judges,
    judge => judge_charge(other, prices, judge) + per_seat * burden(load(grid, judge), grid.size),
    judge => judge_charge(grid, prices, judge) + per_seat * burden(load(other, judge), other.size),
  )

  sum_le(
    range_list(0, grid.size),
    limit => excess(other, prices.size, limit),
    limit => excess(grid, prices.size, limit),
  )
  burdens_add_up(grid, prices.size, per_seat)
  burdens_add_up(other, prices.size, per_seat)
  charges_add_up(grid, prices)
  charges_add_up(other, prices)
}

spec fn penalty_at(
  grid: [List<Cell>],
  given: [List<Cell>],
  experts: [List<Bool>],
  base: Int,
  at: Int,
) -> Int {
  count = experts_on(grid, experts, at)
  (if count == 0 { base * base } else { 0 })
    - base * count
    + moved(row_at(grid, at), row_at(given, at))
}

proof fn penalties_add_up(
  grid: [List<Cell>],
  given: [List<Cell>],
  experts: [List<Bool>],
  base: Int,
) {
  require given.size == grid.size

  spec projects = range_list(0, grid.size)
  claim projects.sum(at => penalty_at(grid, given, experts, base, at))
    == penalty(merits(grid, given, experts), base)

  sum_scaled(
    projects,
    base * base,
    at => Int(experts_on(grid, experts, at) == 0),
    at => if experts_on(grid, experts, at) == 0 { base * base } else { 0 },
  )
  sum_scaled(
    projects,
    base,
    at => experts_on(grid, experts, at),
    at => base * experts_on(grid, experts, at),
  )
}

proof fn prices_give_least_penalty(
  grid: Grid,
  other: Grid,
  given: Grid,
  experts: Experts,
  prices: [Int],
  per_seat: Int,
  base: Int,
) {
  require given.size == grid.size, experts.size == grid.size, 0 <= per_seat
  require every at, row in grid { is_cheapest_panel(row, given[at], experts[at], prices, base) }
  require every judge, price in prices {
    per_seat * load(grid, judge) <= price <= per_seat * (load(grid, judge) + 1)
  }

  require is_alternative(other, grid), is_as_even(other, grid, prices.size)
  claim penalty(merits(grid, given, experts), base) <= penalty(merits(other, given, experts), base)

  spec projects = range_list(0, grid.size)
  prove every at in 0..grid.size {
    panel_charge(row_at(grid, at), prices) + penalty_at(grid, given, experts, base, at)
      <= panel_charge(row_at(other, at), prices) + penalty_at(other, given, experts, base, at)
  } by {
    prove panel_charge(grid[at], prices) + panel_penalty(grid[at], given[at], experts[at], base)
      <= panel_charge(other[at], prices) + panel_penalty(other[at], given[at], experts[at], base)
  }

  sum_le(
    projects,
    at => panel_charge(row_at(grid, at), prices) + penalty_at(grid, given, experts, base, at),
    at => panel_charge(row_at(other, at), prices) + penalty_at(other, given, experts, base, at),
  )

  prove projects.sum(at => panel_charge(row_at(grid, at), prices))
    == grid.sum(row => panel_charge(row, prices))
  prove projects.sum(at => panel_charge(row_at(other, at), prices))
    == other.sum(row => panel_charge(row, prices))
  even_plan_pays_no_more(grid, other, prices, per_seat)
  penalties_add_up(grid, given, experts, base)
  penalties_add_up(other, given, experts, base)
}

proof fn seats_bound_a_panel(row: [Cell], given: [Cell], experts: [Bool]) {
  claim seated_experts(row, experts) <= seated(row), moved(row, given) <= seated(given)
}

proof fn seats_bound_merits(grid: [List<Cell>], given: [List<Cell>], experts: [List<Bool>]) {
  require given.size == grid.size, experts.size == grid.size
  claim 0 <= merits(grid, given, experts).expert_seats <= grid.sum(row => seated(row))
  claim 0 <= moves(grid, given) <= given.sum(row => seated(row))

  prove every at in 0..grid.size {
    experts_on(grid, experts, at) <= seated(row_at(grid, at))
      and moved(row_at(grid, at), row_at(given, at)) <= seated(row_at(given, at))
  } by {
    seats_bound_a_panel(grid[at], given[at], experts[at])
  }
}

// The merits are the digits of the penalty, so they're compared as it is.
proof fn earlier_aims_weigh_most(a: Merits, b: Merits, base: Int) {
  require 0 <= a.expert_seats < base, 0 <= a.moves < base
  require 0 <= b.expert_seats < base, 0 <= b.moves < base
  require penalty(a, base) <= penalty(b, base)
  claim is_as_good(a, b)
}

proof fn least_penalty_is_best(grid: Grid, other: Grid, given: Grid, experts: Experts, base: Int) {
  require given.size == grid.size, experts.size == grid.size, is_alternative(other, grid)
  require grid.sum(row => seated(row)) < base, given.sum(row => seated(row)) < base
  require penalty(merits(grid, given, experts), base)
    <= penalty(merits(other, given, experts), base)
  claim is_as_good(merits(grid, given, experts), merits(other, given, experts))

  seats_bound_merits(grid, given, experts)
  seats_bound_merits(other, given, experts)
  earlier_aims_weigh_most(merits(grid, given, experts), merits(other, given, experts), base)
}

proof fn no_categories_no_experts(grid: [List<Cell>], given: [List<Cell>], experts: [List<Bool>]) {
  require every row in experts { row.size == 0 }
  claim merits(grid, given, experts).without_expert == grid.size
  claim merits(grid, given, experts).expert_seats == 0, moves(grid, given) >= 0

  prove every at in 0..grid.size { experts_on(grid, experts, at) == 0 }
}
