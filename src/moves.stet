// Finds, among the plans whose workloads are most even, one that moves the fewest seats.
//
// Such a plan may differ from a most even one only by trades among judges of one tier, which leave
// each of them with their tier's workload or one more. So every judge is given a price, which
// starts far higher for each tier, and each panel has its cheapest judges. Those who were on it
// before cost one less. The judges who then have too much work have their prices raised, until
// others have taken it.
part of planner

// Takes a most even plan, and leaves it as even. Returns the prices that it ends with.
fn move_fewest(edit grid: Grid, given: Grid, tiers: [Int]) -> Prices {
  claim result.of_judges.size == tiers.size
  claim grid.size == (old grid).size
  claim every project, row in grid {
    respects(row, (old grid)[project]) and seated(row) == seated((old grid)[project])
  }

  // Each judge who has just their tier's workload gets a seat on an imaginary panel. Then everyone
  // needs exactly one more than their tier, and trading these seats chooses who works less.
  even_loads = workloads(grid, tiers.size)
  var resting = List.filled_by(tiers.size, judge => {
    if even_loads[judge] == tiers[judge] { Cell.movable } else { Cell.free }
  })

  for project in 0..grid.size { give_back(edit grid[project], given[project], tiers) }
  loads = workloads(grid, tiers.size)
  var surpluses = List.filled_by(tiers.size, judge => loads[judge] - even_loads[judge])

  // Work is passed on by way of each judge once at most, so no price rises as far as the next
  // tier's.
  tier_price = tiers.size + 2
  everyone = List.filled_by(tiers.size, judge => judge)
  var raises = List.filled(tiers.size, 0)
  while surpluses.any(surplus => surplus > 0) {
    prices = everyone.map(judge => tier_price * (tiers[judge] + 1) + raises[judge])
    var offers =
      List.filled_by(grid.size, project => ties(grid[project], costs(given[project], prices)))

    offers.push(ties(resting, raises))
    round = level(offers, surpluses, everyone, 0)
    for handover in round.handovers {
      if handover.project < grid.size {
        hand_over(edit grid[handover.project], handover.from, handover.to)
      } else {
        hand_over(edit resting, handover.from, handover.to)
      }

      surpluses[handover.from] -= 1
      surpluses[handover.to] += 1
    }

    for judge in round.heavier { raises[judge] += 1 }
  }

  // Only the differences between prices mattered so far. Now they're all lowered, until a judge is
  // only above their starting price if they have the extra seat.
  cut = dearest(resting, raises)
  Prices {
    of_judges: everyone.map(judge => tier_price * (tiers[judge] + 1) + raises[judge] - cut),
    per_seat: tier_price,
  }
}

// Returns each seat to the judge who had it, if a newcomer of their tier is on the panel.
fn give_back(edit row: List<Cell>, given: [Cell], tiers: [Int]) {
  claim respects(row, old row) and seated(row) == seated(old row)

  for holder, cell in given {
    if cell is not :movable or row[holder] is not :free { continue }
    for judge, tier in tiers {
      if tier == tiers[holder] and row[judge] is :movable and given[judge] is :free {
        hand_over(edit row, judge, holder)
        break
      }
    }
  }
}

// What each judge costs a panel.
fn costs(given: [Cell], prices: [Int]) -> List<Int> {
  List.filled_by(prices.size, judge => prices[judge] - Int(given[judge].is_seated()))
}

// The highest cost of a judge who could leave the panel, or the least Int if none could.
fn dearest(row: [Cell], costs: [Int]) -> Int {
  var highest = Int.min_value()
  for judge, cell in row {
    if cell is :movable { highest = max(highest, costs[judge]) }
  }

  highest
}

// Bars all but the judges who cost as much as the panel's dearest, so that any trade among the rest
// leaves it as cheap.
fn ties(row: [Cell], costs: [Int]) -> List<Cell> {
  cutoff = dearest(row, costs)
  List.filled_by(row.size, judge => if costs[judge] == cutoff { row[judge] } else { Cell.barred })
}
