// Finds, among the plans whose workloads are most even, one that moves the fewest seats.
//
// Such a plan may differ from a most even one only by trades among judges of one tier, which leave
// each of them with their tier's workload or one more. So every judge is given a price, which
// starts far higher for each tier, and each panel has its cheapest judges. Those who were on it
// before cost one less. The judges who then have too much work have their prices raised, until
// others have taken it.
part of planner

// Whether anyone has been taken off a panel.
fn has_moves(grid: Grid, given: Grid) -> Bool {
  for project, row in given {
    for judge, cell in row {
      if cell is :movable and grid[project][judge] is not :movable { return true }
    }
  }

  false
}

// Takes a most even plan, and leaves it as even.
fn move_fewest(edit grid: Grid, given: Grid, tiers: [Int]) {
  claim grid.size == (old grid).size
  claim every project, row in grid {
    respects(row, (old grid)[project]) and seated(row) == seated((old grid)[project])
  }

  // Each judge who has just their tier's workload gets a seat on an imaginary panel. Then everyone
  // needs exactly one more than their tier, and trading these seats chooses who works less.
  even_loads = workloads(grid, tiers.size)
  var resting = List.filled_by(tiers.size, judge => {
    if even_loads[judge] == tiers[judge] { Cell.movable } else { Cell.free }
  })

  for project in 0..grid.size { give_back(edit grid[project], given[project], tiers) }
  loads = workloads(grid, tiers.size)
  var surpluses = List.filled_by(tiers.size, judge => loads[judge] - even_loads[judge])

  // Work is passed on by way of each judge once at most, so no price rises as far as the next
  // tier's.
  tier_price = tiers.size + 2
  everyone = List.filled_by(tiers.size, judge => judge)
  var raises = List.filled(tiers.size, 0)
  while surpluses.any(surplus => surplus > 0) {
    prices = everyone.map(judge => tier_price * (tiers[judge] + 1) + raises[judge])
    var offers =
      List.filled_by(grid.size, project => { ties(grid[project], costs(given[project], prices)) })

    offers.push(ties(resting, raises))
    round = level(offers, surpluses, everyone, 0)
    for handover in round.handovers {
      if handover.project < grid.size {
        hand_over(edit grid[handover.project], handover.from, handover.to)
      } else {
        hand_over(edit resting, handover.from, handover.to)
      }

      surpluses[handover.from] -= 1
      surpluses[handover.to] += 1
    }

    for judge in round.heavier { raises[judge] += 1 }
  }
}

// Returns each seat to the judge who had it, if a newcomer of their tier is on the panel.
fn give_back(edit row: List<Cell>, given: [Cell], tiers: [Int]) {
  claim respects(row, old row) and seated(row) == seated(old row)

  for holder, cell in given {
    if cell is not :movable or row[holder] is not :free { continue }
    for judge, tier in tiers {
      if tier == tiers[holder] and row[judge] is :movable and given[judge] is :free {
        hand_over(edit row, judge, holder)
        break
      }
    }
  }
}

// What each judge costs a panel.
fn costs(given: [Cell], prices: [Int]) -> List<Int> {
  List.filled_by(prices.size, judge => prices[judge] - Int(given[judge] is :movable))
}

// Bars all but the judges who cost as much as the panel's dearest, so that any trade among the rest
// leaves it as cheap.
fn ties(row: [Cell], costs: [Int]) -> List<Cell> {
  var dearest = Int.min_value()
  for judge, cell in row {
    if cell is :movable { dearest = max(dearest, costs[judge]) }
  }

  List.filled_by(row.size, judge => if costs[judge] == dearest { row[judge] } else { Cell.barred })
}
