// Finds, among the plans whose workloads are most even, the one that's best by the later aims: an
// expert on as many panels as can have one, then the most seats for experts, then the fewest moves.
//
// Such a plan may differ from a most even one only by trades among judges of one tier, which leave
// each of them with their tier's workload or one more. So the seats that could be traded are made
// into a network, in which a unit flows from a project to each judge on its panel. Each aim is then
// to use as many as possible of some of its links.
part of planner

// The nodes are the judges, then one that takes each seat that's beyond its judge's tier, and then
// two for each project. The three lists have the links that each aim wants.
type Trades {
  node_count: Size,
  links: List<Link> = [],
  first_experts: List<Int> = [],
  expert_seats: List<Int> = [],
  held_seats: List<Int> = [],
}

// Takes a most even plan, and leaves it as even. Returns the prices that it ends with.
fn trade_seats(edit grid: Grid, given: Grid, experts: Experts, tiers: [Int], base: Size) -> Prices {
  claim result.of_judges.size == tiers.size
  claim grid.size == (old grid).size
  claim every project, row in grid {
    respects(row, (old grid)[project]) and seated(row) == seated((old grid)[project])
  }

  extra_seats = tiers.size
  var trades = Trades { node_count: extra_seats + 1 }
  for judge, load in workloads(grid, tiers.size) {
    trades.links.push(Link { from: judge, to: extra_seats, is_used: load > tiers[judge] })
  }

  spans = List.filled_by(grid.size, project => {
    trades.add_panel(grid[project], given[project], experts[project], traders(grid[project], tiers))
  })

  // Each aim's prices are one digit of the judge's, after their tier.
  Trades { node_count, first_experts, expert_seats, held_seats, .. } = trades
  var of_judges = tiers.map(tier => tier + 1)
  for wanted in [first_experts, expert_seats, held_seats] {
    digits = flows.use_most(edit trades.links, wanted, node_count)
    for judge, edit price in of_judges {
      price = base * price + digits[judge] - digits[extra_seats]
    }
  }

  for project, (from, to) in spans { reseat(edit grid[project], trades.links[from..to]) }
  Prices { of_judges, per_seat: base * base * base, base }
}

// Adds a project that may trade seats among these judges. Returns where its links to them begin and
// end.
fn Trades.add_panel(
  edit self,
  row: [Cell],
  given: [Cell],
  experts: [Bool],
  judges: [Int],
) -> (Int, Int) {
  (project, for_experts) = (@node_count, @node_count + 1)
  @node_count += 2

  // Experts are reached by way of the project's second node, over a link for each seat that they
  // could have. The first of those gives the panel an expert, unless it has one who's staying.
  if judges.any(judge => knows(experts, judge)) {
    movable_experts = judges.count(judge => row[judge] is :movable and knows(experts, judge))
    if movable_experts == count_experts(row, experts) { @first_experts.push(@links.size) }
    for seat in 0..judges.count(judge => row[judge] is :movable) {
      @expert_seats.push(@links.size)
      @links.push(Link { from: project, to: for_experts, is_used: seat < movable_experts })
    }
  }

  first = @links.size
  for judge in judges {
    if given[judge] is :movable { @held_seats.push(@links.size) }
    from = if knows(experts, judge) { for_experts } else { project }
    @links.push(Link { from, to: judge, is_used: row[judge] is :movable })
  }

  (first, @links.size)
}

// Returns the judges who could join or leave a panel without making the work less even.
fn traders(row: [Cell], tiers: [Int]) -> List<Int> {
  top = dearest(row, tiers)
  var judges = List<Int>()
  for judge, cell in row {
    if cell is :free | :movable and tiers[judge] == top { judges.push(judge) }
  }

  judges
}

// Seats the judges whose links are used, in place of those whose links aren't.
fn reseat(edit row: List<Cell>, links: [Link]) {
  claim respects(row, old row) and seated(row) == seated(old row)

  leavers = links.filter(link => not link.is_used and row[link.to] is :movable)
  joiners = links.filter(link => link.is_used and row[link.to] is :free)
  for at, joiner in joiners { hand_over(edit row, leavers[at].to, joiner.to) }
}
