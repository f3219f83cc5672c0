// Finds, among the plans whose workloads are most even, one that moves the fewest seats.
//
// Such a plan may differ from a most even one only by trades among judges of one tier, which leave
// each of them with their tier's workload or one more. So the seats that could be traded are made
// into a network, in which a unit flows from a project to each judge on its panel.
part of planner

// Takes a most even plan, and leaves it as even. Returns the prices that it ends with.
fn move_fewest(edit grid: Grid, given: Grid, tiers: [Int]) -> Prices {
  claim result.of_judges.size == tiers.size
  claim grid.size == (old grid).size
  claim every project, row in grid {
    respects(row, (old grid)[project]) and seated(row) == seated((old grid)[project])
  }

  // The nodes are the judges, then one that takes each seat that's beyond its judge's tier, and
  // then the projects.
  var links = List<Link>(), held_seats = List<Int>()
  extra_seats = tiers.size
  for judge, load in workloads(grid, tiers.size) {
    links.push(Link { from: judge, to: extra_seats, is_used: load > tiers[judge] })
  }

  var spans = List<(Int, Int)>()  // each project's links to judges
  for project, row in grid {
    first = links.size
    for judge in traders(row, tiers) {
      if given[project][judge].is_seated() { held_seats.push(links.size) }
      links.push(Link {
        from: extra_seats + 1 + project,
        to: judge,
        is_used: row[judge].is_seated(),
      })
    }

    spans.push((first, links.size))
  }

  raises = routing.use_most(edit links, held_seats, extra_seats + 1 + grid.size)
  for project in 0..grid.size {
    reseat(edit grid[project], links[spans[project].0..spans[project].1])
  }

  // A path through the network passes each judge once at most, so no price rises as far as the next
  // tier's.
  per_seat = tiers.size + 3
  of_judges = List.filled_by(tiers.size, judge => {
    per_seat * (tiers[judge] + 1) + raises[judge] - raises[extra_seats]
  })

  Prices { of_judges, per_seat }
}

// Returns the judges who could join or leave a panel without making the work less even.
fn traders(row: [Cell], tiers: [Int]) -> List<Int> {
  top = dearest(row, tiers)
  var judges = List<Int>()
  for judge, cell in row {
    if cell is :free | :movable and tiers[judge] == top { judges.push(judge) }
  }

  judges
}

// Seats the judges whose links are used, in place of those whose links aren't.
fn reseat(edit row: List<Cell>, links: [Link]) {
  claim respects(row, old row) and seated(row) == seated(old row)

  leavers = links.filter(link => not link.is_used and row[link.to] is :movable)
  joiners = links.filter(link => link.is_used and row[link.to] is :free)
  for at, joiner in joiners { hand_over(edit row, leavers[at].to, joiner.to) }
}
