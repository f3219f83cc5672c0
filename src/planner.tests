import random

// Reads a grid with a word for each project, and a letter for each judge.
fn grid_of(picture: Str) -> Grid {
  picture.words().map(word => word.bytes.map(letter => cell_of(letter)))
}

fn cell_of(letter: u8) -> Cell {
  match letter {
    'x' => :barred
    '.' => :free
    'm' => :movable
    'F' => :fixed
    else => panic("that isn't a cell")
  }
}

fn no_experts(grid: Grid) -> Experts { List.filled(grid.size, []) }

// Plans an event that has no categories.
fn plain_plan(given: Grid, judge_count: Size, panel_size: Size) -> Plan {
  plan(given, no_experts(given), judge_count, panel_size)
}

fn plan_of(picture: Str, panel_size: Size) -> Plan {
  grid = grid_of(picture)
  plain_plan(grid, grid[0].size, panel_size)
}

test "empty seats go to the judges with the least work" {
  expect plan_of("... ... ...", 2) == Plan { grid: grid_of("mm. m.m .mm"), short: [] }
  expect plan_of("... F.. .F.", 1).grid == grid_of("..m F.. .F.")
}

test "a project with too few judges gets them all, and is called short" {
  expect plan_of("xx. x.. xxx", 2) == Plan { grid: grid_of("xxm xmm xxx"), short: [0, 2] }
}

test "there may be no projects, or no judges" {
  expect plain_plan([], 3, 2) == Plan { grid: [], short: [] }
  expect plain_plan([[]], 0, 2).short == [0]
}

test "work is passed along a chain of judges when no direct move would help" {
  expect plan_of("m.x mxx xm.", 1).grid == grid_of(".mx mxx x.m")
}

test "a fixed seat stays, however uneven that is" {
  expect plan_of("F. F. F. m.", 1).grid == grid_of("F. F. F. .m")
}

test "of two judges who could pass on a seat, the one who needs no chain does" {
  expect plan_of("m.x m.x xm. xm.", 1).grid[..2] == grid_of("m.x m.x")
}

// Any cells will do, except that seats past the panel's size are left free.
fn random_grid(seed: u64, project_count: Size, judge_count: Size, panel_size: Size) -> Grid {
  var rng = random.new(seed), grid: Grid = []
  barred_percent = List.filled_by(judge_count, _ => rng.below(101))
  for _ in 0..project_count {
    var row = List<Cell>()
    for judge in 0..judge_count {
      has_room = row.count(cell => cell is :movable | :fixed) < panel_size
      row.push(match rng.below(8) {
        _ if rng.below(100) < barred_percent[judge] => :barred
        0 if has_room => :fixed
        1..=3 if has_room => :movable
        else => :free
      })
    }

    grid.push(row)
  }

  grid
}

fn loads_in(grid: Grid, judge_count: Size) -> List<Int> {
  List.filled_by(judge_count, judge => grid.count(row => row[judge] is :movable | :fixed))
}

// Of two of these, the lesser is the more even.
fn heaviest_first(loads: [Int]) -> List<Int> { loads.sorted().reversed() }

fn moves_in(grid: Grid, given: Grid) -> Int {
  var moves = 0
  for project, row in given {
    for judge, cell in row {
      if cell is :movable | :fixed and grid[project][judge] is :free | :barred { moves += 1 }
    }
  }

  moves
}

// How a plan does by each aim, in order. The lesser of two is the better.
type Faults = (List<Int>, Int, Int, Int)

fn faults_of(grid: Grid, given: Grid, experts: Experts, judge_count: Size) -> Faults {
  counts = List.filled_by(grid.size, project => {
    seats = List.filled_by(
      experts[project].size,
      judge => (grid[project][judge], experts[project][judge]),
    )
    seats.count(seat => seat is (:movable | :fixed, true))
  })

  loads = heaviest_first(loads_in(grid, judge_count))
  (loads, counts.count(count => count == 0), -counts.sum(), moves_in(grid, given))
}

// Tries every panel for each project that `chosen` has none for yet. Returns none if there's no way
// to give each project a whole panel.
fn best_of_all(edit chosen: Grid, given: Grid, experts: Experts, panel_size: Size) -> Faults? {
  row = given.get(chosen.size) else return faults_of(chosen, given, experts, given[0].size)
  var best: Faults? = none
  for bits in 0..(1 << row.size) {
    if u64(bits).count_ones() != panel_size { continue }
    panel = List.filled_by(row.size, judge => if ((bits >> judge) & 1) == 1 {
      Cell.movable
    } else {
      Cell.free
    })

    is_allowed = every judge in 0..row.size {
      row[judge] != if panel[judge] is :movable { :barred } else { :fixed }
    }

    if not is_allowed { continue }

    chosen.push(panel)
    found = best_of_all(edit chosen, given, experts, panel_size)
    _ = chosen.pop()
    if found is some(faults) and (best is not some(other) or faults < other) { best = faults }
  }

  best
}

fn expect_best_of_all(given: Grid, experts: Experts, judge_count: Size, panel_size: Size) {
  planned = plan(given, experts, judge_count, panel_size)
  var chosen: Grid = []
  best = best_of_all(edit chosen, given, experts, panel_size)
  expect planned.short.is_empty() == (best is not none)
  if best is some(faults) {
    expect faults_of(planned.grid, given, experts, judge_count) == faults
  }
}

// Some projects have no category, and the others have anything from no experts to all.
fn random_experts(seed: u64, project_count: Size, judge_count: Size) -> Experts {
  var rng = random.new(~seed)
  percents = List.filled_by(judge_count, _ => rng.below(101))
  most = rng.below(150)
  categories = List.filled_by(1 + rng.below(project_count), _ => {
    percents.map(percent => rng.below(10_000) < percent * most)
  })

  List.filled_by(project_count, _ => {
    if rng.below(8) == 0 { [] } else { copy categories[rng.below(categories.size)] }
  })
}

test "small plans are as good as the best of all assignments, and short only if there is none" {
  for seed in 0..3_000 {
    (project_count, judge_count, panel_size) = (1 + seed % 5, 2 + seed % 4, 1 + seed % 3)
    given = random_grid(u64(seed), project_count, judge_count, panel_size)
    for experts in [no_experts(given), random_experts(u64(seed), project_count, judge_count)] {
      expect_best_of_all(given, experts, judge_count, panel_size)
    }
  }
}

// Every panel is whole, and the first judges have most of the work.
fn lopsided_grid(seed: u64, project_count: Size, judge_count: Size, panel_size: Size) -> Grid {
  var rng = random.new(seed), grid: Grid = []
  barred_percent = rng.below(95)
  for _ in 0..project_count {
    var row = List.filled_by(judge_count, _ => {
      if rng.below(100) < barred_percent { Cell.barred } else { Cell.free }
    })

    while row.count(cell => cell is :movable | :fixed) < panel_size {
      row[rng.below(1 + rng.below(judge_count))] = if rng.below(8) == 0 { :fixed } else { :movable }
    }

    grid.push(row)
  }

  grid
}

test "small events that are assigned again are as good as the best of all assignments" {
  for seed in 0..1_000 {
    (project_count, judge_count, panel_size) = (3 + seed % 4, 3 + seed % 3, 1 + seed / 12 % 2)
    given = lopsided_grid(u64(seed), project_count, judge_count, panel_size)
    for experts in [no_experts(given), random_experts(u64(seed), project_count, judge_count)] {
      expect_best_of_all(given, experts, judge_count, panel_size)
    }
  }
}

// Whether some handovers, by way of any judges, would gain more by the later aims than they lose,
// and leave the workloads as even. They'd form a cycle of negative cost, which Floyd's algorithm
// finds.
fn could_do_better(grid: Grid, given: Grid, experts: Experts, judge_count: Size) -> Bool {
  no_way = 1_000_000_000
  var cost = List.filled(judge_count, List.filled(judge_count, no_way))
  for project, row in grid {
    expert = List.filled_by(judge_count, judge => Int(experts[project].get(judge) else false))
    had = List
      .filled_by(judge_count, judge => expert[judge] * Int(row[judge] is :movable | :fixed))
      .sum()
    for from in 0..judge_count {
      for to in 0..judge_count {
        if row[from] is not :movable or row[to] is not :free { continue }
        left = had - expert[from] + expert[to]
        moves = Int(given[project][from] is :movable) - Int(given[project][to] is :movable)
        loss = 1_000_000 * (Int(left == 0) - Int(had == 0)) + 1_000 * (had - left) + moves
        cost[from][to] = min(cost[from][to], loss)
      }
    }
  }

  // A chain of handovers may also end with a judge who has one seat fewer than its first.
  loads = loads_in(grid, judge_count)
  for first in 0..judge_count {
    for last in 0..judge_count {
      if loads[last] == loads[first] - 1 { cost[last][first] = min(cost[last][first], 0) }
    }
  }

  for via in 0..judge_count {
    for from in 0..judge_count {
      for to in 0..judge_count {
        if cost[from][via] == no_way or cost[via][to] == no_way { continue }
        cost[from][to] = min(cost[from][to], cost[from][via] + cost[via][to])
        if from == to and cost[from][to] < 0 { return true }
      }
    }
  }

  false
}

test "in a larger plan no chain of handovers would gain an expert or save a move" {
  expect could_do_better(grid_of(".m. ..m m.."), grid_of("m.. .m. m.."), [[], [], []], 3)
  expect could_do_better(grid_of("m."), grid_of("m."), [[false, true]], 2)
  for seed in 0..400 {
    (judge_count, panel_size) = (5 + seed % 21, 1 + seed % 4)
    given = lopsided_grid(u64(seed), 10 + seed % 50, judge_count, panel_size)
    for experts in [no_experts(given), random_experts(u64(seed), given.size, judge_count)] {
      planned = plan(given, experts, judge_count, panel_size)
      expect not could_do_better(planned.grid, given, experts, judge_count)
    }
  }
}

// This raises a price as far as any plan can.
test "a seat is passed along a chain of 300 judges" {
  var given = List.filled_by(299, project => List.filled_by(300, judge => match judge - project {
    0 => Cell.movable
    1 => Cell.free
    else => Cell.barred
  }))

  given.push(List.filled_by(300, judge => if judge == 0 { Cell.fixed } else { Cell.barred }))
  planned = plain_plan(given, 300, 1).grid
  expect loads_in(planned, 300).all(load => load == 1) and moves_in(planned, given) == 299
}

// Returns the judges to whom `giver` could pass work, directly or through others.
fn could_relieve(grid: Grid, giver: Int) -> List<Int> {
  var reached: List<Int> = [giver], done = 0
  while done < reached.size {
    for row in grid {
      if row[reached[done]] is not :movable { continue }
      for judge, cell in row {
        if cell is :free { reached.push_unique(judge) }
      }
    }

    done += 1
  }

  reached
}

test "in a larger plan no chain of moves would help, and planning again moves nothing" (seed: u64) {
  (judge_count, panel_size) = (Int(2 + seed % 19), Int(1 + seed % 4))
  planned = plain_plan(random_grid(seed, 60, judge_count, panel_size), judge_count, panel_size)
  loads = loads_in(planned.grid, judge_count)
  for giver in 0..judge_count {
    expect could_relieve(planned.grid, giver).all(judge => loads[judge] >= loads[giver] - 1)
  }

  expect plain_plan(planned.grid, judge_count, panel_size) == planned
}

// `plan` panics unless its check shows that no plan is better.
test "a larger plan with experts is as even as one without, and planning again moves nothing" {
  for seed in 0..600 {
    (project_count, judge_count, panel_size) = (1 + seed % 47, 5 + seed % 23, 1 + seed % 5)
    given = if seed % 2 == 0 {
      random_grid(u64(seed), project_count, judge_count, panel_size)
    } else {
      lopsided_grid(u64(seed), project_count, judge_count, panel_size)
    }

    experts = random_experts(u64(seed), project_count, judge_count)
    planned = plan(given, experts, judge_count, panel_size)
    plain = plain_plan(given, judge_count, panel_size)
    expect planned.short == plain.short
    expect loads_in(planned.grid, judge_count).sorted()
      == loads_in(plain.grid, judge_count).sorted()
    expect plan(planned.grid, experts, judge_count, panel_size) == planned
  }
}

test "the check of a plan refuses uneven workloads, whatever tiers it's given" {
  expect fits_tiers(grid_of("m. .m m."), [1, 1])
  expect fits_tiers(grid_of("mx mx Fx"), [3, 0])
  for tiers in [[2, 0, 0], [2, 1, 0], [1, 1, 0], [1, 0, 0], [1, 1, 1]] {
    expect not fits_tiers(grid_of("m.x mxx xm."), tiers)
  }
}

test "the check of a plan refuses a needless move, whatever prices it's given" {
  given = grid_of("m.. m.. .m. .m.")
  expect fits_prices(grid_of("m.. m.. .m. ..m"), given, no_experts(given), Prices {
    of_judges: [10, 10, 9],
    per_seat: 5,
    base: 5,
  })

  wasteful = grid_of("m.. .m. .m. ..m")
  for digits in 0..16 * 16 * 16 {
    of_judges: List<Int> = [digits % 16, digits / 16 % 16, digits / 256]
    for per_seat in 0..=5 {
      prices = Prices { of_judges, per_seat, base: 5 }
      expect not fits_prices(wasteful, given, no_experts(given), prices)
    }
  }
}

// The first judge is an expert on both projects, and the second on just the second.
test "the check of a plan refuses one that loses an expert, whatever prices it's given" {
  experts: Experts = [[true, false], [true, true]]
  given = grid_of(".m m.")
  expect fits_prices(grid_of("m. .m"), given, experts, Prices {
    of_judges: [29, 27],
    per_seat: 27,
    base: 3,
  })

  for digits in 0..60 * 60 {
    for base in 0..=4 {
      prices = Prices { of_judges: [digits % 60, digits / 60], per_seat: 27, base }
      expect not fits_prices(given, given, experts, prices)
    }
  }
}
