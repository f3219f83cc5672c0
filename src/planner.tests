// Reads a grid with a word for each project, and a letter for each judge.
fn grid_of(picture: Str) -> Grid {
  picture.words().map(word => word.bytes.map(letter => cell_of(letter)))
}

fn cell_of(letter: u8) -> Cell {
  match letter {
    'x' => :barred
    '.' => :free
    'm' => :movable
    'F' => :fixed
    else => panic("that isn't a cell")
  }
}

fn plan_of(picture: Str, panel_size: Size) -> Plan {
  grid = grid_of(picture)
  plan(grid, grid[0].size, panel_size)
}

test "empty seats go to the judges with the least work" {
  expect plan_of("... ... ...", 2) == Plan { grid: grid_of("mm. m.m .mm"), short: [] }
  expect plan_of("... F.. .F.", 1).grid == grid_of("..m F.. .F.")
}

test "a project with too few judges gets them all, and is called short" {
  expect plan_of("xx. x.. xxx", 2) == Plan { grid: grid_of("xxm xmm xxx"), short: [0, 2] }
}

test "there may be no projects, or no judges" {
  expect plan([], 3, 2) == Plan { grid: [], short: [] }
  expect plan([[]], 0, 2).short == [0]
}
