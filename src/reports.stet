// The routes with which an organizer follows an event.
import json { Json }
import server/http { Request, Staff }
import server/verbs { Verbs }
import ./access
import ./ranking { Average, Tally }
import ./state { database, Judge, JudgeStatus, Name, Score, State }

pub fn add_routes(edit router: http.Router<Text>) {
  router.read("GET /events/:event_id/standings", show_standings)
  router.read("GET /events/:event_id/progress", show_progress)
}

// How many scores are stored for a project, and their total. Those that were set aside don't count.
spec fn received(state: State, event_id: Str, project_id: Str) -> Int {
  state.panel(event_id, project_id).count(((_, pairing)) => pairing is :scored(_))
}

spec fn points(state: State, event_id: Str, project_id: Str) -> Int {
  state.panel(event_id, project_id).sum(((_, pairing)) => if pairing is :scored(n) { n } else { 0 })
}

// Returns the score of each judge on a project's panel, or none if it's still missing.
fn panel_scores(state: State, event_id: Str, project_id: Str) -> List<Score?> {
  claim result.size == state.panel(event_id, project_id).size
  claim result.count(seat => seat is not none) == received(state, event_id, project_id)
  claim result.sum(seat => seat else 0) == points(state, event_id, project_id)

  state.panel_of(event_id, project_id).map(((_, pairing)) => pairing.submitted_score())
}

data Standing {
  rank: Int?,
  category_rank: Int?,
  project_id: Text,
  title: Text,
  category: Name?,
  average: Average?,
  scores_received: Int,
  is_complete: Bool,
}

Standing is Json { writes_null = true }

data Standings is Json { is_complete: Bool, standings: List<Standing> }

fn show_standings(caller: Staff<Text>, request: Request, event_id: Str) -> Standings {
  claim if succeeds {
    any standings_for(_, organizer, id) returned standings {
      organizer == caller.id and id == event_id and result == standings
    }
  }

  database.read(request, state => standings_for(state, caller.id, event_id))
}

// Whether a project's tally has the mean of just the scores that are stored, to the nearest
// hundredth, and is complete just if there's a whole panel's.
spec fn is_true_tally(state: State, event_id: Str, project_id: Str, tally: Tally) -> Bool {
  count = received(state, event_id, project_id)
  total = points(state, event_id, project_id)
  tally.received == count
    and tally.is_complete
      == (state.events.row(event_id)?.panel_size is some(size) and count == size)
    and match tally.average {
      some(average) => count > 0 and 2 * (average.units * count - 100 * total).abs() <= count
      none => count == 0
    }
}

spec fn matches_scores(state: State, event_id: Str, row: Standing) -> Bool {
  tally = Tally {
    received: row.scores_received,
    average: row.average,
    is_complete: row.is_complete,
  }

  is_true_tally(state, event_id, row.project_id, tally)
}

// A row's rank is one more than the number of higher averages.
spec fn is_ranked(row: Standing, rows: [Standing]) -> Bool {
  own = row.average else return row.rank is none
  row.rank is some(rank)
    and rank == 1 + rows.count(other => other.average is some(average) and average > own)
}

// The same, counting only the rows of its own category.
spec fn is_ranked_in_category(row: Standing, rows: [Standing]) -> Bool {
  if row.category is none { return row.category_rank is none }
  own = row.average else return row.category_rank is none
  row.category_rank is some(rank)
    and rank
      == 1 + rows.count(other => {
        other.category == row.category and other.average is some(average) and average > own
      })
}

// Whether the rows have each of the event's competing projects once, under its own title and
// category, and no others.
spec fn lists_projects(state: State, event_id: Str, rows: [Standing]) -> Bool {
  rows.all_distinct(row => row.project_id)
    and rows.all(row => {
      state.projects.row((event_id, row.project_id)) is some(project)
        and not project.is_withdrawn
        and row.title == project.title
        and row.category == project.category
    })
    and every id: Text {
      not state.is_competing(event_id, id) or rows.any(row => row.project_id == id)
    }
}

fn standings_for(state: State, organizer: Str, event_id: Str) -> Standings {
  claim succeeds == (state.events.row(event_id)?.organizer == organizer)
  claim if succeeds { lists_projects(state, event_id, result.standings) }
  claim if succeeds {
    result.standings.all(row => matches_scores(state, event_id, row))
  }

  claim if succeeds {
    result.standings.all(row => is_ranked(row, result.standings))
  }

  claim if succeeds {
    result.standings.all(row => is_ranked_in_category(row, result.standings))
  }

  // The best rank comes first, and those with none come last.
  claim if succeeds {
    every at, row in result.standings {
      every earlier in result.standings[..at] {
        if row.rank is some(rank) { earlier.rank is some(better) and better <= rank }
      }
    }
  }

  // The event is never called complete while a project is waiting.
  claim if succeeds {
    result.is_complete
      == (state.events.row(event_id)?.panel_size is not none
        and result.standings.all(row => row.is_complete))
  }

  event = access.own_event(state, organizer, event_id)
  var standings = standings_as_entered(state, event_id)

  // The sort is stable, so ties stay in the order they were entered.
  standings.sort_by(standing => standing.rank else Int.max_value())
  is_complete = event.panel_size is not none and standings.all(row => row.is_complete)
  Standings { is_complete, standings }
}

fn standings_as_entered(state: State, event_id: Str) -> List<Standing> {
  claim lists_projects(state, event_id, result)
  claim result.all(row => matches_scores(state, event_id, row))
  claim result.all(row => is_ranked(row, result))
  claim result.all(row => is_ranked_in_category(row, result))

  projects = state.competing_projects(event_id)
  tallies = projects.map(((id, _)) => tally_of(state, event_id, id))
  categories = projects.map(((_, project)) => project.category)

  var standings = List<Standing>()
  for at, (project_id, project) in projects {
    invariant standings.size == at
    invariant every i in 0..at {
      standings[i].project_id == projects[i].0
        and standings[i].title == projects[i].1.title
        and standings[i].category == categories[i]
        and standings[i].average == tallies[i].average
        and standings[i].rank == ranking.rank(tallies[i], tallies)
        and standings[i].category_rank == ranking.category_rank(i, tallies, categories)
        and matches_scores(state, event_id, standings[i])
    }

    tally = tallies[at]
    standings.push(Standing {
      rank: ranking.rank(tally, tallies),
      category_rank: ranking.category_rank(at, tallies, categories),
      project_id,
      title: project.title,
      category: project.category,
      average: tally.average,
      scores_received: tally.received,
      is_complete: tally.is_complete,
    })
  }

  standings
}

fn tally_of(state: State, event_id: Str, project_id: Str) -> Tally {
  claim is_true_tally(state, event_id, project_id, result)

  ranking.tally(panel_scores(state, event_id, project_id), state.event(event_id).panel_size)
}

// Of a project's seats, those that are `waiting` have a judge but no score, and those that are
// `empty` have no judge.
data ProjectProgress {
  id: Text,
  title: Text,
  category: Name?,
  scored: Int,
  waiting: Int,
  empty: Int,
  experts: Int,
}

ProjectProgress is Json { writes_null = true }

data JudgeProgress {
  id: Text,
  name: Text,
  status: JudgeStatus,
  categories: List<Name>,
  scored: Int,
  waiting: Int,
}

data Progress is Json {
  scored: Int,
  waiting: Int,
  empty: Int,
  without_expert: Int,
  projects: List<ProjectProgress>,
  judges: List<JudgeProgress>,
}

// Returns how many of the judges on a project's panel know its category.
fn count_experts(state: State, event_id: Str, project_id: Str, category: Name?) -> Int {
  name = category else return 0
  state.panel_of(event_id, project_id).count(((key, _)) => state.judge(key.2).categories.has(name))
}

fn show_progress(caller: Staff<Text>, request: Request, event_id: Str) -> Progress {
  database.read(request, state => {
    event = access.own_event(state, caller.id, event_id)
    projects = state.competing_projects(event_id).map(((id, project)) => {
      scores = panel_scores(state, event_id, id)
      waiting = scores.count(score => score is none)
      empty = if event.panel_size is some(size) { size - scores.size } else { 0 }
      ProjectProgress {
        id,
        title: project.title,
        category: project.category,
        scored: scores.size - waiting,
        waiting,
        empty,
        experts: count_experts(state, event_id, id, project.category),
      }
    })

    judges = state.judges_of(event_id).map(((id, judge)) => {
      scored = state.scored_count(id)
      waiting = state.seat_count(id) - scored
      Judge { name, status, categories, .. } = judge
      JudgeProgress { id, name, status, categories, scored, waiting }
    })

    Progress {
      scored: projects.sum(project => project.scored),
      waiting: projects.sum(project => project.waiting),
      empty: projects.sum(project => project.empty),
      without_expert: projects.count(each => each.category is not none and each.experts == 0),
      projects,
      judges,
    }
  })
}
