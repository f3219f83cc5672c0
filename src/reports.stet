// The routes with which an organizer follows an event.
import json { Json }
import server/http { Request, Staff }
import server/verbs { Verbs }
import ./access
import ./ranking { Average }
import ./state { database, JudgeStatus, Score, State }

pub fn add_routes(edit router: http.Router<Text>) {
  router.read("GET /events/:event_id/standings", show_standings)
  router.read("GET /events/:event_id/progress", show_progress)
}

// Returns the score of each judge on a project's panel, or none if it's still missing.
fn panel_scores(state: State, event_id: Str, project_id: Str) -> List<Score?> {
  var scores = List<Score?>()
  for row in state.pairings.all().under((event_id, project_id)) {
    match row.value() {
      :assigned => scores.push(none)
      :scored(score) => scores.push(score)
      :conflict(_) => {}
    }
  }

  scores
}

data Standing {
  rank: Int?,
  project_id: Text,
  title: Text,
  average: Average?,
  scores_received: Int,
  is_complete: Bool,
}

Standing is Json { writes_null = true }

data Standings is Json { is_complete: Bool, standings: List<Standing> }

fn show_standings(caller: Staff<Text>, request: Request, event_id: Str) -> Standings {
  database.read(request, state => {
    event = access.own_event(state, caller.id, event_id)
    projects = state.projects_of(event_id)
    tallies =
      projects.map(((id, _)) => ranking.tally(panel_scores(state, event_id, id), event.panel_size))

    var standings = List<Standing>()
    for at, (project_id, project) in projects {
      tally = tallies[at]
      standings.push(Standing {
        rank: ranking.rank(tally, tallies),
        project_id,
        title: project.title,
        average: tally.average,
        scores_received: tally.received,
        is_complete: tally.is_complete,
      })
    }

    // Those with no rank come last. The sort is stable, so ties stay in the order they were
    // entered.
    standings.sort_by(standing => standing.rank else Int.max_value())
    is_complete = event.panel_size is not none and tallies.all(tally => tally.is_complete)
    Standings { is_complete, standings }
  })
}

// Of a project's seats, those that are `waiting` have a judge but no score, and those that are
// `empty` have no judge.
data ProjectProgress { id: Text, title: Text, scored: Int, waiting: Int, empty: Int }
data JudgeProgress { id: Text, name: Text, status: JudgeStatus, scored: Int, waiting: Int }

data Progress is Json {
  scored: Int,
  waiting: Int,
  empty: Int,
  projects: List<ProjectProgress>,
  judges: List<JudgeProgress>,
}

fn show_progress(caller: Staff<Text>, request: Request, event_id: Str) -> Progress {
  database.read(request, state => {
    event = access.own_event(state, caller.id, event_id)
    projects = state.projects_of(event_id).map(((id, project)) => {
      scores = panel_scores(state, event_id, id)
      waiting = scores.count(score => score is none)
      empty = if event.panel_size is some(size) { size - scores.size } else { 0 }
      ProjectProgress { id, title: project.title, scored: scores.size - waiting, waiting, empty }
    })

    judges = state.judges_of(event_id).map(((id, judge)) => {
      scored = state.scored_count(id)
      waiting = state.seat_count(id) - scored
      JudgeProgress { id, name: judge.name, status: judge.status, scored, waiting }
    })

    Progress {
      scored: projects.sum(project => project.scored),
      waiting: projects.sum(project => project.waiting),
      empty: projects.sum(project => project.empty),
      projects,
      judges,
    }
  })
}
