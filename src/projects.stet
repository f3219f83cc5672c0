// The routes with which an organizer enters projects, looks at them and changes their categories.
import error
import json { Json }
import server/http { Created, Reply, Request, Response, Staff }
import server/verbs { Verbs }
import ./access
import ./categories
import ./new_names { VisibleName }
import ./panels
import ./repeats
import ./shortfalls
import ./state { database, Name, needs_only_filling, panels_stay_full, Project, State }

const max_projects = 1_000  // in each event

pub fn add_routes(edit router: http.Router<Text>) {
  router.write("POST /events/:event_id/projects", add)
  router.read("GET /events/:event_id/projects/:project_id", show)
  router.write("POST /events/:event_id/projects/:project_id/category", set_category)
}

data NewProject is Json { title: VisibleName, entrants: VisibleName, category: Text? = none }

pub data SeatView { judge_id: Text, judge: Text, score: Int? }
SeatView is Json { writes_null = true }

pub data ConflictView { judge_id: Text, judge: Text, reason: Text, set_aside_score: Int? }
ConflictView is Json { writes_null = true }

pub data ProjectView {
  id: Text,
  title: Text,
  entrants: Text,
  category: Name?,
  is_withdrawn: Bool,
  panel: List<SeatView>,
  conflicts: List<ConflictView>,
}

pub ProjectView is Json { writes_null = true }

pub fn view(state: State, event_id: Str, id: Str) -> ProjectView {
  var panel = List<SeatView>(), conflicts = List<ConflictView>()
  for (judge_id, pairing) in state.pairings_of(event_id, id) {
    judge = state.judge(judge_id).name
    score = pairing.submitted_score()
    match pairing {
      :assigned | :scored(_) => panel.push(SeatView { judge_id, judge, score })
      :conflict(conflict) => conflicts.push(ConflictView {
        judge_id,
        judge,
        reason: conflict.reason,
        set_aside_score: score,
      })
    }
  }

  Project { title, entrants, category, is_withdrawn } = state.project(event_id, id)
  ProjectView { id, title, entrants, category, is_withdrawn, panel, conflicts }
}

fn add(caller: Staff<Text>, request: Request, event_id: Str, new: NewProject) -> Response {
  database.write(request, caller, (state, tx) => {
    category = categories.one_named(access.own_event(state, tx.user_id, event_id), new.category)
    if state.projects.count_under(event_id) >= max_projects {
      fail error.conflict("An event can have {max_projects} projects.", code: "too_many_projects")
    }

    project = Project { title: new.title, entrants: new.entrants, category }
    enter(edit state, event_id, tx.new_id(), project)
  })
}

fn enter(edit state: State, event_id: Str, id: Str, project: Project) -> Response {
  proved require not project.is_withdrawn
  spec is_repeat = any other: Text { repeats.bars_entry(old state, event_id, other, project) }

  // A repeat changes nothing, and its refusal names the project that it repeats.
  claim if is_repeat {
    identical(state, old state) and any repeats.already_entered(earlier_id, _) returned refusal {
      identical(refusal, result) and repeats.bars_entry(state, event_id, earlier_id, project)
    }
  }

  // Any other is refused just if it's short, and otherwise it gets a whole panel.
  claim if (old state).is_valid() and not is_repeat {
    size = state.panel_size(event_id)
    if shortfalls.is_short(state, event_id, id, size) {
      any shortfalls.refusal(short) returned refusal {
        identical(refusal, result)
          and shortfalls.names_short(short, state, event_id, size, each => each == id)
      }
    } else {
      result.status == 201 and state.panel(event_id, id).size == size
    }
  }

  if repeats.refusal(state, event_id, project) is some(refusal) { return refusal }

  state.projects.insert((event_id, id), project)
  prove if (old state).is_valid() { state.is_valid_but_for(event_id) } by {
    needs_only_filling(old state, state, event_id)  // The new project has no seats yet.
  }

  short = panels.fill_empty_seats(edit state, event_id).filter(each => each.project_id == id)

  prove if (old state).is_valid() {
    short.is_empty() == not shortfalls.is_short(state, event_id, id, state.panel_size(event_id))
  }

  if not short.is_empty() { return shortfalls.refusal(short) }
  Created(view(state, event_id, id)).respond()
}

fn show(caller: Staff<Text>, request: Request, event_id: Str, project_id: Str) -> ProjectView {
  database.read(request, state => {
    _ = access.own_project(state, caller.id, event_id, project_id)
    view(state, event_id, project_id)
  })
}

// The field has to be sent, but may be null.
data NewCategory is Json { category: Text?? }

fn set_category(
  caller: Staff<Text>,
  request: Request,
  event_id: Str,
  project_id: Str,
  new: NewCategory,
) -> Response {
  database.write(request, caller, (state, tx) => {
    _ = access.own_project(state, tx.user_id, event_id, project_id)
    typed = error.check_field("category", new.category, "is needed")
    category = categories.one_named(state.event(event_id), typed)
    store_category(edit state, event_id, project_id, category)
    http.json_of(200, view(state, event_id, project_id))
  })
}

fn store_category(edit state: State, event_id: Str, id: Str, category: Name?) {
  proved require state.has_project(event_id, id)
  claim if (old state).is_valid() { state.is_valid() }

  // It's refused just if the project is withdrawn, or if it's a change and the project has had a
  // score. No seat moves.
  claim succeeds
    == ((old state).is_competing(event_id, id)
      and ((old state).projects.row((event_id, id))?.category == category
        or not (old state).has_had_score(event_id, id)))
  claim if succeeds { state.projects.row((event_id, id))?.category == category }
  claim identical(state.pairings, (old state).pairings)

  if state.is_withdrawn(event_id, id) {
    fail error.conflict("This project has been withdrawn.", code: "withdrawn")
  }

  if state.projects.get((event_id, id))?.category == category { return }
  if state.has_had_score(event_id, id) {
    fail error.conflict("This project has had a score.", code: "category_locked")
  }

  _ = state.projects.update((event_id, id), project => project.category = category)

  prove if (old state).is_valid() { state.is_valid() } by {
    // A category has no bearing on how full a panel has to be.
    panels_stay_full(old state, state)
  }
}
