// The routes with which an organizer enters projects and looks at them.
import error
import json { Json }
import server/http { Created, Reply, Request, Response, Staff }
import server/verbs { Verbs }
import ./access
import ./state { database, Name, Project }

const max_projects = 1_000  // in each event

pub fn add_routes(edit router: http.Router<Text>) {
  router.write("POST /events/:event_id/projects", add)
  router.read("GET /events/:event_id/projects/:project_id", show)
}

data NewProject is Json { title: Name, entrants: Name }
data ProjectView is Json { id: Text, title: Text, entrants: Text }

fn view(id: Str, project: Project) -> ProjectView {
  ProjectView { id, title: project.title, entrants: project.entrants }
}

fn add(caller: Staff<Text>, request: Request, event_id: Str, new: NewProject) -> Response {
  database.write(request, caller, (state, tx) => {
    _ = access.own_event(state, caller, event_id)
    if state.projects.count_under(event_id) >= max_projects {
      fail error.conflict("An event can have {max_projects} projects.", code: "too_many_projects")
    }

    id = tx.new_id()
    project = Project { title: new.title, entrants: new.entrants }
    state.projects.insert((event_id, id), project)
    Created(view(id, project)).respond()
  })
}

fn show(caller: Staff<Text>, request: Request, event_id: Str, project_id: Str) -> ProjectView {
  database.read(request, state => {
    _ = access.own_event(state, caller, event_id)
    view(project_id, error.found(state.projects.get((event_id, project_id))))
  })
}
