// What a judge does once they've joined. These routes take the judge and the event from the token,
// and never from the request.
import json { Json }
import server/http { Request, SignedIn }
import server/verbs { Verbs }
import ./access
import ./state { database }

pub fn add_routes(edit router: http.Router<Text>) { router.read("GET /me/projects", list_projects) }

data ListedProject is Json { id: Text, title: Text, entrants: Text }
data ProjectList is Json { projects: List<ListedProject> }

// Shows just enough of every project for a judge to recognize a conflict.
fn list_projects(caller: SignedIn<Text>, request: Request) -> ProjectList {
  database.read(request, state => {
    event_id = access.joined_judge(state, caller.id, caller.role).event_id
    projects = state.projects_of(event_id).map(((id, project)) => {
      ListedProject { id, title: project.title, entrants: project.entrants }
    })

    ProjectList { projects }
  })
}
