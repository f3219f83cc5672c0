// The projects that too few judges may judge, and the refusal that names them.
import json { Json }
import server/http { Response }
import ./state { State }

pub data Shortfall { project_id: Text, title: Text, eligible_judges: Int, missing_judges: Int }

data Refusal is Json { error: Text, message: Text, short_projects: List<Shortfall> }

// A change that returns this saves nothing.
pub fn refusal(short_projects: [Shortfall]) -> Response {
  claim result.status == 409
  claim any http.json(_, body) returned sent {
    identical(sent, result) and any value: Refusal {
      json.spells(body, value) and value.short_projects == short_projects
    }
  }

  message = "Too few judges are free of conflicts with these projects."
  http.json(409, json.encode(Refusal { error: "not_enough_judges", message, short_projects }))
}

// Whether too few judges may sit on a project's panel for it to have `size` of them.
pub spec fn is_short(state: State, event_id: Str, project_id: Str, size: Int) -> Bool {
  state.is_competing(event_id, project_id) and state.eligible(event_id, project_id) < size
}

// Whether the list names just the short projects that it `is_about`, and says how short each is.
pub spec fn names_short(
  short: [Shortfall],
  state: State,
  event_id: Str,
  size: Int,
  is_about: fn(Text) -> Bool,
) -> Bool {
  short.all(each => {
    is_about(each.project_id)
      and is_short(state, event_id, each.project_id, size)
      and each.eligible_judges == state.eligible(event_id, each.project_id)
      and each.missing_judges == size - each.eligible_judges
  })
    and every id: Text {
      if is_about(id) and is_short(state, event_id, id, size) {
        short.any(each => each.project_id == id)
      }
    }
}
