// Refuses a project that has already been entered.
import json { Json }
import server/http { Response }
import ./state { is_same_entry, Project, State }

data AlreadyEntered is Json { error: Text, message: Text, project_id: Text }

pub fn already_entered(project_id: Str, message: Str) -> Response {
  claim result.status == 409
  claim any http.json(_, body) returned sent {
    identical(sent, result)
      and any value: AlreadyEntered { json.spells(body, value) and value.project_id == project_id }
  }

  http.json(409, json.encode(AlreadyEntered { error: "already_entered", message, project_id }))
}

// Whether the project with this id is a reason to refuse a new `entry`.
pub spec fn bars_entry(state: State, event_id: Str, id: Str, entry: Project) -> Bool {
  state.projects.row((event_id, id)) is some(earlier)
    and is_same_entry(earlier, entry)
    and (not earlier.is_withdrawn or any judge_id: Text {
      state.pairings.row((event_id, id, judge_id)) is some(:conflict(_))
    })
}

// Returns the refusal of an entry that's a repeat, which names the project that it repeats.
pub fn refusal(state: State, event_id: Str, entry: Project) -> Response? {
  claim (result is not none) == any id: Text { bars_entry(state, event_id, id, entry) }
  claim if result is some(response) {
    any already_entered(earlier_id, _) returned sent {
      identical(sent, response) and bars_entry(state, event_id, earlier_id, entry)
    }
  }

  // A saved event may hold both kinds, and then the one that's competing is named.
  earlier = state.projects_like(event_id, entry)
  if earlier.first_where(((_, each)) => not each.is_withdrawn) is some((earlier_id, _)) {
    return already_entered(earlier_id, "This project has already been entered.")
  }

  (withdrawn_id, _) = try earlier.first_where(((id, _)) => state.has_conflict(event_id, id))
  message = "This project was withdrawn, and entering it again would lose a declared conflict."
  already_entered(withdrawn_id, message)
}
