// Says what a best assignment is, in terms of the stored rows. It has four aims, and gives up
// nothing of an earlier one for a later one:
// 1. the most even workloads
// 2. the fewest projects that have a category but no expert
// 3. the most seats for experts
// 4. the fewest seats moved
//
// All of this is for claims. The planner meets the aims, and lemmas/panels.stet carries that over.
import ./planner { Merits }
import ./state { PairingKey, State }

// The first aim. Whatever limit you pick, no other choice of panels gives the judges fewer seats
// beyond it.
pub spec fn has_most_even_work(state: State, event_id: Str) -> Bool {
  every other: State {
    every limit: Int {
      if is_alternative(other, state, event_id) {
        excess(state, event_id, limit) <= excess(other, event_id, limit)
      }
    }
  }
}

// The other three. No other choice of panels that's as even would have left fewer projects without
// an expert, or else given experts more seats, or else moved fewer seats.
pub spec fn has_best_panels(before: State, after: State, event_id: Str) -> Bool {
  every other: State {
    if is_alternative(other, after, event_id) and is_as_even(other, after, event_id) {
      planner.is_as_good(merits(before, after, event_id), merits(before, other, event_id))
    }
  }
}

// Whether `other` has panels of the same sizes, and differs only in who has the unscored seats.
pub spec fn is_alternative(other: State, state: State, event_id: Str) -> Bool {
  only_reseats(state, other, event_id) and every id: Text {
    other.panel(event_id, id).size == state.panel(event_id, id).size
  }
}

// Whether all that changed is which of the event's remaining judges have its unscored seats.
pub spec fn only_reseats(before: State, after: State, event_id: Str) -> Bool {
  identical(after.events, before.events)
    and identical(after.judges, before.judges)
    and identical(after.projects, before.projects)
    and every key: PairingKey {
      (was, now) = (before.pairings.row(key), after.pairings.row(key))
      was == now
        or (key.0 == event_id
          and before.is_competing(event_id, key.1)
          and ((was is some(:assigned) and now is none)
            or (was is none and now is some(:assigned) and before.remains(event_id, key.2))))
    }
}

// Whatever limit you pick, `other` gives the judges no more seats beyond it.
pub spec fn is_as_even(other: State, state: State, event_id: Str) -> Bool {
  every limit: Int {
    excess(other, event_id, limit) <= excess(state, event_id, limit)
  }
}

// How many seats an event's judges hold beyond `limit` each.
pub spec fn excess(state: State, event_id: Str, limit: Int) -> Int {
  state.judge_ids(event_id).sum(judge_id => max(workload(state, event_id, judge_id) - limit, 0))
}

pub spec fn workload(state: State, event_id: Str, judge_id: Str) -> Int {
  state.project_ids(event_id).count(project_id => state.is_seated((event_id, project_id, judge_id)))
}

pub spec fn merits(before: State, after: State, event_id: Str) -> Merits {
  Merits {
    without_expert: without_expert(after, event_id),
    expert_seats: expert_seats(after, event_id),
    moves: moves(before, after, event_id),
  }
}

// How many of an event's projects have a category, but no expert on their panel.
pub spec fn without_expert(state: State, event_id: Str) -> Int {
  state.project_ids(event_id)
    .count(id => has_category(state, event_id, id) and experts_on(state, event_id, id) == 0)
}

pub spec fn expert_seats(state: State, event_id: Str) -> Int {
  state.project_ids(event_id).sum(id => experts_on(state, event_id, id))
}

pub spec fn has_category(state: State, event_id: Str, project_id: Str) -> Bool {
  state.projects.row((event_id, project_id))?.category is not none
}

pub spec fn experts_on(state: State, event_id: Str, project_id: Str) -> Int {
  state.judge_ids(event_id).count(id => {
    state.is_seated((event_id, project_id, id)) and is_expert(state, (event_id, project_id, id))
  })
}

// Whether the judge has the project's category.
pub spec fn is_expert(state: State, key: PairingKey) -> Bool {
  state.projects.row((key.0, key.1))?.category is some(name)
    and state.judges.row(key.2) is some(judge)
    and judge.categories.has(name)
}

// How many times a judge who was on one of the event's panels `before` isn't on it `after`.
pub spec fn moves(before: State, after: State, event_id: Str) -> Int {
  before.project_ids(event_id).sum(id => moved(before, after, event_id, id))
}

pub spec fn moved(before: State, after: State, event_id: Str, project_id: Str) -> Int {
  before.judge_ids(event_id).count(id => {
    before.is_seated((event_id, project_id, id)) and not after.is_seated((event_id, project_id, id))
  })
}
