// Lemmas that carry what's proved of the planner's grid over to the stored rows.
part of panels

// A project's stored panel is as full as the planner's row for it.
proof fn full_row_is_full_panel(
  before: State,
  after: State,
  event_id: Str,
  project_id: Str,
  judge_ids: [Text],
  given: [Cell],
  planned: [Cell],
  unscored: Cell,
) {
  require unscored is :movable | :fixed,
    before.has_sound_pairings(),
    only_reseats(before, after, event_id)
  require lists_judges(before, event_id, judge_ids), planner.respects(planned, given)
  require is_row_of(given, before, event_id, project_id, judge_ids, unscored)
  require has_seats_of(planned, after, event_id, project_id, judge_ids)
  require planner.seated(planned) == min(before.panel_size(event_id), planner.eligible(given))
  claim after.panel(event_id, project_id).size == planner.seated(planned)
  claim after.has_fullest_panel(event_id, project_id)
  claim before.eligible(event_id, project_id) == planner.eligible(given)

  count_eligible(before, event_id, project_id, judge_ids)
  prove judge_ids.map(id => before.may_sit((event_id, project_id, id)))
    == given.map(each => each is not :barred)
  count_panel(after, event_id, project_id, judge_ids)
  prove judge_ids.map(id => after.is_seated((event_id, project_id, id)))
    == planned.map(each => each is :movable | :fixed)
  prove after.panel(event_id, project_id).size == planner.seated(planned)
  prove planned.map(each => each is :barred) == given.map(each => each is :barred)
  prove planner.eligible(planned) == planner.eligible(given)
  prove planner.eligible(planned) == planner.seated(planned) + planned.count(each => each is :free)
  prove if planner.seated(planned) < before.panel_size(event_id) {
    every each in planned { each is not :free }
  }
}

proof fn stays_valid(before: State, after: State, event_id: Str) {
  require before.is_valid_but_for(event_id), only_reseats(before, after, event_id)
  require every id: Text {
    if after.has_project(event_id, id) { after.has_fullest_panel(event_id, id) }
  }

  claim after.is_valid()

  prove after.has_sound_pairings()
  prove every other_id: Text {
    every id: Text {
      if other_id != event_id and after.has_project(other_id, id) {
        after.has_fullest_panel(other_id, id)
      }
    }
  } by {
    same_seats_count_alike(before, after, other_id, id)
  }
}

proof fn reseating_keeps_eligibility(before: State, after: State, event_id: Str, project_id: Str) {
  require only_reseats(before, after, event_id)
  claim after.eligible(event_id, project_id) == before.eligible(event_id, project_id)

  prove every id: Text {
    after.may_sit((event_id, project_id, id)) == before.may_sit((event_id, project_id, id))
  }
}
