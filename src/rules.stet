// The rules that every change to the stored data has to follow, grouped by what they protect.
part of state

pub State is saved_state.Stored {
  // A token may have been replaced, or its judge dropped, since its request signed in.
  fn check_caller(self, user: saved_state.AppUser, _now: Moment) {
    token_hash = user.key_hash else return
    if @token_holder(token_hash) is none { fail error.new(401, code: "token_revoked") }
  }

  // This runs after every change, whichever route made it. If a rule is broken, nothing is saved,
  // and the log names the first such rule.
  fn rules(before: State, after: State, edit tx: Tx) {
    // A new table won't compile until it's listed here.
    State { events: _, judges: _, projects: _, pairings: _ } = after

    protect_judges(before, after, edit tx)
    protect_scores(before, after, edit tx)
    protect_conflicts(before, after, edit tx)
    protect_projects(before, after, edit tx)
    protect_panels(before, after, edit tx)
    protect_ownership(before, after, edit tx)

    // The guards in `protect_panels` are proved this way, since they depend on rows that a change
    // doesn't read.
    if not tx.skips_proof {
      proved require if before.is_valid() { after.is_valid() }
    }
  }
}

// A judge is one person in one event, and a dropout stays out.
fn protect_judges(before: State, after: State, edit tx: Tx) {
  State { judges, .. } = after

  dropouts_stay = judges.all_old_rows(before.judges, judge => judge.status is not :dropped_out)
  kept_dropouts_stay = tx.keeps_rule("a dropout is never changed or removed", dropouts_stay)
  proved require kept_dropouts_stay

  judges_stay = judges.all_changes(before.judges, (_, old_judge, new_judge) => {
    old_judge is none or new_judge?.event_id == old_judge?.event_id
  })

  kept_judges_stay = tx.keeps_rule("a judge stays in their event", judges_stay)
  proved require kept_judges_stay

  // Someone who was added twice could get two seats on a panel, or one that they have a conflict
  // with.
  names_differ = judges.all_new_values(
    before.judges,
    judge => (judge.event_id, judge.name),
    ((event_id, name)) => after.judges_named(event_id, name) == 1,
  )

  tx.guard_rule("a new judge's name isn't another judge's", names_differ)
}

// A score comes from the judge who has the seat, and nobody can change it, take it out of the
// results or move it to another category. A withdrawal can't take it out either, since a score that
// counts keeps its seat, and `protect_panels` allows no seat on a withdrawn project.
fn protect_scores(before: State, after: State, edit tx: Tx) {
  State { judges, projects, pairings, .. } = after

  scores_stay = pairings.all_changes(before.pairings, (_, old_pairing, new_pairing) => {
    some(:scored(score)) = old_pairing else return true
    match new_pairing {
      some(:scored(kept)) => kept == score
      some(:conflict(conflict)) => conflict.set_aside == score
      else => false
    }
  })

  kept_scores_stay = tx.keeps_rule("a submitted score is never changed or removed", scores_stay)
  proved require kept_scores_stay

  set_aside_is_real = pairings.all_changes(before.pairings, (_, old_pairing, new_pairing) => {
    some(:conflict(conflict)) = new_pairing else return true
    conflict.set_aside is none
      or (old_pairing is some(:scored(score)) and conflict.set_aside == score)
  })

  kept_set_aside_is_real =
    tx.keeps_rule("a score that's set aside is one that was submitted", set_aside_is_real)
  proved require kept_set_aside_is_real

  only_own_word = pairings.all_changes(before.pairings, ((_, _, judge_id), _, new_pairing) => {
    new_pairing is none | some(:assigned)
      or (judge_id == tx.user_id and before.judges.get(judge_id)?.status == :joined)
  })

  kept_only_own_word =
    tx.keeps_rule("only a judge can give their score or declare their conflict", only_own_word)
  proved require kept_only_own_word

  only_assigned = pairings.all_changes(before.pairings, (_, old_pairing, new_pairing) => {
    new_pairing is not some(:scored(_)) or old_pairing is some(:assigned)
  })

  kept_only_assigned =
    tx.keeps_rule("a judge can only score what they were assigned", only_assigned)
  proved require kept_only_assigned

  // Otherwise an organizer could invite themselves, and set the scores aside.
  no_takeover = judges.all_changes(before.judges, (id, old_judge, new_judge) => {
    id == tx.user_id
      or old_judge is none
      or before.scored_count(id) == 0
      or new_judge?.token_hash == old_judge?.token_hash
  })

  kept_no_takeover =
    tx.keeps_rule("once a judge has scored, only they can replace their token", no_takeover)
  proved require kept_no_takeover

  // Otherwise an invitation, which the organizer has seen, would work as a token.
  only_own_token = judges.all_changes(before.judges, (id, old_judge, new_judge) => {
    id == tx.user_id
      or new_judge?.status != :joined
      or (old_judge?.status == :joined and new_judge?.token_hash == old_judge?.token_hash)
  })

  kept_only_own_token =
    tx.keeps_rule("only a judge can swap their invitation for a token", only_own_token)
  proved require kept_only_own_token

  category_stays = projects.all_changes(before.projects, ((event_id, id), old_project, new) => {
    old_project is none
      or new?.category == old_project?.category
      or not before.has_had_score(event_id, id)
  })

  kept_category_stays =
    tx.keeps_rule("once a project has had a score, its category stays", category_stays)
  proved require kept_category_stays
}

// A declared conflict goes on barring its judge from the project.
fn protect_conflicts(before: State, after: State, edit tx: Tx) {
  State { pairings, .. } = after

  conflicts_stay = pairings.all_old_rows(before.pairings, pairing => pairing is not :conflict(_))
  kept_conflicts_stay =
    tx.keeps_rule("a declared conflict is never changed or removed", conflicts_stay)
  proved require kept_conflicts_stay

  // A conflict is kept under its project's id, so it wouldn't bar its judge from the new one.
  no_way_around =
    repeats_none(before, after, (event_id, id, _) => before.has_conflict(event_id, id))
  kept_no_way_around = tx.keeps_rule("a new project isn't one that has a conflict", no_way_around)
  proved require kept_no_way_around
}

// A withdrawal is final, and a project competes once.
fn protect_projects(before: State, after: State, edit tx: Tx) {
  State { projects, .. } = after

  withdrawals_stay = projects.all_old_rows(before.projects, project => not project.is_withdrawn)
  kept_withdrawals_stay =
    tx.keeps_rule("a withdrawn project is never changed or removed", withdrawals_stay)
  proved require kept_withdrawals_stay

  competes_once = repeats_none(before, after, (_, _, project) => not project.is_withdrawn)
  kept_competes_once = tx.keeps_rule("a new project isn't one that's competing", competes_once)
  proved require kept_competes_once
}

// Whether no project that's new or renamed has the title and entrants of another that `bars` it.
// That's given the event's id, and the other project's id and row.
inline fn repeats_none(before: State, after: State, bars: fn(Str, Str, Project) -> Bool) -> Bool {
  after.projects.all_changes(before.projects, ((event_id, id), old_project, new_project) => {
    entry = new_project else return true
    (old_project?.title == entry.title and old_project?.entrants == entry.entrants)
      or after.projects_like(event_id, entry)
        .all(((other_id, other)) => { other_id == id or not bars(event_id, other_id, other) })
  })
}

// Each competing project has a whole panel, of judges who can still score it.
fn protect_panels(before: State, after: State, edit tx: Tx) {
  State { events, judges, pairings, .. } = after

  size_stays = events.all_changes(before.events, (_, old_event, new_event) => {
    earlier = old_event else return true
    later = new_event else return false
    earlier.panel_size is none or later.panel_size == earlier.panel_size
  })

  kept_size_stays = tx.keeps_rule("an event stays, and so does its panel size", size_stays)
  proved require kept_size_stays

  reseated = reseated_events(before, after)
  panels_are_full = reseated.all(id => after.seat_counts_are_right(id))
  tx.guard_rule("every panel has the event's size, unless no judge is left for it", panels_are_full)

  only_competing = reseated.all(id => after.seats_only_competing_projects(id))
  tx.guard_rule("a withdrawn project has no judges", only_competing)

  nobody_waits_in_vain = pairings.all_changes(before.pairings, ((event_id, _, id), _, pairing) => {
    pairing is not some(:assigned)
      or (judges.get(id) is some(judge)
        and judge.event_id == event_id
        and judge.status is not :dropped_out)
  })
    and judges.all_changes(before.judges, (id, _, judge) => {
      judge?.status != :dropped_out or after.seat_count(id) == after.scored_count(id)
    })

  tx.guard_rule(
    "an unscored seat is held by one of the event's remaining judges",
    nobody_waits_in_vain,
  )
}

// Returns the events whose panels a change may have affected. One change can move thousands of
// seats, which is too many to check a panel for each.
fn reseated_events(before: State, after: State) -> Set<Text> {
  var ids = Set<Text>()
  _ = after.events.all_changes(before.events, (id, _, _) => visit(edit ids, id))
  _ = after.judges.all_new_values(before.judges, judge => judge.event_id, id => visit(edit ids, id))
  _ = after.projects.all_changes(before.projects, ((id, _), _, _) => visit(edit ids, id))
  _ = after.pairings.all_changes(before.pairings, ((id, _, _), old_pairing, new_pairing) => {
    is_seat(old_pairing) == is_seat(new_pairing) or visit(edit ids, id)
  })

  ids
}

// Returns true, so that the walk goes on.
fn visit(edit ids: Set<Text>, id: Str) -> Bool {
  ids.add(id)
  true
}

fn is_seat(pairing: Pairing?) -> Bool { pairing is some(:assigned | :scored(_)) }

// Whether each of an event's projects has a whole panel, or else it's withdrawn or no judge is left
// who could join it. This is the guard that runs. Proofs use the spec `State.has_fullest_panel`.
fn State.seat_counts_are_right(self, event_id: Str) -> Bool {
  size: Int = @event(event_id).panel_size else 0
  remaining = @judges_of(event_id).filter(((_, judge)) => judge.status is not :dropped_out)
  @projects.all().under(event_id).keys().all(((_, project_id)) => {
    seats = @pairings.count_by(it => it.project, (event_id, project_id))
    if seats >= size { return seats == size }
    @is_withdrawn(event_id, project_id)
      or remaining.all(((judge_id, _)) => @pairings.has((event_id, project_id, judge_id)))
  })
}

fn State.seats_only_competing_projects(self, event_id: Str) -> Bool {
  for row in @projects.all().under(event_id) {
    if row.value().is_withdrawn and @pairings.count_by(it => it.project, row.key()) > 0 {
      return false
    }
  }

  true
}

// Nobody changes an event that isn't theirs, or anything in it.
fn protect_ownership(before: State, after: State, edit tx: Tx) {
  State { events, judges, projects, pairings } = after

  only_own_events = events.all_old_rows(before.events, event => event.organizer == tx.user_id)
    and events.all_new_values(before.events, event => event.organizer, id => id == tx.user_id)
  kept_only_own_events = tx.keeps_rule("only its organizer can change an event", only_own_events)
  proved require kept_only_own_events

  only_own_projects = projects.all_changes(before.projects, ((event_id, _), _, new) => {
    new is not none and after.is_organizer(tx.user_id, event_id)
  })

  kept_only_own_projects = tx.keeps_rule(
    "only its organizer can change a project, and nobody can remove it",
    only_own_projects,
  )
  proved require kept_only_own_projects

  only_own_judges = judges.all_changes(before.judges, (id, old_judge, new_judge) => {
    judge = new_judge else return false
    (id == tx.user_id and old_judge is not none) or after.is_organizer(tx.user_id, judge.event_id)
  })

  kept_only_own_judges = tx.keeps_rule(
    "only a judge or their organizer can change them, and nobody can remove them",
    only_own_judges,
  )
  proved require kept_only_own_judges

  // A judge's conflict gives their seat to someone else.
  only_own_panels = pairings.all_changes(before.pairings, ((event_id, _, _), _, _) => {
    after.is_organizer(tx.user_id, event_id) or before.judges.get(tx.user_id)?.event_id == event_id
  })

  kept_only_own_panels =
    tx.keeps_rule("only an event's organizer and judges can change its panels", only_own_panels)
  proved require kept_only_own_panels
}

fn State.is_organizer(self, user_id: Str, event_id: Str) -> Bool {
  @events.get(event_id)?.organizer == user_id
}
