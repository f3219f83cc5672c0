// These tests break each rule in `State.rules` on purpose. The routes never do, so nothing else
// would notice if a rule were weakened or removed.

// Ann's event has one project and panels of two. Cy has scored it, Di has yet to, Ed has a conflict
// and Flo is spare. Hal has dropped out.
fn sample() -> State {
  var state = State {}
  state.events.put("e", Event { organizer: "ann", name: "Fair", panel_size: 2 })
  state.events.put("new", Event { organizer: "ann", name: "Not assigned yet" })
  state.projects.put(("e", "p"), Project { title: "Volcano", entrants: "Lu" })
  for id in ["cy", "di", "ed", "flo", "hal"] { state.add_judge(id) }
  state.edit_judge("hal", judge => judge.status = :dropped_out)
  state.pair("cy", :scored(70))
  state.pair("di", :assigned)
  state.pair("ed", conflict(none))
  state
}

fn conflict(set_aside: Score?) -> Pairing { :conflict(Conflict { reason: "", set_aside }) }

fn State.add_judge(edit self, id: Name) {
  @judges.put(id, Judge { event_id: "e", name: id, token_hash: id, status: :joined })
}

fn State.invite(edit self, id: Name) {
  @judges.put(id, Judge { event_id: "e", name: id, token_hash: id })
}

fn State.pair(edit self, judge_id: Str, pairing: Pairing?) {
  key: PairingKey = ("e", "p", judge_id)
  if pairing is some(row) { @pairings.put(key, row) } else { @pairings.remove(key) }
}

// Gives a judge another pairing, and their seat to the `successor`.
fn State.swap(edit self, judge_id: Str, pairing: Pairing?, successor: Str) {
  @pair(judge_id, pairing)
  @pair(successor, :assigned)
}

fn State.edit_judge(edit self, id: Str, change: fn(edit Judge)) { _ = @judges.update(id, change) }

fn State.invite_again(edit self, id: Str) {
  @edit_judge(id, judge => judge = Judge { ..judge, token_hash: "new", status: :invited })
}

fn State.set_withdrawn(edit self, is_withdrawn: Bool) {
  _ = @projects.update(("e", "p"), project => project.is_withdrawn = is_withdrawn)
}

fn State.set_panel_size(edit self, event_id: Str, size: PanelSize?) {
  _ = @events.update(event_id, event => event.panel_size = size)
}

// Returns the name of the first rule that this edit breaks, or "".
fn broken(user_id: Str, make_edit: fn(edit State)) -> Text {
  broken_from(sample(), user_id, make_edit)
}

fn broken_from(before: State, user_id: Str, make_edit: fn(edit State)) -> Text {
  var after = copy before, tx = saved_state.fake_tx(user_id, Moment.epoch())
  make_edit(edit after)
  saved_state.run_rules(before, after, edit tx)
  if tx.broken_rule is some(rule) { "{rule.text()}" } else { "" }
}

test "a conflict stays" {
  expect broken("ann", state => state.swap("di", none, "flo")) == ""
  expect broken("ann", state => state.swap("di", none, "ed")).contains("a declared conflict")
  expect broken("ed", state => state.pair("ed", none)).contains("a declared conflict")
}

test "a score stays, even when it's set aside" {
  expect broken("cy", state => state.swap("cy", conflict(70), "flo")) == ""
  expect broken("cy", state => state.swap("cy", conflict(none), "flo")).contains("submitted score")
  expect broken("cy", state => state.pair("cy", :scored(71))).contains("submitted score")
  expect broken("ann", state => state.swap("cy", none, "flo")).contains("submitted score")
}

test "a score can't be set aside unless it was submitted" {
  expect broken("di", state => state.swap("di", conflict(none), "flo")) == ""
  expect broken("di", state => state.swap("di", conflict(0), "flo")).contains("that's set aside")
  expect broken("flo", state => state.pair("flo", conflict(70))).contains("that's set aside")
}

test "a project's category stays once it has had a score" {
  moved = Project { title: "Volcano", entrants: "Lu", category: "Physics" }
  for (pairing, is_locked) in [
    (Pairing.scored(70), true),
    (conflict(70), true),
    (conflict(none), false),
    (Pairing.assigned, false),
  ] {
    var before = sample()
    before.swap("cy", none, "flo")
    if pairing is :conflict(_) { before.pair("cy", pairing) } else { before.pair("flo", pairing) }
    rule = broken_from(before, "ann", state => state.projects.put(("e", "p"), moved))
    expect if is_locked { rule.contains("its category stays") } else { rule == "" }
  }
}

test "a withdrawn project has no judges, and stays withdrawn" {
  var unscored = sample()
  unscored.swap("cy", none, "flo")
  expect broken_from(unscored, "ann", state => state.set_withdrawn(true)).contains("has no judges")

  var withdrawn = copy unscored
  for id in ["di", "flo"] { withdrawn.pair(id, none) }
  withdrawn.set_withdrawn(true)
  expect broken_from(unscored, "ann", state => {
    for id in ["di", "flo"] { state.pair(id, none) }
    state.set_withdrawn(true)
  }) == ""

  expect broken_from(withdrawn, "ann", state => state.pair("di", :assigned))
    .contains("has no judges")
  expect broken_from(withdrawn, "ann", state => state.set_withdrawn(false))
    .contains("a withdrawn project is never changed")
}

test "a withdrawal can neither keep a score that counts nor remove it" {
  for (pairing, rule) in [(some(Pairing.scored(70)), "has no judges"), (none, "submitted score")] {
    expect broken("ann", state => {
      state.pair("cy", pairing)
      state.pair("di", none)
      state.set_withdrawn(true)
    }).contains(rule)
  }
}

test "a project can't compete twice, by being entered again or by being renamed" {
  var before = sample()
  before.projects.put(("new", "p"), Project { title: "Volcano", entrants: "Lu" })
  before.projects.put(("new", "q"), Project { title: "Volcano", entrants: "Mo" })
  before.projects.put(("new", "w"), Project { title: "Left", entrants: "Lu", is_withdrawn: true })
  id: Text = each("q", "r")
  twin = Project { title: "VOLCANO!", entrants: "L.U." }
  expect broken_from(before, "ann", state => state.projects.put(("new", id), twin))
    .contains("that's competing")

  again = Project { title: "Left", entrants: "Lu" }
  expect broken_from(before, "ann", state => state.projects.put(("new", id), again)) == ""
}

test "a withdrawn project can't be entered again once it has a conflict, even a dropout's" {
  var before = sample()
  before.projects.put(("new", "w"), Project { title: "Left", entrants: "Lu", is_withdrawn: true })
  before.pairings.put(("new", "w", each("ed", "hal")), conflict(each(none, some(70))))
  again = Project { title: "LEFT", entrants: "Lu" }
  expect broken_from(before, "ann", state => state.projects.put(("new", "r"), again))
    .contains("that has a conflict")

  another = Project { ..again, title: "Right" }
  expect broken_from(before, "ann", state => state.projects.put(("new", "r"), another)) == ""
}

test "an event's panel size is set once" {
  expect broken("ann", state => state.set_panel_size("new", 3)) == ""
  expect broken("ann", state => state.set_panel_size("e", none)).contains("its panel size")

  // The panel is whole at the new size.
  expect broken("ann", state => {
    state.set_panel_size("e", 3)
    state.pair("flo", :assigned)
  }).contains("its panel size")
}

test "a dropout stays dropped, and a judge stays in their event" {
  for status in [JudgeStatus.invited, :joined] {
    expect broken("ann", state => state.edit_judge("hal", judge => judge.status = status))
      .contains("a dropout")
  }

  expect broken("ann", state => state.judges.remove("hal")).contains("a dropout")
  expect broken("flo", state => state.edit_judge("flo", judge => judge.event_id = "new"))
    .contains("stays in their event")
}

test "a new judge can't have another's name, even a dropout's" {
  expect broken("ann", state => state.invite("Gus")) == ""
  expect broken("ann", state => state.invite("Cy.")).contains("another judge's")
  expect broken("ann", state => state.invite("HAL")).contains("another judge's")
}

test "nobody speaks for a judge" {
  expect broken("di", state => state.pair("di", :scored(1))) == ""
  expect broken("ann", state => state.pair("di", :scored(1))).contains("only a judge can give")
  expect broken("ann", state => state.swap("cy", conflict(70), "flo"))
    .contains("only a judge can give")
  expect broken("flo", state => state.pair("flo", :scored(1))).contains("what they were assigned")
}

test "an organizer can't take over a judge who has scored" {
  expect broken("ann", state => state.invite_again("di")) == ""
  expect broken("cy", state => state.edit_judge("cy", judge => judge.token_hash = "new")) == ""
  expect broken("ann", state => state.invite_again("cy")).contains("their token")
}

test "an organizer can give out an invitation, but never a token" {
  expect broken("ann", state => state.add_judge("gus")).contains("can swap")
  expect broken("ann", state => state.edit_judge("di", judge => judge.token_hash = "new"))
    .contains("can swap")
}

test "panels are whole" {
  expect broken("ann", state => state.pair("flo", :assigned)).contains("every panel")
  expect broken("ann", state => state.pair("di", none)).contains("every panel")
  project = Project { title: "Late", entrants: "Mo" }
  expect broken("ann", state => state.projects.put(("e", "q"), project)).contains("every panel")

  // The first assignment has to seat the judges that it has.
  expect broken("ann", state => {
    state.judges.put("gus", Judge { event_id: "new", name: "Gus", token_hash: "gus" })
    state.projects.put(("new", "q"), project)
    state.set_panel_size("new", 1)
  }).contains("every panel")
}

test "no seat waits for a dropout or a stranger" {
  expect broken("ann", state => state.edit_judge("cy", judge => judge.status = :dropped_out)) == ""
  expect broken("ann", state => state.edit_judge("di", judge => judge.status = :dropped_out))
    .contains("unscored seat")
  expect broken("ann", state => state.swap("di", none, "stranger")).contains("unscored seat")
}

test "nobody can make themselves a judge" {
  expect broken("bo", state => state.invite("bo")).contains("their organizer")
  expect broken("bo", state => state.add_judge("bo")).contains("their organizer")
}

test "one organizer can't change another's rows" {
  event = Event { organizer: "bo", name: "Fair", panel_size: 2 }
  expect broken("bo", state => state.events.put("e", event)).contains("change an event")
  project = Project { title: "Renamed", entrants: "Lu" }
  expect broken("bo", state => state.projects.put(("e", "p"), project)).contains("change a project")
  expect broken("bo", state => state.invite("gus")).contains("their organizer")
  expect broken("bo", state => state.swap("di", none, "flo")).contains("change its panels")
}
