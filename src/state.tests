// These tests break each rule in `State.rules` on purpose. The routes never do, so nothing else
// would notice if a rule were weakened or removed.

// Ann's event has one project and panels of two. Cy has scored it, Di has yet to, Ed has a conflict
// and Flo is spare.
fn sample() -> State {
  var state = State {}
  state.events.put("e", Event { organizer: "ann", name: "Fair", panel_size: 2 })
  state.projects.put(("e", "p"), Project { title: "Volcano", entrants: "Lu" })
  for id in ["cy", "di", "ed", "flo"] { state.add_judge(id) }
  state.pair("cy", :scored(70))
  state.pair("di", :assigned)
  state.pair("ed", conflict(none))
  state
}

fn conflict(set_aside: Score?) -> Pairing { :conflict(Conflict { reason: "", set_aside }) }

fn State.add_judge(edit self, id: Name) {
  @judges.put(id, Judge { event_id: "e", name: id, token_hash: id, status: :joined })
}

fn State.pair(edit self, judge_id: Str, pairing: Pairing?) {
  key: PairingKey = ("e", "p", judge_id)
  if pairing is some(row) { @pairings.put(key, row) } else { @pairings.remove(key) }
}

// Gives a judge another pairing, and their seat to the `successor`.
fn State.swap(edit self, judge_id: Str, pairing: Pairing?, successor: Str) {
  @pair(judge_id, pairing)
  @pair(successor, :assigned)
}

fn State.edit_judge(edit self, id: Str, change: fn(edit Judge)) { _ = @judges.update(id, change) }

// Returns the name of the first rule that this edit breaks, or "".
fn broken(user_id: Str, make_edit: fn(edit State)) -> Text {
  before = sample()
  var after = copy before, tx = saved_state.fake_tx(user_id, Moment.epoch())
  make_edit(edit after)
  saved_state.run_rules(before, after, edit tx)
  if tx.broken_rule is some(rule) { "{rule.text()}" } else { "" }
}

test "a conflict stays" {
  expect broken("ann", state => state.swap("di", none, "flo")) == ""
  expect broken("ann", state => state.swap("di", none, "ed")).contains("a declared conflict")
  expect broken("ed", state => state.pair("ed", none)).contains("a declared conflict")
}

test "a score stays, even when it's set aside" {
  expect broken("cy", state => state.swap("cy", conflict(70), "flo")) == ""
  expect broken("cy", state => state.swap("cy", conflict(none), "flo")).contains("submitted score")
  expect broken("cy", state => state.pair("cy", :scored(71))).contains("submitted score")
  expect broken("ann", state => state.swap("cy", none, "flo")).contains("submitted score")
}

test "nobody speaks for a judge" {
  expect broken("di", state => state.pair("di", :scored(1))) == ""
  expect broken("ann", state => state.pair("di", :scored(1))).contains("only a judge can give")
  expect broken("ann", state => state.swap("cy", conflict(70), "flo"))
    .contains("only a judge can give")
  expect broken("flo", state => state.pair("flo", :scored(1))).contains("what they were assigned")
}

test "an organizer can't take over a judge who has scored" {
  expect broken("ann", state => state.edit_judge("di", judge => judge.token_hash = "new")) == ""
  expect broken("cy", state => state.edit_judge("cy", judge => judge.token_hash = "new")) == ""
  expect broken("ann", state => state.edit_judge("cy", judge => judge.token_hash = "new"))
    .contains("their token")
}

test "panels are whole" {
  expect broken("ann", state => state.pair("flo", :assigned)).contains("every panel")
  expect broken("ann", state => state.pair("di", none)).contains("every panel")
  project = Project { title: "Late", entrants: "Mo" }
  expect broken("ann", state => state.projects.put(("e", "q"), project)).contains("every panel")
  event = Event { organizer: "ann", name: "Fair", panel_size: 3 }
  expect broken("ann", state => state.events.put("e", event)).contains("every panel")
}

test "no seat waits for a dropout or a stranger" {
  expect broken("ann", state => state.edit_judge("cy", judge => judge.status = :dropped_out)) == ""
  expect broken("ann", state => state.edit_judge("di", judge => judge.status = :dropped_out))
    .contains("unscored seat")
  expect broken("ann", state => state.swap("di", none, "stranger")).contains("unscored seat")
}

test "one organizer can't change another's rows" {
  event = Event { organizer: "bo", name: "Fair", panel_size: 2 }
  expect broken("bo", state => state.events.put("e", event)).contains("change an event")
  project = Project { title: "Renamed", entrants: "Lu" }
  expect broken("bo", state => state.projects.put(("e", "p"), project)).contains("change a project")
  expect broken("bo", state => state.add_judge("gus")).contains("their organizer")
}
