// The stored data, and the rules that every change to it has to follow.
part lemmas/counting, lemmas/validity, validity

import error
import unicode
import server/saved_state { Tx }
import server/store
import ./names

pub type Name = Text
  where not unicode.trim(it).is_empty() and it.char_count() <= 200, "must have 1 to 200 characters"

// Requests use these two. Saved names may not fit them, so rows keep to `Name`.
pub type VisibleName = Name
  where not names.is_blank(it), "must have more than spaces and invisible characters"

pub type ComparableName = Name
  where not names.key(it).is_empty(), "must have more than spaces and punctuation"

pub type PanelSize = Int where 1 <= it <= 10

// An event has no `panel_size` until its panels have been assigned. Its `categories` are in the
// order that they were added.
pub data Event {
  organizer: Text,
  name: Name,
  panel_size: PanelSize? = none,
  categories: List<Name> = [],
}

pub data EventIndexes { organizer: store.Index<Text> }

pub EventIndexes is store.Indexes<Text, Event> {
  fn add_keys(edit self, _id: Text, event: Event) { @organizer.add(event.organizer) }
}

// A judge is `invited` until they swap their invitation for a token.
pub type JudgeStatus = invited | joined | dropped_out

// A judge belongs to one event. `token_hash` is the hash of their invitation or their token. Their
// `categories` are spelled and ordered as the event's are.
pub data Judge {
  event_id: Text,
  name: Name,
  token_hash: Text,
  status: JudgeStatus = :invited,
  categories: List<Name> = [],
}

pub data JudgeIndexes {
  event: store.Index<Text>,
  name: store.Index<(Text, Text)>,
  token_hash: store.Index<Text>,
}

pub JudgeIndexes is store.Indexes<Text, Judge> {
  fn add_keys(edit self, _id: Text, judge: Judge) {
    @event.add(judge.event_id)
    @token_hash.add_unique(judge.token_hash)

    // `State.rules` keeps new names apart. With a unique index, the server wouldn't start on saved
    // names that share a key.
    @name.add((judge.event_id, names.key(judge.name)))
  }
}

// A `category` is spelled as it is in the event. A project is competing until it's withdrawn.
pub data Project { title: Name, entrants: Name, category: Name? = none, is_withdrawn: Bool = false }

// The event's id, the title and the entrants. Two whole keys might not fit in an index.
pub type EntryKey = (Text, names.Digest, names.Digest)

pub data ProjectIndexes { entry: store.Index<EntryKey> }

pub ProjectIndexes is store.Indexes<(Text, Text), Project> {
  // It isn't unique, since a withdrawn project may be entered again, and saved events hold pairs.
  fn add_keys(edit self, key: (Text, Text), project: Project) {
    @entry.add((key.0, names.digest(project.title), names.digest(project.entrants)))
  }
}

pub type Reason = Text where it.char_count() <= 200, "can have 200 characters"
pub type Score = Int where 0 <= it <= 100

// If the judge had already scored the project, that score is kept as `set_aside`, and doesn't
// count.
pub data Conflict { reason: Reason, set_aside: Score? = none }

// How a judge stands to a project. The two have at most one Pairing, so a judge can't have both a
// conflict and a seat on the panel, or two seats.
pub type Pairing = assigned | scored(Score) | conflict(Conflict)

// Returns the score that the judge submitted, whether or not it still counts.
pub fn Pairing.submitted_score(self) -> Score? {
  match self {
    :assigned => none
    :scored(score) => score
    :conflict(conflict) => conflict.set_aside
  }
}

pub type PairingKey = (Text, Text, Text)  // the ids of the event, the project and the judge

// These have the seats on panels, and leave out conflicts.
pub data SeatIndexes {
  project: store.Index<(Text, Text)>,
  judge: store.Index<Text>,
  scorer: store.Index<Text>,
}

pub SeatIndexes is store.Indexes<PairingKey, Pairing> {
  fn add_keys(edit self, key: PairingKey, pairing: Pairing) {
    if pairing is :conflict(_) { return }
    (event_id, project_id, judge_id) = key
    @project.add((event_id, project_id))
    @judge.add(judge_id)
    if pairing is :scored(_) { @scorer.add(judge_id) }
  }
}

pub type State {
  pub events: store.Table<Text, Event, store.InMemory, EventIndexes> = store.Table(),
  pub judges: store.Table<Text, Judge, store.InMemory, JudgeIndexes> = store.Table(),
  // by event and id
  pub projects: store.Table<(Text, Text), Project, store.InMemory, ProjectIndexes> = store.Table(),
  pub pairings: store.Table<PairingKey, Pairing, store.InMemory, SeatIndexes> = store.Table(),
}

pub State is store.Tables

pub const database = saved_state.Database<State>.new()

pub fn State.event(self, id: Str) -> Event {
  @events.get(id) else panic("a stored id names an event, since none is ever removed")
}

// Returns an event's judges and their ids, in the order that they were added.
pub fn State.judges_of(self, event_id: Str) -> List<(Text, Judge)> {
  claim result.all_distinct(((id, _)) => id)
  claim every (id, judge) in result { @judges.row(id) == judge and judge.event_id == event_id }
  claim every id: Text {
    if @judges.row(id)?.event_id == event_id {
      any (listed, _) in result { listed == id }
    }
  }

  @judges.all_with_key(it => it.event, event_id).to_list()
}

// The same for its projects, apart from those that are withdrawn.
pub fn State.competing_projects(self, event_id: Str) -> List<(Text, Project)> {
  claim result.all_distinct(((id, _)) => id)
  claim every (id, project) in result {
    @projects.row((event_id, id)) == project and not project.is_withdrawn
  }

  claim every id: Text {
    if @is_competing(event_id, id) {
      any (listed, _) in result { listed == id }
    }
  }

  var projects =
    @projects.all().under(event_id).to_list().map((((_, id), project)) => (id, project))
  prove projects.all_distinct(((id, _)) => id)
  prove every (id, project) in projects { @projects.row((event_id, id)) == project }
  prove every id: Text {
    if @has_project(event_id, id) {
      any (listed, _) in projects { listed == id }
    }
  }

  projects.retain(((_, project)) => not project.is_withdrawn)
  projects
}

// Returns an event's projects that have this one's title and entrants, however they're typed, even
// those that are withdrawn.
pub fn State.projects_like(self, event_id: Str, entry: Project) -> List<(Text, Project)> {
  claim every (id, project) in result {
    @projects.row((event_id, id)) == project and is_same_entry(project, entry)
  }

  claim every id: Text {
    if @projects.row((event_id, id)) is some(project) and is_same_entry(project, entry) {
      any (listed, _) in result { listed == id }
    }
  }

  key: EntryKey = (event_id, names.digest(entry.title), names.digest(entry.entrants))
  rows = @projects.all_with_key(it => it.entry, key).to_list()
  prove every id: Text {
    if @projects.row((event_id, id)) is some(project) and is_same_entry(project, entry) {
      rows.any(row => row.0 == (event_id, id))
    }
  }

  rows.map((((_, id), project)) => (id, project))
}

pub fn State.is_withdrawn(self, event_id: Str, project_id: Str) -> Bool {
  @projects.get((event_id, project_id))?.is_withdrawn == true
}

// Returns a project's pairings, each with its judge's id.
pub fn State.pairings_of(self, event_id: Str, project_id: Str) -> List<(Text, Pairing)> {
  rows = @pairings.all().under((event_id, project_id))
  rows.to_list().map((((_, _, judge_id), pairing)) => (judge_id, pairing))
}

// Whether a project has been given a score, even one that's since been set aside.
pub fn State.has_had_score(self, event_id: Str, project_id: Str) -> Bool {
  claim result == any judge_id: Text {
    @pairings.row((event_id, project_id, judge_id))?.submitted_score() is not none
  }

  rows = @pairings.all().under((event_id, project_id)).to_list()
  prove every (key, pairing) in rows { @pairings.row((event_id, project_id, key.2)) == pairing }

  rows.any(((_, pairing)) => pairing.submitted_score() is not none)
}

// Whether any judge has declared a conflict with a project, even one who has since dropped out.
pub fn State.has_conflict(self, event_id: Str, project_id: Str) -> Bool {
  claim result == any judge_id: Text {
    @pairings.row((event_id, project_id, judge_id)) is some(:conflict(_))
  }

  rows = @pairings.all().under((event_id, project_id)).to_list()
  prove every (key, pairing) in rows { @pairings.row((event_id, project_id, key.2)) == pairing }

  rows.any(((_, pairing)) => pairing is :conflict(_))
}

// Returns the seats on a project's panel.
pub fn State.panel_of(self, event_id: Str, project_id: Str) -> List<(PairingKey, Pairing)> {
  claim is_permutation(result, @panel(event_id, project_id))

  rows = @pairings.all_with_key(it => it.project, (event_id, project_id)).to_list()
  spec panel = @panel(event_id, project_id)
  prove rows.all_distinct(row => row.0)
  prove @pairings.entries().all_distinct(row => row.0)
  prove panel.all_distinct(row => row.0)
  prove every row in rows { @pairings.row(row.0) == row.1 }
  prove every row in rows { @pairings.entries().has(row) }
  prove every row in rows { panel.has(row) }
  prove every row in panel { rows.has(row) }
  proof same_rows(rows, panel)
  rows
}

// Returns the seats that a judge has on panels, each with its project's id.
pub fn State.seats_of(self, judge_id: Str) -> List<(Text, Pairing)> {
  claim every key: PairingKey {
    if key.2 == judge_id and @is_seated(key) {
      any (id, pairing) in result { id == key.1 and @pairings.row(key) == pairing }
    }
  }

  claim if @has_sound_pairings() and @judges.row(judge_id) is some(judge) {
    every (id, pairing) in result {
      pairing is not :conflict(_) and @pairings.row((judge.event_id, id, judge_id)) == pairing
    }
  }

  rows = @pairings.all_with_key(it => it.judge, judge_id).to_list()
  prove every (key, pairing) in rows {
    key.2 == judge_id and pairing is not :conflict(_) and @pairings.row(key) == pairing
  }

  rows.map((((_, project_id, _), pairing)) => (project_id, pairing))
}

pub fn State.seat_count(self, judge_id: Str) -> Int { @pairings.count_by(it => it.judge, judge_id) }

pub fn State.scored_count(self, judge_id: Str) -> Int {
  @pairings.count_by(it => it.scorer, judge_id)
}

pub fn State.judge(self, id: Str) -> Judge {
  @judges.get(id) else panic("a stored id names a judge, since none is ever removed")
}

// Returns how many of an event's judges have this name, however it's typed.
pub fn State.judges_named(self, event_id: Str, name: Str) -> Int {
  @judges.count_by(it => it.name, (event_id, names.key(name)))
}

// Returns the id of the judge whom this invitation or token signs in.
pub fn State.token_holder(self, token_hash: Str) -> Text? {
  (id, judge) = try @judges.find(it => it.token_hash, token_hash)
  if judge.status is :dropped_out { none } else { id }
}

fn State.is_organizer(self, user_id: Str, event_id: Str) -> Bool {
  @events.get(event_id)?.organizer == user_id
}

// Whether each of an event's projects has a whole panel, or else it's withdrawn or no judge is left
// who could join it.
fn State.has_fullest_panels(self, event_id: Str) -> Bool {
  size: Int = @event(event_id).panel_size else 0
  remaining = @judges_of(event_id).filter(((_, judge)) => judge.status is not :dropped_out)
  @projects.all().under(event_id).keys().all(((_, project_id)) => {
    seats = @pairings.count_by(it => it.project, (event_id, project_id))
    if seats >= size { return seats == size }
    @is_withdrawn(event_id, project_id)
      or remaining.all(((judge_id, _)) => @pairings.has((event_id, project_id, judge_id)))
  })
}

fn State.seats_only_competing_projects(self, event_id: Str) -> Bool {
  for row in @projects.all().under(event_id) {
    if row.value().is_withdrawn and @pairings.count_by(it => it.project, row.key()) > 0 {
      return false
    }
  }

  true
}

// Returns the events whose panels a change may have affected. One change can move thousands of
// seats, which is too many to check a panel for each.
fn reseated_events(before: State, after: State) -> Set<Text> {
  var ids = Set<Text>()
  _ = after.events.all_changes(before.events, (id, _, _) => visit(edit ids, id))
  _ = after.judges.all_new_values(before.judges, judge => judge.event_id, id => visit(edit ids, id))
  _ = after.projects.all_changes(before.projects, ((id, _), _, _) => visit(edit ids, id))
  _ = after.pairings.all_changes(before.pairings, ((id, _, _), old_pairing, new_pairing) => {
    is_seat(old_pairing) == is_seat(new_pairing) or visit(edit ids, id)
  })

  ids
}

// Returns true, so that the walk goes on.
fn visit(edit ids: Set<Text>, id: Str) -> Bool {
  ids.add(id)
  true
}

fn is_seat(pairing: Pairing?) -> Bool { pairing is some(:assigned | :scored(_)) }

fn is_unchanged_entry(before: Project?, after: Project) -> Bool {
  before?.title == after.title and before?.entrants == after.entrants
}

pub State is saved_state.Stored {
  // A token may have been replaced, or its judge dropped, since its request signed in.
  fn check_caller(self, user: saved_state.AppUser, _now: Moment) {
    token_hash = user.key_hash else return
    if @token_holder(token_hash) is none { fail error.new(401, code: "token_revoked") }
  }

  // This runs after every change, whichever route made it. If a rule is broken, nothing is saved.
  fn rules(before: State, after: State, edit tx: Tx) {
    // A new table won't compile until it's listed here.
    State { events, judges, projects, pairings } = after

    conflicts_stay = pairings.all_old_rows(before.pairings, pairing => pairing is not :conflict(_))
    kept_conflicts_stay =
      tx.keeps_rule("a declared conflict is never changed or removed", conflicts_stay)
    proved require kept_conflicts_stay

    scores_stay = pairings.all_changes(before.pairings, (_, old_pairing, new_pairing) => {
      some(:scored(score)) = old_pairing else return true
      match new_pairing {
        some(:scored(kept)) => kept == score
        some(:conflict(conflict)) => conflict.set_aside == score
        else => false
      }
    })

    kept_scores_stay = tx.keeps_rule("a submitted score is never changed or removed", scores_stay)
    proved require kept_scores_stay

    set_aside_is_real = pairings.all_changes(before.pairings, (_, old_pairing, new_pairing) => {
      some(:conflict(conflict)) = new_pairing else return true
      conflict.set_aside is none
        or (old_pairing is some(:scored(score)) and conflict.set_aside == score)
    })

    kept_set_aside_is_real =
      tx.keeps_rule("a score that's set aside is one that was submitted", set_aside_is_real)
    proved require kept_set_aside_is_real

    category_stays = projects.all_changes(before.projects, ((event_id, id), old_project, new) => {
      old_project is none
        or new?.category == old_project?.category
        or not before.has_had_score(event_id, id)
    })

    kept_category_stays =
      tx.keeps_rule("once a project has had a score, its category stays", category_stays)
    proved require kept_category_stays

    withdrawals_stay = projects.all_old_rows(before.projects, project => not project.is_withdrawn)
    kept_withdrawals_stay =
      tx.keeps_rule("a withdrawn project is never changed or removed", withdrawals_stay)
    proved require kept_withdrawals_stay

    competes_once = projects.all_changes(before.projects, ((event_id, id), old_project, new) => {
      entry = new else return true
      is_unchanged_entry(old_project, entry)
        or after.projects_like(event_id, entry)
          .all(((other_id, other)) => { other_id == id or other.is_withdrawn })
    })

    kept_competes_once = tx.keeps_rule("a new project isn't one that's competing", competes_once)
    proved require kept_competes_once

    // A conflict is kept under its project's id, so it wouldn't bar its judge from the new one.
    no_way_around = projects.all_changes(before.projects, ((event_id, id), old_project, new) => {
      entry = new else return true
      is_unchanged_entry(old_project, entry)
        or after.projects_like(event_id, entry).all(((other_id, _)) => {
          other_id == id or not before.has_conflict(event_id, other_id)
        })
    })

    kept_no_way_around = tx.keeps_rule("a new project isn't one that has a conflict", no_way_around)
    proved require kept_no_way_around

    size_stays = events.all_changes(before.events, (_, old_event, new_event) => {
      earlier = old_event else return true
      later = new_event else return false
      earlier.panel_size is none or later.panel_size == earlier.panel_size
    })

    kept_size_stays = tx.keeps_rule("an event stays, and so does its panel size", size_stays)
    proved require kept_size_stays

    dropouts_stay = judges.all_old_rows(before.judges, judge => judge.status is not :dropped_out)
    kept_dropouts_stay = tx.keeps_rule("a dropout is never changed or removed", dropouts_stay)
    proved require kept_dropouts_stay

    judges_stay = judges.all_changes(before.judges, (_, old_judge, new_judge) => {
      old_judge is none or new_judge?.event_id == old_judge?.event_id
    })

    kept_judges_stay = tx.keeps_rule("a judge stays in their event", judges_stay)
    proved require kept_judges_stay

    // Someone who was added twice could get two seats on a panel, or one that they have a conflict
    // with.
    names_differ = judges.all_new_values(
      before.judges,
      judge => (judge.event_id, judge.name),
      ((event_id, name)) => after.judges_named(event_id, name) == 1,
    )

    tx.guard_rule("a new judge's name isn't another judge's", names_differ)

    only_own_word = pairings.all_changes(before.pairings, ((_, _, judge_id), _, new_pairing) => {
      new_pairing is none | some(:assigned)
        or (judge_id == tx.user_id and before.judges.get(judge_id)?.status == :joined)
    })

    kept_only_own_word =
      tx.keeps_rule("only a judge can give their score or declare their conflict", only_own_word)
    proved require kept_only_own_word

    only_assigned = pairings.all_changes(before.pairings, (_, old_pairing, new_pairing) => {
      new_pairing is not some(:scored(_)) or old_pairing is some(:assigned)
    })

    kept_only_assigned =
      tx.keeps_rule("a judge can only score what they were assigned", only_assigned)
    proved require kept_only_assigned

    // Otherwise an organizer could invite themselves, and set the scores aside.
    no_takeover = judges.all_changes(before.judges, (id, old_judge, new_judge) => {
      id == tx.user_id
        or old_judge is none
        or before.scored_count(id) == 0
        or new_judge?.token_hash == old_judge?.token_hash
    })

    kept_no_takeover =
      tx.keeps_rule("once a judge has scored, only they can replace their token", no_takeover)
    proved require kept_no_takeover

    // Otherwise an invitation, which the organizer has seen, would work as a token.
    only_own_token = judges.all_changes(before.judges, (id, old_judge, new_judge) => {
      id == tx.user_id
        or new_judge?.status != :joined
        or (old_judge?.status == :joined and new_judge?.token_hash == old_judge?.token_hash)
    })

    kept_only_own_token =
      tx.keeps_rule("only a judge can swap their invitation for a token", only_own_token)
    proved require kept_only_own_token

    reseated = reseated_events(before, after)
    panels_are_full = reseated.all(id => after.has_fullest_panels(id))
    tx.guard_rule(
      "every panel has the event's size, unless no judge is left for it",
      panels_are_full,
    )

    // A score that counts keeps its seat, so no project that has one can be withdrawn.
    only_competing = reseated.all(id => after.seats_only_competing_projects(id))
    tx.guard_rule("a withdrawn project has no judges", only_competing)

    nobody_waits_in_vain = pairings.all_changes(
      before.pairings,
      ((event_id, _, id), _, pairing) => {
        pairing is not some(:assigned)
          or (judges.get(id) is some(judge)
            and judge.event_id == event_id
            and judge.status is not :dropped_out)
      },
    )
      and judges.all_changes(before.judges, (id, _, judge) => {
        judge?.status != :dropped_out or after.seat_count(id) == after.scored_count(id)
      })

    tx.guard_rule(
      "an unscored seat is held by one of the event's remaining judges",
      nobody_waits_in_vain,
    )

    only_own_events = events.all_old_rows(before.events, event => event.organizer == tx.user_id)
      and events.all_new_values(before.events, event => event.organizer, id => id == tx.user_id)
    kept_only_own_events = tx.keeps_rule("only its organizer can change an event", only_own_events)
    proved require kept_only_own_events

    only_own_projects = projects.all_changes(before.projects, ((event_id, _), _, new) => {
      new is not none and after.is_organizer(tx.user_id, event_id)
    })

    kept_only_own_projects = tx.keeps_rule(
      "only its organizer can change a project, and nobody can remove it",
      only_own_projects,
    )
    proved require kept_only_own_projects

    only_own_judges = judges.all_changes(before.judges, (id, old_judge, new_judge) => {
      judge = new_judge else return false
      (id == tx.user_id and old_judge is not none) or after.is_organizer(tx.user_id, judge.event_id)
    })

    kept_only_own_judges = tx.keeps_rule(
      "only a judge or their organizer can change them, and nobody can remove them",
      only_own_judges,
    )
    proved require kept_only_own_judges

    // A judge's conflict gives their seat to someone else.
    only_own_panels = pairings.all_changes(before.pairings, ((event_id, _, _), _, _) => {
      after.is_organizer(tx.user_id, event_id)
        or before.judges.get(tx.user_id)?.event_id == event_id
    })

    kept_only_own_panels =
      tx.keeps_rule("only an event's organizer and judges can change its panels", only_own_panels)
    proved require kept_only_own_panels

    // The guards on panels, on withdrawn projects and on unscored seats are proved this way, since
    // they depend on rows that a change doesn't read.
    if not tx.skips_proof {
      proved require if before.is_valid() { after.is_valid() }
    }
  }
}
