// Looks up stored rows, for the routes and the rules.
part of state

pub fn State.event(self, id: Str) -> Event {
  @events.get(id) else panic("a stored id names an event, since none is ever removed")
}

// Returns an event's judges and their ids, in the order that they were added.
pub fn State.judges_of(self, event_id: Str) -> List<(Text, Judge)> {
  claim result.all_distinct(((id, _)) => id)
  claim every (id, judge) in result { @judges.row(id) == judge and judge.event_id == event_id }
  claim every id: Text {
    if @judges.row(id)?.event_id == event_id {
      any (listed, _) in result { listed == id }
    }
  }

  @judges.all_with_key(it => it.event, event_id).to_list()
}

// The same for its projects, apart from those that are withdrawn.
pub fn State.competing_projects(self, event_id: Str) -> List<(Text, Project)> {
  claim result.all_distinct(((id, _)) => id)
  claim every (id, project) in result {
    @projects.row((event_id, id)) == project and not project.is_withdrawn
  }

  claim every id: Text {
    if @is_competing(event_id, id) {
      any (listed, _) in result { listed == id }
    }
  }

  var projects =
    @projects.all().under(event_id).to_list().map((((_, id), project)) => (id, project))
  prove projects.all_distinct(((id, _)) => id)
  prove every (id, project) in projects { @projects.row((event_id, id)) == project }
  prove every id: Text {
    if @has_project(event_id, id) {
      any (listed, _) in projects { listed == id }
    }
  }

  projects.retain(((_, project)) => not project.is_withdrawn)
  projects
}

pub fn State.project(self, event_id: Str, id: Str) -> Project {
  @projects.get((event_id, id))
    else panic("a stored id names a project, since none is ever removed")
}

// Returns an event's projects that have this one's title and entrants, however they're typed, even
// those that are withdrawn.
pub fn State.projects_like(self, event_id: Str, entry: Project) -> List<(Text, Project)> {
  claim every (id, project) in result {
    @projects.row((event_id, id)) == project and is_same_entry(project, entry)
  }

  claim every id: Text {
    if @projects.row((event_id, id)) is some(project) and is_same_entry(project, entry) {
      any (listed, _) in result { listed == id }
    }
  }

  key: EntryKey = (event_id, names.digest(entry.title), names.digest(entry.entrants))
  rows = @projects.all_with_key(it => it.entry, key).to_list()
  prove every id: Text {
    if @projects.row((event_id, id)) is some(project) and is_same_entry(project, entry) {
      rows.any(row => row.0 == (event_id, id))
    }
  }

  rows.map((((_, id), project)) => (id, project))
}

pub fn State.is_withdrawn(self, event_id: Str, project_id: Str) -> Bool {
  @projects.get((event_id, project_id))?.is_withdrawn == true
}

// Returns a project's pairings, each with its judge's id.
pub fn State.pairings_of(self, event_id: Str, project_id: Str) -> List<(Text, Pairing)> {
  rows = @pairings.all().under((event_id, project_id))
  rows.to_list().map((((_, _, judge_id), pairing)) => (judge_id, pairing))
}

// Whether any of a project's pairings passes a test.
fn State.any_pairing(self, event_id: Str, project_id: Str, passes: fn(Pairing) -> Bool) -> Bool {
  claim result == any judge_id: Text {
    @pairings.row((event_id, project_id, judge_id)) is some(pairing) and passes(pairing)
  }

  rows = @pairings.all().under((event_id, project_id)).to_list()
  prove every (key, pairing) in rows { @pairings.row((event_id, project_id, key.2)) == pairing }

  rows.any(((_, pairing)) => passes(pairing))
}

// Whether a project has been given a score, even one that's since been set aside.
pub fn State.has_had_score(self, event_id: Str, project_id: Str) -> Bool {
  claim result == any judge_id: Text {
    @pairings.row((event_id, project_id, judge_id))?.submitted_score() is not none
  }

  @any_pairing(event_id, project_id, pairing => pairing.submitted_score() is not none)
}

// Whether any judge has declared a conflict with a project, even one who has since dropped out.
pub fn State.has_conflict(self, event_id: Str, project_id: Str) -> Bool {
  claim result == any judge_id: Text {
    @pairings.row((event_id, project_id, judge_id)) is some(:conflict(_))
  }

  @any_pairing(event_id, project_id, pairing => pairing is :conflict(_))
}

// Returns the seats on a project's panel.
pub fn State.panel_of(self, event_id: Str, project_id: Str) -> List<(PairingKey, Pairing)> {
  claim is_permutation(result, @panel(event_id, project_id))

  rows = @pairings.all_with_key(it => it.project, (event_id, project_id)).to_list()
  spec panel = @panel(event_id, project_id)
  prove rows.all_distinct(row => row.0)
  prove @pairings.entries().all_distinct(row => row.0)
  prove panel.all_distinct(row => row.0)
  prove every row in rows { @pairings.row(row.0) == row.1 }
  prove every row in rows { @pairings.entries().has(row) }
  prove every row in rows { panel.has(row) }
  prove every row in panel { rows.has(row) }
  proof same_items(rows, panel, row => row.0)
  rows
}

// Returns the seats that a judge has on panels, each with its project's id.
pub fn State.seats_of(self, judge_id: Str) -> List<(Text, Pairing)> {
  claim every key: PairingKey {
    if key.2 == judge_id and @is_seated(key) {
      any (id, pairing) in result { id == key.1 and @pairings.row(key) == pairing }
    }
  }

  claim if @has_sound_pairings() and @judges.row(judge_id) is some(judge) {
    every (id, pairing) in result {
      pairing is not :conflict(_) and @pairings.row((judge.event_id, id, judge_id)) == pairing
    }
  }

  rows = @pairings.all_with_key(it => it.judge, judge_id).to_list()
  prove every (key, pairing) in rows {
    key.2 == judge_id and pairing is not :conflict(_) and @pairings.row(key) == pairing
  }

  rows.map((((_, project_id, _), pairing)) => (project_id, pairing))
}

pub fn State.seat_count(self, judge_id: Str) -> Int { @pairings.count_by(it => it.judge, judge_id) }

pub fn State.scored_count(self, judge_id: Str) -> Int {
  @pairings.count_by(it => it.scorer, judge_id)
}

pub fn State.judge(self, id: Str) -> Judge {
  @judges.get(id) else panic("a stored id names a judge, since none is ever removed")
}

// Returns how many of an event's judges have this name, however it's typed.
pub fn State.judges_named(self, event_id: Str, name: Str) -> Int {
  @judges.count_by(it => it.name, (event_id, names.key(name)))
}

// Returns the id of the judge whom this invitation or token signs in.
pub fn State.token_holder(self, token_hash: Str) -> Text? {
  (id, judge) = try @judges.find(it => it.token_hash, token_hash)
  if judge.status is :dropped_out { none } else { id }
}
