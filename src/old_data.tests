// Opens data that has names and projects which would now be refused. The files in old_data/ are the
// journal that the program wrote at commit 390b794, without its padding. It has two events of
// Ann's.
import json
import server/scenarios
import ./fair {
  Fair, TestJudge, bad_field, column, error_of, organizer, with_saved_server, with_token,
}
import ./typist { Typist }

with scenarios

const files = embed "old_data/"

fn saved_event(at: Int) -> Fair {
  ann = organizer("ann")
  Fair { organizer: ann, path: "/events/{ann.get("/events").text_at("events.{at}.id")}" }
}

// The first event hasn't been assigned, and has Volcano by Lu Chen twice.
const categories: List<Text> = ["Women's Health", "Womens Health", "?"]

const invitations: List<(Text, Text)> = [
  ("Di O'Neil", "f1abb3ace080c2433ea84269d77d5272"),
  ("Di ONeil", "e3e4cd98fec324c1fbf56e662925291a"),
]

test "a saved event keeps its pairs, and can be run to the end" {
  with_saved_server(files, () => {
    fair = saved_event(0)
    expect fair.get("/categories").json_at("categories") == `["Women's Health","Womens Health","?"]`
    expect column<Text>(fair.get("/judges"), "judges", "name") == ["Di O'Neil", "Di ONeil"]
    expect column<Text>(fair.get("/progress"), "projects", "title") == ["Volcano", "Volcano"]
    expect error_of(fair.invite("Di O Neil")) == (409, "name_taken")
    third = fair.enter_by("Volcano", "Lu Chen")
    expect error_of(third) == (409, "already_entered")
    expect column<Text>(fair.get("/progress"), "projects", "id").has(third.text_at("project_id"))

    for at, name in categories { expect fair.enter("P{at}", name).text_at("category") == name }

    judges = invitations.map(((name, invitation)) => {
      joined = with_token(name, invitation).post("/me/token", "")
      TestJudge { id: joined.text_at("id"), client: with_token(name, joined.text_at("token")) }
    })

    expect fair.assign(1).status() == 200
    for judge in judges {
      expect judge.assignments().size is 2 | 3
      for id in judge.assignments() { expect judge.score(id, 80).status() == 201 }
      expect fair.drop_out(judge).status() == 200
    }

    standings = fair.get("/standings")
    expect standings.json_at("is_complete") == "true" and standings.int_at("standings.size") == 5
  })
}

test "a saved category is picked by its exact name, and not by a blank or a spelling that fits two" {
  with_saved_server(files, () => {
    fair = saved_event(0)
    project = fair.add_project("A")
    judge = fair.add_judge("Cy")
    for at, name in categories {
      expect fair.set_category(project, name).text_at("category") == name
      for reply in [fair.invite("J{at}", [name]), fair.set_categories(judge, [name])] {
        expect reply.json_at("categories") == json.encode([name])
      }
    }

    expect fair.set_categories(judge, categories.reversed()).json_at("categories")
      == json.encode(categories)

    unclear: Text = each("WOMENS HEALTH", "Women’s Health", "", "--")
    for refused in [fair.enter("B", unclear), fair.set_category(project, unclear)] {
      expect bad_field(refused) == "category"
    }

    for refused in [fair.invite("Ed", [unclear]), fair.set_categories(judge, ["?", unclear])] {
      expect bad_field(refused) == "categories"
    }
  })
}

test "no blank picks a saved category, unless it's that one's exact name" (seed: u64) {
  with_saved_server(files, () => {
    fair = saved_event(0)
    var typist = Typist(seed)
    for at, text in [typist.blank(), typist.just_punctuation()] {
      for reply in [fair.enter("P{at}", text), fair.invite("J{at}", [text])] {
        expect reply.status() == if text == "?" { 201 } else { 400 }
      }
    }
  })
}

// The second event's name is a zero-width space, and so are the title and the entrants of its first
// project, which the judge "?" has scored. Cy declared a conflict with that and with A by Lu Chen,
// which was then withdrawn and entered again.
test "a saved event keeps its blank names and its scores" {
  with_saved_server(files, () => {
    fair = saved_event(1)
    expect fair.get("").text_at("name") == "\u{200b}"
    expect fair.get("/categories").json_at("categories") == `["C#","?"]`
    expect column<Text>(fair.get("/judges"), "judges", "name") == ["?", "Cy"]
    expect fair.assign(1).status() == 200

    judge_id = fair.get("/judges").text_at("judges.0.id")
    expect fair.post("/judges/{judge_id}/categories", `{"categories":["c#"]}`).status() == 200

    standings = fair.get("/standings")
    expect column<Text>(standings, "standings", "title") == ["\u{200b}", "A"]
    expect column<Text>(standings, "standings", "category") == ["?", "C#"]
    shown = fair.get("/projects/{standings.text_at("standings.0.project_id")}")
    expect shown.text_at("entrants") == "\u{200b}" and shown.int_at("panel.0.score") == 87
  })
}

test "a saved project that was entered again despite a conflict isn't entered a third time" {
  with_saved_server(files, () => {
    fair = saved_event(1)
    second = fair.get("/progress").text_at("projects.1.id")
    expect fair.enter_by("A", "Lu Chen").text_at("project_id") == second

    expect fair.withdraw(second).status() == 200
    first = fair.enter_by("A", "Lu Chen").text_at("project_id")
    expect fair.get("/projects/{first}").text_at("conflicts.0.judge") == "Cy"
  })
}
