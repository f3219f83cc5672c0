// Tests of which names match and which are blank, first by their keys and then through the routes.
import server/scenarios
import ./fair { Fair, bad_field, error_of, named, organizer, with_server }
import ./typist { Typist }

test "two names have one key just if they're the same name" (seed: u64) {
  var typist = Typist(seed), plain_by_key = Map<Text, Text>(), key_by_plain = Map<Text, Text>()
  for _ in 0..200 {
    name = typist.draw()
    found = key(typist.typed(name))
    expect plain_by_key.get_or_insert(found, name.plain) == name.plain
    expect key_by_plain.get_or_insert(name.plain, found) == found
  }
}

// Returns all of Unicode's spaces and punctuation, and the three marks for an apostrophe.
fn all_gaps() -> List<Char> {
  var gaps = "\u{b4}\u{2bc}`".char_list()
  for code in 0..0x20000 {
    char = Char.of(u32(code)) else continue
    if char.is_space() or unicode.category(char).label.starts_with("P") { gaps.push(char) }
  }

  gaps
}

test "any space or punctuation is left out, but keeps two digits apart" {
  for gap in all_gaps() {
    expect key("{gap}Di {gap}Neil 1{gap}") == key("DiNeil1")
    expect key("1{gap}2") == key("1 2") and key("1{gap}2") != key("12")
  }
}

test "of all spaces and punctuation, just a # counts when it's straight after a letter" {
  expect all_gaps().filter(gap => key("C{gap}") != key("C")) == "#﹟＃".char_list()
}

test "a judge can't be added again under a name that's only typed differently" with scenarios {
  (name, again) = each(
    ("Cy Young", "Cy\u{a0}Young"),
    ("Cy Young", "Cy  Young"),
    ("Cy Young", "Cy Young\u{200e}"),
    ("Di O'Neil", "Di O’Neil"),
    ("Işık", "IŞIK"),
    ("J.R. Smith", "JR Smith"),
    ("Min-jun Kim", "Minjun Kim"),
    ("山田 太郎", "山田太郎"),
    ("Judge #1", "Judge 1"),
  )
  with_server(() => {
    fair = Fair("ann")
    _ = fair.add_judge(name)
    expect fair.invite(again).status() == 409
  })
}

test "a judge can't get around their conflict by how their apostrophe is typed" with scenarios {
  with_server(() => {
    fair = Fair("ann")
    expect fair.add_judge("Di O'Neil").declare_conflict(fair.add_project("A")).status() == 204
    for apostrophe in ["", " ", "\u{b4}", "\u{2bc}", "`"] {
      expect error_of(fair.invite("Di O{apostrophe}Neil")) == (409, "name_taken")
    }

    expect error_of(fair.assign(1)) == (409, "not_enough_judges")
    for name in ["José", "Jose"] { expect fair.invite(name).status() == 201 }
  })
}

test "a category's spaces and punctuation make no difference, unless they part two digits"
    with scenarios {
  with_server(() => {
    fair = Fair("ann")
    for name in ["Women's Health", "Grades 1-2", "Grades 12"] {
      expect fair.add_category(name).status() == 201
    }

    for name in ["Womens Health", "grades 1 - 2"] {
      expect error_of(fair.add_category(name)) == (409, "name_taken")
    }

    expect fair.enter("A", "womens health").text_at("category") == "Women's Health"
    expect fair.enter("B", "Grades 1/2").text_at("category") == "Grades 1-2"
    expect fair.enter("C", "grades12").text_at("category") == "Grades 12"
  })
}

test "C# isn't C" with scenarios {
  with_server(() => {
    fair = Fair("ann")
    expect fair.add_category("C").status() == 201
    expect bad_field(fair.enter("A", "C#")) == "category"
    expect bad_field(fair.invite("Cy", ["C#"])) == "categories"

    for name in ["C#", "C++"] { expect fair.add_category(name).status() == 201 }
    expect fair.enter("A", "c#").text_at("category") == "C#"
    expect fair.enter("B", "c").text_at("category") == "C"
  })
}

test "a judge or a category is refused just if it has another's name" (seed: u64) with scenarios {
  with_server(() => {
    fair = Fair("ann")
    var typist = Typist(seed), added = Set<Text>()
    for _ in 0..8 {
      name = typist.draw()
      for _ in 0..2 {
        typed = typist.typed(name)
        is_new = added.add(name.plain)
        for reply in [fair.invite(typed), fair.add_category(typed)] {
          expect if is_new { reply.status() == 201 } else { error_of(reply) == (409, "name_taken") }
        }
      }
    }
  })
}

test "a project or a judge is put in just the category that was named" (seed: u64) with scenarios {
  with_server(() => {
    fair = Fair("ann")
    var typist = Typist(seed), added = Map<Text, Text>()  // by their plain spellings
    for _ in 0..12 {
      name = typist.draw()
      typed = typist.typed(name)
      if fair.add_category(typed).status() == 201 { added[name.plain] = typed }
    }

    for at in 0..12 {
      name = typist.draw()
      project = fair.enter("P{at}", typist.typed(name))
      judge = fair.invite("J{at}", [typist.typed(name)])
      if added.get(name.plain) is some(category) {
        expect project.text_at("category") == category
        expect judge.int_at("categories.size") == 1 and judge.text_at("categories.0") == category
      } else {
        expect project.status() == 400 and judge.status() == 400
      }
    }
  })
}

test "a name has 1 to 200 characters" with scenarios {
  with_server(() => {
    ann = organizer("ann")
    expect ann.post("/events", named(" ")).status() == 400
    expect ann.post("/events", named("é".repeat(200))).status() == 201
    expect ann.post("/events", named("é".repeat(201))).status() == 400
  })
}

test "a blank isn't a name" with scenarios {
  with_server(() => {
    fair = Fair("ann")
    for (refused, field) in [
      (fair.add_category("?"), "name"),
      (fair.invite("?"), "name"),
      (fair.post("/projects", `{"title":"\u200b","entrants":"Lu"}`), "title"),
      (fair.post("/projects", `{"title":"A","entrants":"\u200b"}`), "entrants"),
      (fair.organizer.post("/events", named("\u{200b}")), "name"),
    ] {
      expect bad_field(refused) == field
    }

    expect fair.enter("?").status() == 201
    expect fair.add_category("🚀").status() == 201
  })
}

test "every name needs something to see, and a judge's or a category's something to compare" (
  seed: u64,
) with scenarios {
  with_server(() => {
    fair = Fair("ann")
    var typist = Typist(seed)
    name = typist.draw()
    for (text, is_seen, is_compared) in [
      (typist.blank(), false, false),
      (typist.just_punctuation(), true, false),
      (typist.blank() + typist.typed(name), true, true),
    ] {
      for (reply, field, is_accepted) in [
        (fair.organizer.post("/events", named(text)), "name", is_seen),
        (fair.enter_by(text, "Lu"), "title", is_seen),
        (fair.enter_by("A", text), "entrants", is_seen),
        (fair.invite(text), "name", is_compared),
        (fair.add_category(text), "name", is_compared),
      ] {
        expect if is_accepted { reply.status() == 201 } else { bad_field(reply) == field }
      }
    }
  })
}
