// Tests of how categories decide who is seated.
import server/scenarios
import ./fair { Fair, column, error_of, science_fair, with_server }

with scenarios

fn experts(fair: Fair) -> List<Int> { column<Int>(fair.get("/progress"), "projects", "experts") }
fn workloads(fair: Fair) -> List<Int> { column<Int>(fair.get("/progress"), "judges", "waiting") }
fn without_expert(fair: Fair) -> Int { fair.get("/progress").int_at("without_expert") }

test "two experts are spread over all four projects" {
  with_server(() => {
    fair = science_fair()
    for title in ["A", "B", "C", "D"] { _ = fair.add_project(title, "Physics") }
    for name in ["Cy", "Di"] { _ = fair.add_judge(name, ["Physics"]) }
    for name in ["Ed", "Flo"] { _ = fair.add_judge(name) }
    expect without_expert(fair) == 4

    expect fair.assign(2).status() == 200
    expect workloads(fair) == [2, 2, 2, 2] and experts(fair) == [1, 1, 1, 1]
    expect without_expert(fair) == 0
  })
}

test "an expert on every panel comes before more seats for experts" {
  with_server(() => {
    fair = science_fair()
    (a, b) = (fair.add_project("A", "Physics"), fair.add_project("B", "Biology"))
    _ = fair.add_project("C", "Chemistry")
    _ = fair.add_judge("Cy", ["Physics", "Biology"])
    _ = fair.add_judge("Di", ["Biology"])
    for name in ["Ed", "Flo"] { _ = fair.add_judge(name, ["Chemistry"]) }
    for name in ["Gus", "Hal"] { _ = fair.add_judge(name).declare_conflict(b) }

    expect fair.assign(2).status() == 200
    expect workloads(fair) == [1, 1, 1, 1, 1, 1] and experts(fair) == [1, 1, 1]
    expect fair.panel(a).starts_with("Cy ")
  })
}

test "assigning again swaps seats to gain an expert, unless a score would make that uneven" {
  has_scored = each(false, true)
  with_server(() => {
    fair = science_fair()
    projects = [fair.add_project("A", "Physics"), fair.add_project("B", "Biology")]
    (cy, _) = (fair.add_judge("Cy"), fair.add_judge("Di"))
    expect fair.assign(1).status() == 200
    expect projects.map(id => fair.panel(id)) == ["Cy", "Di"]

    expect fair.set_categories(cy, ["Biology"]).status() == 200
    expect projects.map(id => fair.panel(id)) == ["Cy", "Di"] and without_expert(fair) == 2

    if has_scored { expect cy.score(projects[0], 80).status() == 201 }
    for _ in 0..2 {
      expect fair.assign(1).status() == 200
      expect projects.map(id => fair.panel(id)).join(" ")
        == if has_scored { "Cy Di" } else { "Di Cy" }
      expect without_expert(fair) == if has_scored { 2 } else { 1 }
    }
  })
}

test "an empty seat goes to an expert, unless another judge has less work" {
  with_server(() => {
    fair = science_fair()
    (a, cy) = (fair.add_project("A", "Physics"), fair.add_judge("Cy"))
    expect fair.assign(1).status() == 200
    _ = (fair.add_judge("Di"), fair.add_judge("Ed", ["Physics"]))
    expect fair.panel(a) == "Cy"

    expect fair.drop_out(cy).status() == 200
    expect fair.panel(a) == "Ed"
    expect fair.panel(fair.add_project("B", "Physics")) == "Di" and without_expert(fair) == 1
    expect error_of(fair.set_categories(cy, ["Physics"])) == (409, "dropped_out")
  })
}

test "a panel whose expert scored and dropped out doesn't need another" {
  with_server(() => {
    fair = science_fair()
    (a, b) = (fair.add_project("A", "Physics"), fair.add_project("B", "Physics"))
    (cy, _) = (fair.add_judge("Cy", ["Physics"]), fair.add_judge("Di"))
    expect fair.assign(2).status() == 200
    _ = cy.score(a, 80)
    _ = (fair.add_judge("Ed"), fair.add_judge("Flo"))
    expect fair.drop_out(cy).status() == 200

    _ = fair.add_judge("Gus", ["Physics"])
    expect fair.assign(2).status() == 200
    expect experts(fair) == [1, 1] and fair.panel(b).ends_with("Gus")
  })
}

test "a category with too few experts gets one on each panel, and a late one takes 12 seats" {
  set_time_limit(120s)
  with_server(() => {
    fair = science_fair()
    for (category, projects, judges) in [
      ("Biology", 60, 6),
      ("Chemistry", 40, 10),
      ("Physics", 20, 14),
    ] {
      for at in 0..projects { _ = fair.add_project("{category} {at}", category) }
      for at in 0..judges { _ = fair.invite("{category} {at}", [category]) }
    }

    expect fair.assign(3).status() == 200
    expect workloads(fair) == List.filled(30, 12)
    expect without_expert(fair) == 0 and experts(fair).sum() == 252

    _ = fair.invite("Late", ["Biology"])
    expect fair.assign(3).status() == 200
    expect workloads(fair)[30] == 12
    expect without_expert(fair) == 0 and experts(fair).sum() == 264
  })
}
