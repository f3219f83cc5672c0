test "a missing score is left out, and a zero counts" {
  expect tally([80, none, 91], 3) == Tally { received: 2, average: 85.5, is_complete: false }
  expect tally([80, 0, 91], 3) == Tally { received: 3, average: 57, is_complete: true }
  expect tally([none, none], 2) == Tally { received: 0, average: none, is_complete: false }
}

test "a project with an empty seat, or no panel yet, is incomplete" {
  expect not tally([80], 2).is_complete
  expect not tally([], none).is_complete
}

test "ties share a rank, and a project with no score has none" {
  all = [tally([70, 90], 2), tally([none], 2), tally([80], 2), tally([0], 2), tally([81], 2)]
  expect all.map(project => rank(project, all)) == [2, none, 2, 4, 1]
}

test "rounding never makes or breaks a tie" {
  // For each average, the exact mean in 2,520ths, which 1 to 10 divide.
  var means = Map<Int, Int>()
  for count in 1..=10 {
    for total in 0..=100 * count {
      seats = List<Score?>.filled_by(count, at => Score.of((total + at) / count))
      average = tally(seats, 10).average else panic("it has scores")
      exact = total * 2_520 / count
      expect means.get_or_insert(average.units, exact) == exact
    }
  }

  expect Set.of(means.values()).size == means.size
}
