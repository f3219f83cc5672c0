// Works out averages and ranks from the scores that have been received.
import ./state { Name, PanelSize, Score }

pub type Average = Decimal(2)

// One project's result so far. It has no average until it has a score.
pub data Tally { received: Int, average: Average?, is_complete: Bool }

spec fn received(seats: [Score?]) -> Int { seats.count(seat => seat is not none) }
spec fn points(seats: [Score?]) -> Int { seats.sum(seat => seat else 0) }

// `seats` has each panel member's score, or none if it's missing. An event has no `panel_size`
// until it's assigned.
pub fn tally(seats: [Score?], panel_size: PanelSize?) -> Tally {
  claim result.received == received(seats)
  claim result.is_complete == (panel_size is some(size) and received(seats) == size)
  claim (result.average is none) == (received(seats) == 0)

  // It's the mean of the scores received, to the nearest hundredth.
  claim if result.average is some(average) {
    2 * (average.units * received(seats) - 100 * points(seats)).abs() <= received(seats)
  }

  // Waiting for a judge never drags a project below the worst score that it was really given.
  claim every worst: Score {
    if result.average is some(average) and seats.all(seat => (seat else worst) >= worst) {
      average.units >= 100 * worst
    }
  }

  var total = 0, count = 0
  for seat in seats {
    score = seat else continue
    total += score
    count += 1
  }

  Tally {
    received: count,
    average: if count == 0 { none } else { Average(total).div(count, :half_up) },
    is_complete: panel_size is some(size) and count == size,
  }
}

// Equal averages share a rank, as in 1, 2, 2, 4. Comparing rounded averages loses nothing, since
// two means of up to ten scores are either equal or over a hundredth apart.
pub fn rank(project: Tally, all: [Tally]) -> Int? {
  claim (result is none) == (project.average is none)

  own = try project.average
  1 + all.count(other => other.average is some(average) and average > own)
}

// Ranks a project among those of its category. `categories` has the category of each of `all`.
pub fn category_rank(at: Size, all: [Tally], categories: [Name?]) -> Int? {
  require categories.size == all.size, at < all.size
  claim (result is none) == (categories[at] is none or all[at].average is none)
  claim if result is some(place) and all[at].average is some(own) {
    place
      == 1 + range_list(0, all.size).count(other => {
        categories[other] == categories[at]
          and all[other].average is some(average)
          and average > own
      })
  }

  if categories[at] is none { return none }
  var rivals = List<Tally>()
  for other, category in categories {
    invariant if all[at].average is some(own) {
      rivals.count(rival => rival.average is some(average) and average > own)
        == range_list(0, other).count(i => {
          categories[i] == categories[at] and all[i].average is some(average) and average > own
        })
    }

    if category == categories[at] { rivals.push(all[other]) }
  }

  rank(all[at], rivals)
}

pub proof fn ranks_follow_averages(a: Tally, b: Tally, all: [Tally]) {
  require all.has(a), all.has(b)
  claim if a.average == b.average { rank(a, all) == rank(b, all) }
  claim if (a.average, b.average) is (some(higher), some(lower)) and higher > lower {
    rank(a, all) is some(first) and rank(b, all) is some(second) and first < second
  }
}
