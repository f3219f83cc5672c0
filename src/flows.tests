import random

const node_count = 4

fn balances(links: [Link]) -> List<Int> {
  List.filled_by(node_count, node => {
    links.count(link => link.is_used and link.to == node)
      - links.count(link => link.is_used and link.from == node)
  })
}

fn used_for(aims: [List<Int>], links: [Link]) -> List<Int> {
  aims.map(wanted => wanted.count(at => links[at].is_used))
}

test "aims are met in order, as well as by the best of all flows" (seed: u64) {
  var rng = random.new(seed)
  given = List.filled_by(9, _ => {
    Link { from: rng.below(node_count), to: rng.below(node_count), is_used: rng.below(2) == 0 }
  })

  aims = List.filled_by(3, _ => List.filled_by(9, at => at).filter(_ => rng.below(3) == 0))
  var links = copy given
  for wanted in aims { _ = use_most(edit links, wanted, node_count) }
  expect balances(links) == balances(given)

  for bits in 0..(1 << 9) {
    other = List.filled_by(9, at => Link { ..given[at], is_used: ((bits >> at) & 1) == 1 })
    if balances(other) == balances(given) { expect used_for(aims, other) <= used_for(aims, links) }
  }
}
