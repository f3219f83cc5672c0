// Changes the flow through a network, to meet one aim after another.
import graph

// A link carries one unit or none. Once it's settled, changing that would cost an earlier aim.
pub data Link { from: Int, to: Int, is_used: Bool, is_settled: Bool = false }

// Changes which links are used, so that as many of the `wanted` ones are as can be. Each node's
// inflow and outflow still differ by as much as they did. Then it settles the links that have to
// stay as they are for that.
//
// Returns a price for each node, which shows that no more could be used. Say that a link costs the
// price of its end, less that of its start, and one less if it's wanted. Then of those that weren't
// settled before, none that's used costs more than nothing, and none of the others costs less.
pub fn use_most(edit links: List<Link>, wanted: [Int], node_count: Size) -> List<Int> {
  if wanted.is_empty() { return List.filled(node_count, 0) }

  // Using them all leaves some nodes with too much, and others with too little.
  var is_wanted = List.filled(links.size, false), surpluses = List.filled(node_count, 0)
  for at in wanted {
    is_wanted[at] = true
    edit link = links[at]
    if link.is_used or link.is_settled { continue }
    link.is_used = true
    surpluses[link.to] += 1
    surpluses[link.from] -= 1
  }

  pass_on(edit links, is_wanted, surpluses)
  prices = find_prices(links, is_wanted, node_count)
  for at, edit link in links {
    if prices[link.to] - prices[link.from] != Int(is_wanted[at]) { link.is_settled = true }
  }

  prices
}

// The way that a unit can cross a link, which is backward if it's in use.
fn Link.crossing(self) -> (Int, Int) {
  if @is_used { (@to, @from) } else { (@from, @to) }
}

// Evens out the nodes' surpluses, and gives up as few wanted links as that takes.
fn pass_on(edit links: List<Link>, is_wanted: [Bool], surpluses: [Int]) {
  var edges = List<(Int, Int)>(), costs = List<u32>()
  for at, link in links {
    if link.is_settled { continue }
    edges.push(link.crossing())
    costs.push(u32(Int(is_wanted[at])))
  }

  (source, sink) = (surpluses.size, surpluses.size + 1)
  var capacities = List.filled(edges.size, u32(1))
  for node, surplus in surpluses {
    edges.push(if surplus > 0 { (source, node) } else { (node, sink) })
    capacities.push(u32(surplus.abs()))
    costs.push(0)
  }

  network = graph.Network.from_edges(sink + 1, edges) else panic("every link joins two nodes")
  flow = network.min_cost_flow(source, sink, capacities, costs, Int.max_value())

  var edge = 0
  for edit link in links {
    if link.is_settled { continue }
    if flow.edge_flows[edge] > 0 { link.is_used = not link.is_used }
    edge += 1
  }
}

// A node's price is the most wanted links that could be gained by sending it a unit from anywhere.
// This is Bellman and Ford's algorithm. The library's needs a Network, which takes longer to build
// than these passes do.
fn find_prices(links: [Link], is_wanted: [Bool], node_count: Size) -> List<Int> {
  var prices = List.filled(node_count, 0)
  for _ in 0..node_count {
    before = copy prices
    for at, link in links {
      if link.is_settled { continue }
      (from, to) = link.crossing()
      gain = if not is_wanted[at] { 0 } else if link.is_used { -1 } else { 1 }
      prices[to] = max(prices[to], prices[from] + gain)
    }

    if prices == before { return prices }
  }

  panic("no cycle gains a wanted link")
}
