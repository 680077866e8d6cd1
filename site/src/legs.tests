import random
import ./detours
import ./routes { Cost, Link }

// Each pair of links has its place in `joins` as its tag.
pub fn two_way(roles: [Role], joins: [(Size, Size, Cost)]) -> Network {
  var links = List<Link>()
  for tag, (from, to, cost) in joins {
    links.push(Link { from, to, cost, tag })
    links.push(Link { from: to, to: from, cost, tag })
  }

  Network { roles, links }
}

fn nodes_through(network: Network, tag: Size) -> List<Size>? {
  detours.cheapest(network, tag).map(route => [route[0].from] + route.map(link => link.to))
}

const six_nodes: List<Role> = [:start, :goal, :between, :between, :between, :between]

test "a route doesn't double back, even where that would be cheaper" {
  network = two_way(six_nodes, [(0, 2, 1), (2, 1, 1), (2, 3, 1), (3, 4, 1), (4, 2, 1), (4, 1, 50)])
  expect nodes_through(network, 3) == some([0, 2, 3, 4, 1])
}

test "the first leg gives way to the second" {
  network = two_way(six_nodes, [(0, 2, 1), (2, 1, 1), (2, 3, 1), (3, 4, 1), (4, 2, 1), (0, 4, 50)])
  expect nodes_through(network, 3) == some([0, 4, 3, 2, 1])
}

test "no route takes a dead end, a loop with one neck, or an island" {
  strays: List<List<(Size, Size, Cost)>> = [
    [(2, 3, 1)],
    [(3, 4, 1), (2, 3, 1), (4, 2, 1)],
    [(4, 5, 1)],
  ]
  for stray in strays {
    expect nodes_through(two_way(six_nodes, stray + [(0, 2, 1), (2, 1, 1)]), 0) is none
  }
}

// Every way to finish a route without visiting a node twice.
fn all_routes(network: Network, nodes: [Size], links: [Link]) -> List<List<Link>> {
  var found = List<List<Link>>()
  here = nodes[nodes.size - 1]
  if network.roles[here] == :goal { found.push(links) }
  for link in network.links {
    if link.from != here or nodes.has(link.to) { continue }
    found += all_routes(network, nodes + [link.to], links + [link])
  }

  found
}

fn cost_of(route: [Link]) -> Int { route.sum(link => link.cost) }

test "on small networks, the route is the cheapest of all that take the link" (seed: u32) {
  var rng = random.new(seed), joins = List<(Size, Size, Cost)>()
  dearest = [1, 3, 100][rng.below(3)]
  for _ in 0..6 + rng.below(14) {
    from = rng.below(10)
    joins.push((from, (from + 1 + rng.below(9)) % 10, 1 + rng.below(dearest)))
  }

  ends: List<Role> = [:start, :start, :goal, :goal]
  network = two_way(ends + List.filled(6, Role.between), joins)
  all = all_routes(network, [0], []) + all_routes(network, [1], [])
  for tag in 0..=joins.size {
    rivals = all.filter(route => route.any(link => link.tag == tag))
    found = detours.cheapest(network, tag)
    expect found.map(route => cost_of(route)) == rivals.map(route => cost_of(route)).min()
    if found is some(route) { expect rivals.has(route) }
  }
}
