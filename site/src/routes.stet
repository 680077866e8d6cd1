// Finds the cheapest route through a network. Nothing here knows about brittle.

pub type Role = start | goal | between
pub type Cost = Int where it >= 1

// A one-way step between two nodes. The tag is the caller's own name for it. Where two routes of
// the same cost part, the link with the lower rank is taken.
pub data Link { from: Size, to: Size, cost: Cost, rank: Int = 0, tag: Size = 0 }

// The nodes are numbered by their positions in `roles`.
pub data Network { roles: List<Role>, links: List<Link> }
  where links.all(link => link.from < roles.size and link.to < roles.size)

// Each of these links is in the network, and begins where the one before it ends.
pub spec fn is_chain(network: Network, links: [Link]) -> Bool {
  (every link in links { network.links.has(link) })
    and (every i in 1..links.size { links[i - 1].to == links[i].from })
}

pub spec fn is_route(network: Network, links: [Link]) -> Bool {
  links.size > 0
    and is_chain(network, links)
    and network.roles[links[0].from] == :start
    and network.roles[links[links.size - 1].to] == :goal
}

pub spec fn total_cost(links: [Link]) -> Int { links.sum(link => link.cost) }

pub spec fn is_cheapest(network: Network, route: [Link]) -> Bool {
  is_route(network, route) and every other: List<Link> {
    if is_route(network, other) { total_cost(route) <= total_cost(other) }
  }
}

// These cost the same, and take the same links until `fork`.
pub spec fn are_tied_until(first: [Link], second: [Link], fork: Int) -> Bool {
  total_cost(first) == total_cost(second)
    and 0 <= fork < min(first.size, second.size)
    and first[..fork] == second[..fork]
}

pub spec fn wins_ties(network: Network, route: [Link]) -> Bool {
  every other: List<Link> {
    every fork in 0..route.size {
      if is_route(network, other) and are_tied_until(route, other, fork) {
        route[fork].rank <= other[fork].rank
      }
    }
  }
}

// Returns none only if no start is joined to a goal.
pub fn cheapest(network: Network) -> List<Link>? {
  claim if result is some(route) { is_cheapest(network, route) }
  claim if result is some(route) { wins_ties(network, route) }
  claim if result is none {
    every other: List<Link> { not is_route(network, other) }
  }

  signs = post_signs(network)
  prove every other: List<Link> {
    if is_route(network, other) { is_within(signs[other[0].from], total_cost(other)) }
  } by {
    signs_are_never_beaten(network, signs, other)
  }

  route = follow_signs(network, signs, try best_start(network, signs))
  prove every other: List<Link> {
    every fork in 0..route.size {
      if is_route(network, other) and are_tied_until(route, other, fork) {
        route[fork].rank <= other[fork].rank
      }
    }
  } by {
    signs_win_ties(network, signs, route, other, fork)
  }

  route
}

// A node's sign says what it costs to reach a goal from there, and which link to take first.
data Sign { cost: Int, rank: Int, link: Size }

fn Sign.is_as_good_as(self, cost: Int, rank: Int) -> Bool {
  @cost < cost or (@cost == cost and @rank <= rank)
}

spec fn is_within(sign: Sign?, cost: Int) -> Bool { sign is some(known) and known.cost <= cost }

spec fn is_no_worse(sign: Sign?, cost: Int, rank: Int) -> Bool {
  sign is some(known) and (known.cost, known.rank) <= (cost, rank)
}

// Someone who follows the signs pays no more than they say.
spec fn are_honest(network: Network, signs: [Sign?]) -> Bool {
  signs.size == network.roles.size and every node in 0..signs.size {
    if network.roles[node] == :goal {
      signs[node] is some(sign) and sign.cost == 0
    } else if signs[node] is some(sign) {
      sign.cost > 0
        and sign.link < network.links.size
        and network.links[sign.link].from == node
        and network.links[sign.link].rank == sign.rank
        and is_within(signs[network.links[sign.link].to], sign.cost - network.links[sign.link].cost)
    }
  }
}

// None of these links is a better way on than its sign shows.
spec fn are_settled(links: [Link], signs: [Sign?]) -> Bool {
  every link in links {
    if signs[link.to] is some(onward) {
      is_no_worse(signs[link.from], onward.cost + link.cost, link.rank)
    }
  }
}

// A sign only ever gets cheaper, or keeps its cost and gets a lower rank, so this only falls. Costs
// and ranks each have 64 bits.
spec fn room_to_improve(signs: [Sign?]) -> Int { signs.sum(room_in) }

spec fn room_in(sign: Sign?) -> Int {
  claim result >= 0

  known = sign else return 1 << 128
  ((known.cost - Int.min_value()) << 64) + known.rank - Int.min_value()
}

// This is Bellman and Ford's method. It's quickest if the links nearest the goals come first.
fn post_signs(network: Network) -> List<Sign?> {
  claim are_honest(network, result) and are_settled(network.links, result)

  var signs: List<Sign?> = network.roles.map(role => {
    if role == :goal { some(Sign { cost: 0, rank: 0, link: 0 }) } else { none }
  })

  loop {
    decreases room_to_improve(signs)

    if not improve_signs(network, edit signs) { return signs }
  }
}

// Tries each link once as a better way on, and returns whether any was one.
fn improve_signs(network: Network, edit signs: List<Sign?>) -> Bool {
  proved require are_honest(network, signs)
  claim are_honest(network, signs)
  claim result or are_settled(network.links, signs)
  claim if result { room_to_improve(signs) < room_to_improve(old signs) }

  var has_improved = false
  for index, link in network.links {
    // A pass that changes nothing has checked every link against the signs as they finally stand.
    invariant has_improved or are_settled(network.links[..index], signs)
    invariant room_to_improve(signs) + Int(has_improved) <= room_to_improve(old signs)

    onward = signs[link.to] else continue
    cost = onward.cost + link.cost
    if signs[link.from] is some(known) and known.is_as_good_as(cost, link.rank) { continue }
    signs[link.from] = Sign { cost, rank: link.rank, link: index }
    has_improved = true
  }

  has_improved
}

fn best_start(network: Network, signs: [Sign?]) -> Size? {
  proved require signs.size == network.roles.size
  claim if result is some(best) {
    best < signs.size and network.roles[best] == :start and signs[best] is not none
  }

  claim every node in 0..signs.size {
    if network.roles[node] == :start and signs[node] is some(sign) {
      result is some(best) and is_no_worse(signs[best], sign.cost, sign.rank)
    }
  }

  var best: Size? = none
  for node, role in network.roles {
    if role != :start { continue }
    sign = signs[node] else continue
    if best is some(rival)
        and signs[rival] is some(other)
        and other.is_as_good_as(sign.cost, sign.rank) {
      continue
    }

    best = node
  }

  best
}

// Each of these links is as its sign says.
spec fn are_signposted(links: [Link], signs: [Sign?]) -> Bool {
  every link in links {
    signs[link.from] is some(sign)
      and sign.rank == link.rank
      and is_within(signs[link.to], sign.cost - link.cost)
  }
}

fn follow_signs(network: Network, signs: [Sign?], start: Size) -> List<Link> {
  proved require are_honest(network, signs)
  proved require start < signs.size and network.roles[start] == :start and signs[start] is not none
  claim is_route(network, result) and result[0].from == start and are_signposted(result, signs)
  claim signs[start] is some(first) and total_cost(result) <= first.cost

  var route = List<Link>(), node = start
  while network.roles[node] != :goal {
    decreases signs[node]?.cost else 0
    invariant if route.size == 0 {
      node == start
    } else {
      route[0].from == start and route[route.size - 1].to == node
    }

    invariant signs[start] is some(first) and is_within(signs[node], first.cost - total_cost(route))

    sign = signs[node] else panic("a sign only points to a node that has one")
    link = network.links[sign.link]
    route.push(link)
    node = link.to
  }

  route
}

spec fn leads_to_goal(network: Network, links: [Link]) -> Bool {
  links.size > 0 and is_chain(network, links) and network.roles[links[links.size - 1].to] == :goal
}

// No chain of links that ends at a goal is better than the sign at its beginning says.
proof fn signs_are_never_beaten(network: Network, signs: [Sign?], links: [Link]) {
  require are_honest(network, signs) and are_settled(network.links, signs)
  require leads_to_goal(network, links)
  claim is_no_worse(signs[links[0].from], total_cost(links), links[0].rank)

  if links.size > 1 { signs_are_never_beaten(network, signs, links[1..]) }
}

// A chain that keeps to the signs costs no more than its first one says.
proof fn signs_are_kept(network: Network, signs: [Sign?], links: [Link]) {
  require are_honest(network, signs)
  require leads_to_goal(network, links) and are_signposted(links, signs)
  claim signs[links[0].from] is some(first) and total_cost(links) <= first.cost

  if links.size > 1 { signs_are_kept(network, signs, links[1..]) }
}

// Where two tied chains part, what's left of each costs just what the sign there says. So the sign
// was chosen between them by rank.
proof fn signs_win_ties(network: Network, signs: [Sign?], route: [Link], other: [Link], fork: Int) {
  require are_honest(network, signs) and are_settled(network.links, signs)
  require leads_to_goal(network, route) and are_signposted(route, signs)
  require leads_to_goal(network, other) and are_tied_until(route, other, fork)
  require if signs[other[0].from] is some(rival) {
    is_no_worse(signs[route[0].from], rival.cost, rival.rank)
  }

  claim route[fork].rank <= other[fork].rank

  if fork == 0 {
    signs_are_kept(network, signs, route)
    signs_are_never_beaten(network, signs, other)
  } else {
    signs_win_ties(network, signs, route[1..], other[1..], fork - 1)
  }
}
