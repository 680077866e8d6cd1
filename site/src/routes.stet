// Finds the cheapest route through a network. Nothing here knows about brittle.

pub type Role = start | goal | between
pub type Cost = Int where it >= 1

// A one-way step between two nodes. The tag is the caller's own name for it.
pub data Link { from: Size, to: Size, cost: Cost, tag: Size = 0 }

// The nodes are numbered by their positions in `roles`.
pub data Network { roles: List<Role>, links: List<Link> }
  where links.all(link => link.from < roles.size and link.to < roles.size)

// Each of these links is in the network, and begins where the one before it ends.
pub spec fn is_chain(network: Network, links: [Link]) -> Bool {
  (every link in links { network.links.has(link) })
    and (every i in 1..links.size { links[i - 1].to == links[i].from })
}

pub spec fn is_route(network: Network, links: [Link]) -> Bool {
  links.size > 0
    and is_chain(network, links)
    and network.roles[links[0].from] == :start
    and network.roles[links[links.size - 1].to] == :goal
}

pub spec fn total_cost(links: [Link]) -> Int { links.sum(link => link.cost) }

pub spec fn is_cheapest(network: Network, route: [Link]) -> Bool {
  is_route(network, route) and every other: List<Link> {
    if is_route(network, other) { total_cost(route) <= total_cost(other) }
  }
}

// Returns none only if no start is joined to a goal.
pub fn cheapest(network: Network) -> List<Link>? {
  claim if result is some(route) { is_cheapest(network, route) }
  claim if result is none {
    every other: List<Link> { not is_route(network, other) }
  }

  signs = post_signs(network)
  prove every other: List<Link> {
    if is_route(network, other) { is_within(signs[other[0].from], total_cost(other)) }
  } by {
    signs_are_never_beaten(network, signs, other)
  }

  follow_signs(network, signs, try best_start(network, signs))
}

// A node's sign says what it costs to reach a goal from there, and which link to take first.
data Sign { cost: Int, link: Size }

spec fn is_within(sign: Sign?, cost: Int) -> Bool { sign is some(known) and known.cost <= cost }

// Someone who follows the signs pays no more than they say.
spec fn are_honest(network: Network, signs: [Sign?]) -> Bool {
  signs.size == network.roles.size and every node in 0..signs.size {
    if network.roles[node] == :goal {
      signs[node] is some(sign) and sign.cost == 0
    } else if signs[node] is some(sign) {
      sign.cost > 0
        and sign.link < network.links.size
        and network.links[sign.link].from == node
        and is_within(signs[network.links[sign.link].to], sign.cost - network.links[sign.link].cost)
    }
  }
}

// None of these links is a short cut that the signs have missed.
spec fn are_settled(links: [Link], signs: [Sign?]) -> Bool {
  every link in links {
    if signs[link.to] is some(onward) { is_within(signs[link.from], onward.cost + link.cost) }
  }
}

// This is Bellman and Ford's method. It's quickest if the links nearest the goals come first.
fn post_signs(network: Network) -> List<Sign?> {
  claim are_honest(network, result) and are_settled(network.links, result)

  var signs: List<Sign?> = network.roles.map(role => {
    if role == :goal { some(Sign { cost: 0, link: 0 }) } else { none }
  })

  loop {
    if not improve_signs(network, edit signs) { return signs }
  }
}

// Tries each link once as a short cut, and returns whether any was one.
fn improve_signs(network: Network, edit signs: List<Sign?>) -> Bool {
  proved require are_honest(network, signs)
  claim are_honest(network, signs)
  claim result or are_settled(network.links, signs)

  var has_improved = false
  for index, link in network.links {
    // A pass that changes nothing has checked every link against the signs as they finally stand.
    invariant has_improved or are_settled(network.links[..index], signs)

    onward = signs[link.to] else continue
    cost = onward.cost + link.cost
    if signs[link.from] is some(known) and known.cost <= cost { continue }
    signs[link.from] = Sign { cost, link: index }
    has_improved = true
  }

  has_improved
}

fn best_start(network: Network, signs: [Sign?]) -> Size? {
  proved require signs.size == network.roles.size
  claim if result is some(best) {
    best < signs.size and network.roles[best] == :start and signs[best] is not none
  }

  claim every node in 0..signs.size {
    if network.roles[node] == :start and signs[node] is some(sign) {
      result is some(best) and is_within(signs[best], sign.cost)
    }
  }

  var best: Size? = none
  for node, role in network.roles {
    if role != :start { continue }
    sign = signs[node] else continue
    if best is some(rival) and signs[rival] is some(other) and other.cost <= sign.cost { continue }
    best = node
  }

  best
}

fn follow_signs(network: Network, signs: [Sign?], start: Size) -> List<Link> {
  proved require are_honest(network, signs)
  proved require start < signs.size and network.roles[start] == :start and signs[start] is not none
  claim is_route(network, result)
  claim signs[start] is some(first) and total_cost(result) <= first.cost

  var route = List<Link>(), node = start
  while network.roles[node] != :goal {
    invariant if route.size == 0 {
      node == start
    } else {
      route[0].from == start and route[route.size - 1].to == node
    }

    invariant signs[start] is some(first) and is_within(signs[node], first.cost - total_cost(route))

    sign = signs[node] else panic("a sign only points to a node that has one")
    link = network.links[sign.link]
    route.push(link)
    node = link.to
  }

  route
}

// No chain of links that ends at a goal costs less than the sign at its beginning says.
proof fn signs_are_never_beaten(network: Network, signs: [Sign?], links: [Link]) {
  require are_honest(network, signs) and are_settled(network.links, signs)
  require links.size > 0 and is_chain(network, links)
  require network.roles[links[links.size - 1].to] == :goal
  claim is_within(signs[links[0].from], total_cost(links))

  if links.size > 1 { signs_are_never_beaten(network, signs, links[1..]) }
}
