// The cheapest route that takes a given link, and visits no node twice. legs.stet proposes one,
// along with a survey, and it's only passed on if the survey shows that no other can be cheaper.
import ./legs { Survey }
import ./routes { Link, Network, is_chain, is_route, total_cost }

pub fn visits_once(links: [Link]) -> Bool {
  claim result == every later in 0..links.size {
    every earlier in 0..=later { links[earlier].from != links[later].to }
  }

  for later, link in links {
    if links[..later + 1].any(earlier => earlier.from == link.to) { return false }
  }

  true
}

pub spec fn is_detour(network: Network, tag: Size, links: [Link]) -> Bool {
  is_route(network, links) and visits_once(links) and any link in links { link.tag == tag }
}

// Every link needs a twin with the same tag and cost, which goes the other way.
pub fn cheapest(network: Network, tag: Size) -> List<Link>? {
  claim if result is some(route) { is_detour(network, tag, route) }
  claim every other: List<Link> {
    if is_detour(network, tag, other) {
      result is some(route) and total_cost(route) <= total_cost(other)
    }
  }

  (numbers, survey) = legs.search(network, try network.links.find_where(link => link.tag == tag))
  route = numbers.map(found => follow(network, tag, found))

  // If a detour would have to cost more than all the links together, there is none.
  least = if route is some(links) { cost_of(links) } else { cost_of(network.links) + 1 }
  if not shows_at_least(survey, network, tag, least) { panic("the survey bears out the search") }
  prove every other: List<Link> {
    if is_detour(network, tag, other) { least <= total_cost(other) <= total_cost(network.links) }
  } by {
    surveys_are_never_beaten(survey, network, tag, least, other)
    each_link_is_paid_once(other, network.links)
  }

  route
}

pub fn cost_of(links: [Link]) -> Int {
  claim result == total_cost(links)

  links.sum(link => link.cost)
}

// The links with these numbers, which have to make a detour.
fn follow(network: Network, tag: Size, numbers: [Size]) -> List<Link> {
  claim is_detour(network, tag, result)

  links = numbers.map(number => network.links[number])
  for index in 1..links.size {
    if links[index - 1].to != links[index].from { panic("a detour is unbroken") }
  }

  is_sound = network.roles[links[0].from] == :start
    and network.roles[links[links.size - 1].to] == :goal
    and visits_once(links)
    and links.any(link => link.tag == tag)
  if is_sound { links } else { panic("the search finds a detour") }
}

// Each leg of a detour has to climb to one end of the tagged link, and pays for that in costs and
// tolls. A detour can't pay any toll twice, so what the tolls don't cover is the least it can cost.
fn shows_at_least(survey: Survey, network: Network, tag: Size, least: Int) -> Bool {
  if not is_fair(survey, network) { return false }
  head_start = survey.start + survey.goal + survey.tolls.sum()
  network.links.all(link => link.tag != tag or climb(survey, link) - head_start >= least)
}

fn climb(survey: Survey, link: Link) -> Int {
  survey.top(link.from) + link.cost + survey.top(link.to)
}

fn is_fair(survey: Survey, network: Network) -> Bool {
  claim result
    == (survey.heights.size == network.roles.size
      and survey.tolls.size == network.roles.size
      and (every toll in survey.tolls { toll >= 0 })
      and (every link in network.links { is_gentle(survey, link) })
      and every node, role in network.roles {
        (role != :start or survey.heights[node] <= survey.start)
          and (role != :goal or survey.heights[node] <= survey.goal)
      })

  size = network.roles.size
  if survey.heights.size != size or survey.tolls.size != size { return false }
  for node, role in network.roles {
    if role == :start and survey.heights[node] > survey.start { return false }
    if role == :goal and survey.heights[node] > survey.goal { return false }
  }

  survey.tolls.all(toll => toll >= 0) and network.links.all(link => is_gentle(survey, link))
}

// Going either way, the link climbs no more than it costs.
fn is_gentle(survey: Survey, link: Link) -> Bool {
  survey.heights[link.to] <= survey.top(link.from) + link.cost
    and survey.heights[link.from] <= survey.top(link.to) + link.cost
}

// The tolls of the nodes that a chain visits.
spec fn tolls_on(links: [Link], tolls: [Int]) -> Int {
  tolls[links[0].from] + links.sum(link => tolls[link.to])
}

proof fn surveys_are_never_beaten(
  survey: Survey,
  network: Network,
  tag: Size,
  least: Int,
  links: [Link],
) {
  require shows_at_least(survey, network, tag, least) and is_detour(network, tag, links)
  claim least <= total_cost(links)

  if links.find_where(link => link.tag == tag) is some(at) {
    legs_pay_for_climbing(survey, network, links, at)
  }

  each_toll_is_paid_once(links, survey.tolls)
}

// One leg climbs from the chain's first node to the link at `at`, and the other from its last.
proof fn legs_pay_for_climbing(survey: Survey, network: Network, links: [Link], at: Int) {
  require is_fair(survey, network) and is_chain(network, links) and 0 <= at < links.size
  claim climb(survey, links[at])
      - survey.heights[links[0].from]
      - survey.heights[links[links.size - 1].to]
    <= total_cost(links) + tolls_on(links, survey.tolls)

  if links.size > 1 {
    legs_pay_for_climbing(survey, network, links[1..], max(at - 1, 0))
  }
}

proof fn each_toll_is_paid_once(links: [Link], tolls: [Int]) {
  require links.size > 0 and visits_once(links)
  require every i in 1..links.size { links[i - 1].to == links[i].from }
  require every link in links { link.from < tolls.size and link.to < tolls.size }
  require every toll in tolls { toll >= 0 }
  claim tolls_on(links, tolls) <= tolls.sum()

  rest = tolls.with_item_at(links[0].from, 0)
  if links.size > 1 { each_toll_is_paid_once(links[1..], rest) }
}

proof fn each_link_is_paid_once(links: [Link], all: [Link]) {
  require every link in links { all.has(link) }
  require every later in 0..links.size {
    every earlier in 0..later { links[earlier] != links[later] }
  }

  claim total_cost(links) <= total_cost(all)

  if links.size > 0 and all.find(links[0]) is some(at) {
    each_link_is_paid_once(links[1..], all.without(at))
  }
}
