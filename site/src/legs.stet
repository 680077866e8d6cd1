// Searches for the cheapest route that takes a given link, and visits no node twice. Such a route
// is two legs that share no node: one from a start and one from a goal, each to an end of the link.
// The cheapest of each could cross, so the second leg may push the first aside. This is Suurballe's
// method, and it needs every link to have a twin that goes the other way.
import ./routes { Network, Role }

// Each node is two places, a way in and a way out, and only one leg can pass between them. There's
// also a place that leads to every start, and one that leads to every goal.
const before_starts = 0
const before_goals = 1

fn way_in(node: Int) -> Int { 2 * node + 2 }
fn way_out(node: Int) -> Int { 2 * node + 3 }
fn node_at(place: Int) -> Int { place / 2 - 1 }

// How a place is reached from another, and by which link if any.
data Hop { from: Int, cost: Int = 0, link: Size? = none }

type Search {
  network: read Network,
  // The numbers of the links that leave each node.
  exits: List<List<Size>>,
  // No route costs this much.
  too_far: Int,
  // No hop costs less than the height that it climbs, even one that takes back part of a leg.
  heights: List<Int>,
  // How a leg comes into each node, if one does.
  arrivals: List<Hop?>,
}

// Where the search left the heights, from which detours.stet can tell that nothing is cheaper. A
// node's toll is the step up from its way in to its way out, and the legs set out at the heights
// `start` and `goal`.
pub data Survey { heights: List<Int>, tolls: List<Int>, start: Int, goal: Int }

pub fn Survey.top(self, node: Size) -> Int { @heights[node] + @tolls[node] }

// Links go by their numbers in the network.
pub fn search(network: Network, through: Size) -> (List<Size>?, Survey) {
  var exits = List.filled(network.roles.size, List<Size>())
  for number, link in network.links { exits[link.from].push(number) }
  var state = Search {
    network,
    exits,
    too_far: network.links.sum(link => link.cost) + 1,
    heights: List.filled(way_in(network.roles.size), 0),
    arrivals: List.filled(network.roles.size, none),
  }

  wanted = network.links[through]
  is_found = state.add_leg(before_starts, wanted.from) and state.add_leg(before_goals, wanted.to)
  (if is_found { state.route(through) } else { none }, state.survey())
}

fn Search.survey(self) -> Survey {
  count = @network.roles.size
  Survey {
    heights: List.filled_by(count, node => @heights[way_in(node)]),
    tolls: List.filled_by(count, node => max(@heights[way_out(node)] - @heights[way_in(node)], 0)),
    start: @heights[before_starts],
    goal: @heights[before_goals],
  }
}

// Dijkstra's method, on what each hop costs beyond its climb. Returns false if there's no way.
fn Search.add_leg(edit self, origin: Int, end: Size) -> Bool {
  var distances = List.filled(@heights.size, @too_far)
  var hops = List.filled(@heights.size, Hop { from: origin })
  var waiting = Heap<(Int, Int)>()
  distances[origin] = 0
  waiting.push((0, origin), is_nearer)
  while waiting.pop(is_nearer) is some((distance, place)) {
    if place == way_out(end) { break }
    if distance > distances[place] { continue }
    @each_hop(place, (to, hop) => {
      onward = distance + hop.cost - (@heights[to] - @heights[place])
      if onward < distances[to] {
        distances[to] = onward
        hops[to] = hop
        waiting.push((onward, to), is_nearer)
      }
    })
  }

  length = distances[way_out(end)]
  for place, edit height in @heights { height += min(distances[place], length) }
  if length == @too_far { return false }
  @lay(hops, origin, way_out(end))
  true
}

fn is_nearer(first: (Int, Int), second: (Int, Int)) -> Bool { first.0 < second.0 }

fn Search.each_hop(self, from: Int, visit: fn(Int, Hop)) {
  if from == before_starts or from == before_goals {
    wanted: Role = if from == before_starts { :start } else { :goal }
    for node, role in @network.roles {
      if role == wanted { visit(way_in(node), Hop { from }) }
    }

    return
  }

  // Where a leg is in the way, the search goes back along it, and is refunded for that part.
  node = node_at(from)
  if from == way_in(node) {
    match @arrivals[node] {
      none => visit(way_out(node), Hop { from })
      some(taken) => visit(taken.from, Hop { from, cost: -taken.cost })
    }
  } else {
    if @arrivals[node] is not none { visit(way_in(node), Hop { from }) }
    for number in @exits[node] {
      link = @network.links[number]
      visit(way_in(link.to), Hop { from, cost: link.cost, link: number })
    }
  }
}

// Lays a leg along the hops that were found, and frees the nodes that they went back through.
fn Search.lay(edit self, hops: [Hop], origin: Int, end: Int) {
  var place = end
  while place != origin {
    (hop, node) = (hops[place], node_at(place))
    if node >= 0 and place == way_in(node) {
      @arrivals[node] = if hop.from == way_out(node) { none } else { some(hop) }
    }

    place = hop.from
  }
}

// The legs may have swapped ends, so the route can take the link either way.
fn Search.route(self, through: Size) -> List<Size> {
  (origin, first) = @leg_to(@network.links[through].from)
  (_, second) = @leg_to(@network.links[through].to)
  if origin == before_starts {
    first + [through] + @walked_back(second)
  } else {
    second + @walked_back(first + [through])
  }
}

// The place that a leg comes from, and its links.
fn Search.leg_to(self, end: Size) -> (Int, List<Size>) {
  var links = List<Size>(), node = end
  loop {
    hop = @arrivals[node] else panic("a leg is unbroken")
    number = hop.link else return (hop.from, links.reversed())
    links.push(number)
    node = @network.links[number].from
  }
}

fn Search.walked_back(self, links: [Size]) -> List<Size> {
  links.reversed().map(number => {
    link = @network.links[number]
    @exits[link.to].first_where(back => @network.links[back].tag == link.tag)
      else panic("every link has a twin")
  })
}
