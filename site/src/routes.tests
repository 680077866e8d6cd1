fn link(from: Size, to: Size, cost: Cost) -> Link { Link { from, to, cost } }

test "three cheap steps beat one dear one" {
  links = [link(0, 3, 10), link(0, 1, 3), link(1, 2, 3), link(2, 3, 3)]
  network = Network { roles: [:start, :between, :between, :goal], links }
  expect cheapest(network) == some([link(0, 1, 3), link(1, 2, 3), link(2, 3, 3)])
}

test "the route takes whichever start and goal are cheapest" {
  links = [link(0, 2, 5), link(0, 3, 6), link(1, 2, 7), link(1, 3, 4)]
  network = Network { roles: [:start, :start, :goal, :goal], links }
  expect cheapest(network) == some([link(1, 3, 4)])
}

test "a tie goes to the lower rank where the routes part, whatever order the links are in" {
  roles: List<Role> = [:start, :start, :between, :between, :between, :goal]
  best: List<Link> = [
    Link { ..link(1, 2, 5), rank: 1 },
    Link { ..link(2, 4, 2), rank: 8 },
    link(4, 5, 1),
  ]
  tied: List<Link> = [
    Link { ..link(0, 2, 5), rank: 2 },
    Link { ..link(2, 3, 1), rank: 9 },
    link(3, 5, 2),
  ]
  dearer: List<Link> = [Link { ..link(2, 5, 4), rank: -9 }]
  for links in [best + tied + dearer, dearer + tied + best, (best + tied + dearer).reversed()] {
    expect cheapest(Network { roles, links }) == some(best)
  }
}

test "a link only goes one way" {
  expect cheapest(Network { roles: [:start, :goal], links: [link(1, 0, 1)] }) is none
}

type Node = Size where it < 6
type SmallCost = Int where 1 <= it <= 9

// This runs the search on networks with loops and ties.
test "the search ends on any network" (steps: List<(Node, Node, SmallCost)>) {
  links = steps.map(((from, to, cost)) => link(from, to, cost))
  roles: List<Role> = [:start, :start, :between, :between, :between, :goal]
  route = cheapest(Network { roles, links }) else return
  expect route[0].from < 2 and route[route.size - 1].to == 5
}
