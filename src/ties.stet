// Says which events the rules tie together, whatever the rules are called or how they're nested.
// An event is an uncertain fact or a choice, and here it goes by its position in a list.
//
// Each atom has a home, which is the nearest event that it depends on and that little else does. A
// rule ties together the homes of its head and its conditions. So a sensor is tied to its gate, and
// a path to the tributary where it starts, and not to the mouth that all paths share.
import graph
import ./budget { Budget }
import ./ground { GroundAtom }

// Peeling a tangle could take very long, and would find no good order anyway.
const peeling_steps = 2_000_000

pub type Ties { pub readonly neighbors: List<Set<Int>> }  // By event.

// The distance adds up how often each atom on the way to the event is used.
type Home { distance: Int, event: Int }

Home is Ordered

// `needs` is the atoms' dependencies, and `events` has the atoms of each event.
pub fn Ties.new(
  atoms: [GroundAtom],
  needs: graph.Graph,
  roots: [Int],
  events: [List<Int>],
) -> Ties {
  // allow(slow-guard): it goes over the roots once in a run
  needed = needs.postorder(roots)
  homes = homes_of(needed, needs, events)
  var ties = Ties { neighbors: List.filled(events.size, Set<Int>()) }
  for atom in needed {
    head = homes[atom] else continue
    for body in atoms[atom].bodies {
      ends = (body.needed + body.denied).filter_map(condition => homes[condition])
      nearest = ends.min() else continue
      ties.add(nearest.event, head.event)
      for end in ends { ties.add(nearest.event, end.event) }
    }
  }

  ties
}

// `needed` has each atom after its conditions, apart from loops. A certain atom gets no home.
fn homes_of(needed: [u32], needs: graph.Graph, events: [List<Int>]) -> List<Home?> {
  var uses = List.filled(needs.node_count, 0), homes = List<Home?>.filled(needs.node_count, none)
  for atom in needed {
    for condition in needs.successors(atom) { uses[condition] += 1 }
  }

  for event, facts in events {
    distance = facts.sum(fact => uses[fact])
    for fact in facts { homes[fact] = Home { distance, event } }
  }

  for atom in needed {
    if homes[atom] is not none { continue }
    nearest = needs.successors(atom).filter_map(condition => homes[condition]).min() else continue
    homes[atom] = Home { ..nearest, distance: nearest.distance + uses[atom] }
  }

  homes
}

fn Ties.add(edit self, a: Int, b: Int) {
  if a == b { return }
  @neighbors[a].add(b)
  @neighbors[b].add(a)
}

// Estimates the most things that a diagram with this order has to remember at once, each of which
// may double its size. A tie belongs to the busier of its ends, and all of an event's count as one.
pub fn Ties.width(self, order: [Int]) -> Int {
  var levels = List.filled(order.size, 0), changes = List.filled(order.size, 0)
  for level, event in order { levels[event] = level }
  for event, others in @neighbors {
    var top = levels[event], bottom = levels[event]
    for other in others {
      if (@neighbors[other].size, event) < (others.size, other) {
        (top, bottom) = (min(top, levels[other]), max(bottom, levels[other]))
      }
    }

    changes[top] += 1
    changes[bottom] -= 1
  }

  var open = 0, widest = 0
  for change in changes {
    open += change
    widest = max(widest, open)
  }

  widest
}

// Lists the events from the core outward, unless that's too much work. It keeps peeling off the
// last of those with the fewest ties, and ties that one's neighbors to each other.
pub fn Ties.outward(self) -> List<Int>? {
  var left = copy self, waiting = Heap<(Int, Int)>(), peeled = Set<Int>()
  var budget = Budget(peeling_steps)
  for event, others in left.neighbors { waiting.push((-others.size, event), (a, b) => a > b) }
  while waiting.pop((a, b) => a > b) is some((rank, event)) {
    if peeled.has(event) or rank != -left.neighbors[event].size { continue }
    others = left.neighbors[event].keys()
    peeled.add(event)
    for at, other in others {
      budget.spend(at) catch _ { return none }
      _ = left.neighbors[other].swap_remove(event)
      for earlier in others[..at] { left.add(earlier, other) }
    }

    for other in others {
      waiting.push((-left.neighbors[other].size, other), (a, b) => a > b)
    }
  }

  peeled.keys().reversed()
}
