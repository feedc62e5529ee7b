// Chooses the order in which the diagram asks about the uncertain facts. Any order gives the same
// chances, but a poor one makes the diagram exponentially larger.
//
// The first order is sweep.stet's. That follows the way that the rules are written, so it can pull
// apart what belongs together. If ties.stet finds that it has, there's a second order, which only
// goes by the ties.
import graph
import ./branches
import ./ground { GroundAtom, Program }
import ./sweep
import ./ties { Ties }

// This many facts make a small diagram in any order.
const facts_in_any_order = 8

// An order that's no wider than this needs no second one.
const harmless_width = 8

// Widths are rough, so a second order is only worth a try if it's narrower by more than this.
const width_margin = 4

pub data Order {
  facts: List<Int>,  // The atoms with an uncertain fact that the roots depend on, top first.
  steps: List<Int>,  // For each atom in the network, when the sweep reaches it.
}

pub spec fn Order.is_of(self, atoms: [GroundAtom]) -> Bool {
  every atom in @facts { 0 <= atom < atoms.size and atoms[atom].is_uncertain_fact() }
}

// Returns the sweep's order for the queries and the observations, and any that looks far narrower.
pub fn choose(program: Program) -> (Order, Order?) {
  claim result.0.is_of(program.atoms)
  claim if result.1 is some(other) { other.is_of(program.atoms) }

  roots =
    program.queries.flat_map(query => query.atoms) + program.observations.map(seen => seen.atom)
  needs = ground.dependencies(program.atoms)
  swept = sweep.order_of(program.atoms, needs, roots)
  narrower = by_ties(swept, program.atoms, needs, roots)
  (swept, narrower)
}

// A choice's alternatives share their levels in the diagram, so they can only move together.
type Event = fact(Int) | choice(Int)

fn event_of(fact: Int, atoms: [GroundAtom]) -> Event {
  if atoms[fact].choice is some(choice) { :choice(choice) } else { :fact(fact) }
}

// Rearranges an order so that what's tied stays together, if that's clearly narrower.
fn by_ties(given: Order, atoms: [GroundAtom], needs: graph.Graph, roots: [Int]) -> Order? {
  claim if given.is_of(atoms) and result is some(order) { order.is_of(atoms) }

  if given.facts.size <= facts_in_any_order { return none }
  events = given.facts.group_by(fact => event_of(fact, atoms)).values()
  tied = Ties(atoms, needs, roots, events)
  width = tied.width(List.filled_by(events.size, event => event))
  if width <= harmless_width { return none }

  outward = try tied.outward()
  pairs: List<List<Int>> =
    outward.flat_map(event => tied.neighbors[event].map(other => [event, other]))
  arranged = branches.one_by_one(outward, pairs, events.size)
  if tied.width(arranged) >= width - width_margin { return none }
  Order { ..given, facts: arranged.flat_map(event => events[event]) }
}
