// Orders the uncertain facts by following the water.
//
// The diagram stays small if few things link the facts above a level to those below it. So this
// tells the network, which is the atoms that water passes through, from the support, such as gates,
// pumps and their power. It sweeps the network from the queries outward, a branch at a time, and
// puts each piece of support where it's first used, so a shared cause is above all its other uses.
// pieces.stet fits in the support that the sweep doesn't use.
import graph
import ./branches
import ./ground { GroundAtom }
import ./order { Order }
import ./pieces { Support }
import ./worklist { Worklist }

// Rules that are chained this deep are taken for a network, even if they aren't recursive.
const network_height = 8

// An atom with more loose bodies than this lets each of them move next to what it shares.
const max_bodies_in_place = 8

// An atom with more conditions in the network than this is about many places, and isn't near any.
const max_neighbors = 8

// One body of an atom. Its ends are that atom and its conditions in the network, and its support is
// the other conditions that aren't certain.
type Link { ends: List<Int>, support: List<Int> }

// Only its own head ties it to a place.
fn Link.is_loose(self) -> Bool { @ends.size == 1 and not @support.is_empty() }

// `needs` is the atoms' dependencies.
pub fn order_of(atoms: [GroundAtom], needs: graph.Graph, roots: [Int]) -> Order {
  claim result.is_of(atoms)
  claim every j in 0..result.facts.size {
    every i in 0..j { result.facts[i] != result.facts[j] }
  }

  heights = heights_of(needs)
  (network, supports) = network_and_supports(atoms, needs, roots, heights)
  outward = breadth_first(needs, network.keys(), roots, heights)
  links = outward.flat_map(atom => network[atom])
  sweep = branches.one_by_one(outward, links.map(link => link.ends), atoms.size)

  var steps = List.filled(atoms.size, 0)
  for step, atom in sweep { steps[atom] = step }

  placed = pieces.arrange(supports, pieces_of(sweep, steps, links), highest_first(roots, heights))
  Order { facts: facts_among(placed, atoms), steps }
}

// Goes through what the roots depend on. It returns the links of each atom in the network, and what
// every atom needs apart from those.
fn network_and_supports(
  atoms: [GroundAtom],
  needs: graph.Graph,
  roots: [Int],
  heights: [Int],
) -> (Map<Int, List<Link>>, List<Support>) {
  is_network = find_network(atoms, needs, heights)
  is_uncertain = needs.ancestors(atoms.map(atom => atom.is_uncertain_fact()))
  var network = Map<Int, List<Link>>(), supports = List.filled(atoms.size, Support {})

  // allow(slow-guard): it goes over the roots once in a run
  for atom, is_needed in needs.reached(roots) {
    if not is_needed { continue }
    for needed in needs.successors(atom) { supports[needed].uses += 1 }
    var links = links_of(atom, atoms, is_network, is_uncertain, heights)
    bodies = links.filter(link => link.is_loose()).map(link => link.support)
    if bodies.size > max_bodies_in_place {
      supports[atom].bodies = bodies
      links.retain(link => not link.is_loose())
    }

    if is_network[atom] {
      network[atom] = links
    } else {
      supports[atom].parts = links.flat_map(link => link.support)
    }
  }

  add_choices(edit supports, atoms)
  (network, supports)
}

// The network is the atoms of recursive predicates, the very high ones, and all that depends on
// them.
fn find_network(atoms: [GroundAtom], needs: graph.Graph, heights: [Int]) -> List<Bool> {
  var uses = List.filled(1 + (atoms.map(atom => atom.predicate).max() else 0), List<Int>())
  for at, atom in atoms {
    for needed in needs.successors(at) { uses[atom.predicate].push(atoms[needed].predicate) }
  }

  predicates = graph.Graph.of_lists(uses)
  loops = predicates.strongly_connected_components()
  is_recursive = List.filled_by(uses.size, predicate => predicates.is_on_cycle(loops, predicate))
  needs.ancestors(
    List.filled_by(
      atoms.size,
      at => is_recursive[atoms[at].predicate] or heights[at] >= network_height,
    )
  )
}

fn links_of(
  atom: Int,
  atoms: [GroundAtom],
  is_network: [Bool],
  is_uncertain: [Bool],
  heights: [Int],
) -> List<Link> {
  shallow_first(atoms[atom], heights).map(body => Link {
    ends: body.filter(at => is_network[at]) + [atom],
    support: body.filter(at => is_uncertain[at] and not is_network[at]),
  })
}

// Lists the conditions of each body, with the shallow bodies and the shallow conditions first.
fn shallow_first(atom: GroundAtom, heights: [Int]) -> List<List<Int>> {
  bodies = atom.bodies.map(body => (body.needed + body.denied).sorted_by(at => heights[at]))
  bodies.sorted_by(body => body.last().map(at => heights[at]) else 0)
}

// Adds a support for each choice, after those of the atoms. All its alternatives need it, so pieces
// that use different ones are seen to share it.
fn add_choices(edit supports: List<Support>, atoms: [GroundAtom]) {
  for _, alternatives in ground.alternatives_by_choice(atoms) {
    for atom in alternatives { supports[atom].parts.push(supports.size) }
    supports.push(Support { uses: alternatives.sum(atom => supports[atom].uses) })
  }
}

// Lists the network atoms that each root in turn depends on, nearest first. A rule about every
// district would make them all equally near, so its conditions count as roots instead.
fn breadth_first(needs: graph.Graph, network: [Int], roots: [Int], heights: [Int]) -> List<Int> {
  var starts = copy roots, neighbors = Map.of(network, atom => (atom, List<Int>()))
  for atom in network {
    conditions = Set.of(needs.successors(atom).map(needed => Int(needed))).keys()
    onward = conditions.filter(needed => neighbors.has(needed))
    if onward.size > max_neighbors { starts.extend(onward) } else { neighbors[atom] = onward }
  }

  var reached = List<Int>(), waiting = Worklist()
  for start in highest_first(starts, heights) {
    waiting.add(start)
    while waiting.next() is some(atom) {
      onward = neighbors.get(atom) else continue
      reached.push(atom)
      waiting.add_all(onward)
    }
  }

  reached
}

// Returns a piece for each step of the sweep: the support of the links whose last end it reaches,
// and then that atom.
fn pieces_of(sweep: [Int], steps: [Int], links: [Link]) -> List<List<Int>> {
  var by_step = List.filled(sweep.size, List<Int>())
  for link in links {
    last = link.ends.map(end => steps[end]).max() else panic("a link's head is one of its ends")
    by_step[last].extend(link.support)
  }

  for step, atom in sweep { by_step[step].push(atom) }
  by_step
}

// Keeps the atoms with an uncertain fact. The numbers after the atoms' are the choices' supports.
fn facts_among(placed: [Int], atoms: [GroundAtom]) -> List<Int> {
  claim every fact in result { 0 <= fact < atoms.size and atoms[fact].is_uncertain_fact() }
  claim every j in 0..result.size {
    every i in 0..j { result[i] != result[j] }
  }

  var facts = Set<Int>()
  for atom in placed {
    invariant every fact in facts { 0 <= fact < atoms.size and atoms[fact].is_uncertain_fact() }

    if atom < atoms.size and atoms[atom].is_uncertain_fact() { facts.add(atom) }
  }

  facts.keys()
}

// Returns about how long each atom's longest chain of conditions is. It's exact outside loops.
fn heights_of(needs: graph.Graph) -> List<Int> {
  var heights = List.filled(needs.node_count, 0)
  for atom in needs.strongly_connected_components().order {
    for needed in needs.successors(atom) { heights[atom] = max(heights[atom], heights[needed] + 1) }
  }

  heights
}

fn highest_first(atoms: [Int], heights: [Int]) -> List<Int> {
  atoms.sorted_by(atom => -heights[atom])
}
