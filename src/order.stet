// Chooses the order in which the diagram asks about the uncertain facts. Any order gives the same
// chances, but a poor one makes the diagram exponentially larger.
import ./ground { GroundAtom }

// Returns the atoms with an uncertain fact that the roots depend on, depth first.
pub fn order_facts(atoms: [GroundAtom], roots: [Int]) -> List<Int> {
  var facts = List<Int>(), is_visited = List.filled(atoms.size, false), pending = roots.reversed()
  while pending.pop() is some(atom) {
    if is_visited[atom] { continue }
    is_visited[atom] = true
    if atoms[atom].is_uncertain_fact() { facts.push(atom) }
    pending.append(atoms[atom].conditions().reversed())
  }

  facts
}
