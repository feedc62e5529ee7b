// Gathers all the proofs of an atom into one condition in the diagram.
import graph
import ./budget { Budget }
import ./diagram { Diagram, Id, Level, no, yes }
import ./ground { GroundAtom, Program }
import ./order
import ./weights { Odds }
import ./worklist { Worklist }

pub type Proofs {
  pub diagram: Diagram = Diagram(),
  pub readonly fact_names: List<Text>,  // By level.
  pub readonly odds: List<Odds>,        // By level.
  atoms: List<GroundAtom>,
  levels: Map<Int, Level>,
  needs: graph.Graph,
  users: graph.Graph,
  loops: graph.Components,  // Atoms that depend on each other. Most are alone in theirs.
  conditions: List<Id>,
  is_gathered: List<Bool>,
}

// Prepares to gather the proofs of the program's observations and queries.
pub fn Proofs.new(program: Program) -> Proofs {
  atoms = program.atoms
  roots =
    program.queries.flat_map(query => query.atoms) + program.observations.map(seen => seen.atom)
  needs = ground.dependencies(atoms)
  facts = order.order_facts(atoms, needs, roots)
  var levels = Map<Int, Level>()
  for level, atom in facts { levels[atom] = u32(level) }

  Proofs {
    fact_names: facts.map(atom => atoms[atom].name),
    odds: facts.map(atom => Odds.of(atoms[atom].chance)),
    atoms,
    levels,
    users: needs.reversed(),
    loops: needs.strongly_connected_components(),
    needs,
    conditions: List.filled(atoms.size, no),
    is_gathered: List.filled(atoms.size, false),
  }
}

// Returns the condition under which the atom holds. It only works on what that atom depends on.
pub fn Proofs.gather(edit self, root: Int, edit budget: Budget) -> Id {
  var pending: List<Int> = [root], missing = Set<Int>()
  while pending.pop() is some(atom) {
    if @is_gathered[atom] or missing.has(atom) { continue }
    missing.add(atom)
    for needed in @needs.successors(atom) { pending.push(needed) }
  }

  // A loop's number is higher than those of the loops that it depends on.
  for label in Set.of(missing.map(atom => @loops.labels[atom])).keys().sorted() {
    @settle_loop(label, edit budget)
  }

  @conditions[root]
}

// The conditions start as `no` and grow until none changes, so a loop proves nothing by itself.
// They can only grow, because no "not" is on a loop.
fn Proofs.settle_loop(edit self, label: u32, edit budget: Budget) {
  var stale = Worklist()
  for atom in @loops.members(label) { stale.add(atom) }
  while stale.next() is some(atom) {
    stale.forget(atom)
    condition = @apply_rules(atom, edit budget)
    if condition == @conditions[atom] { continue }

    @conditions[atom] = condition
    budget.spend(@users.successors(atom).size)
    for user in @users.successors(atom) {
      if @loops.labels[user] == label { stale.add(user) }
    }
  }

  for atom in @loops.members(label) { @is_gathered[atom] = true }
}

// Works out an atom's condition from its own fact, and from the conditions found so far.
fn Proofs.apply_rules(edit self, atom: Int, edit budget: Budget) -> Id {
  var ways: List<Id> = [@own_fact(atom, edit budget)]
  for body in @atoms[atom].bodies {
    budget.spend(1 + body.needed.size + body.denied.size)
    var parts = body.needed.map(needed => @conditions[needed])
    for denied in body.denied {
      parts.push(@diagram.opposite(@conditions[denied], edit budget))
    }

    ways.push(@diagram.all_of(parts, edit budget))
  }

  @diagram.any_of(ways, edit budget)
}

// A fact whose chance is 0 or 1 stays out of the diagram, so only `no` has a chance of 0.
fn Proofs.own_fact(edit self, atom: Int, edit budget: Budget) -> Id {
  budget.spend(1)
  if not @atoms[atom].is_uncertain_fact() {
    return if @atoms[atom].chance.is_one() { yes } else { no }
  }

  @diagram.fact(@levels.get(atom) else panic("every fact that a root depends on has a level"))
}
