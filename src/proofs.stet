// Gathers all the proofs of an atom into one condition in the diagram.
import graph
import ./budget { Budget }
import ./diagram { Diagram, Id, no, yes }
import ./facts { Facts }
import ./ground { GroundAtom, Program }
import ./loops { Equation, Way }
import ./order { Order }

pub type Proofs {
  pub readonly facts: Facts,
  pub readonly atoms: List<GroundAtom>,
  steps: List<Int>,
  components: graph.Components,           // The loops. An atom that's on none has one to itself.
  equations: Map<Int, Equation> = Map(),  // Those that are untangled, but not yet evaluated.
  conditions: Map<Int, Id> = Map(),
}
  claim @facts.belong_to(@atoms)
  claim every method { identical(@facts, old @facts) and @atoms == old @atoms }

// Prepares to gather the proofs of the program's observations and queries.
pub fn Proofs.new(program: Program) -> Proofs {
  claim result.atoms == program.atoms

  atoms = program.atoms
  roots =
    program.queries.flat_map(query => query.atoms) + program.observations.map(seen => seen.atom)
  needs = ground.dependencies(atoms)
  Order { facts, steps } = order.choose(atoms, needs, roots)
  Proofs {
    facts: Facts(atoms, facts),
    atoms,
    steps,
    components: needs.strongly_connected_components(),
  }
}

// Returns the condition under which the atom holds. It only works on what that atom depends on.
// Every call has to be given the same diagram.
pub fn Proofs.gather(edit self, root: Int, edit diagram: Diagram, edit budget: Budget) -> Id {
  var pending: List<Int> = [root]
  while pending.pop() is some(atom) {
    if @conditions.has(atom) { continue }
    missing = @inputs(atom).filter(input => not @conditions.has(input))
    if not missing.is_empty() {
      pending += [atom] + missing
    } else if @equations.swap_remove(atom) is some(equation) {
      @conditions[atom] = equation.evaluate(@conditions, edit diagram, edit budget)
    } else {
      @untangle_loop(atom, edit diagram, edit budget)
      pending.push(atom)
    }
  }

  @conditions[root]
}

fn Proofs.loop_of(self, atom: Int) -> List<Int> {
  @components.members(@components.labels[atom]).map(member => Int(member))
}

fn Proofs.share_loop(self, a: Int, b: Int) -> Bool {
  @components.labels[a] == @components.labels[b]
}

// Returns the atoms whose conditions are needed for the next step toward this one's.
fn Proofs.inputs(self, atom: Int) -> List<Int> {
  if @equations.get(atom) is some(equation) { return equation.unknowns() }
  needed = @loop_of(atom).flat_map(member => @atoms[member].conditions())
  needed.filter(input => not @share_loop(input, atom))
}

fn Proofs.untangle_loop(edit self, atom: Int, edit diagram: Diagram, edit budget: Budget) {
  farthest_first = @loop_of(atom).sorted_by(member => -@steps[member])
  equations = farthest_first.map(member => @equation_of(member, edit diagram, edit budget))
  for equation in loops.untangle(equations, edit diagram, edit budget) {
    @equations[equation.atom] = equation
  }
}

// The unknowns are the atoms in the same loop. No denied atom is, so they're all needed ones.
fn Proofs.equation_of(self, atom: Int, edit diagram: Diagram, edit budget: Budget) -> Equation {
  var ways: List<Way> = [
    Way { condition: @own_fact(atom, edit diagram, edit budget), unknowns: [] },
  ]
  for body in @atoms[atom].bodies {
    budget.spend(1 + body.needed.size + body.denied.size)
    var parts = List<Id>(), unknowns = List<Int>()
    for needed in body.needed {
      if @share_loop(needed, atom) {
        unknowns.push(needed)
      } else {
        parts.push(@conditions[needed])
      }
    }

    for denied in body.denied {
      parts.push(diagram.opposite(@conditions[denied], edit budget))
    }

    ways.push(Way { condition: diagram.all_of(parts, edit budget), unknowns })
  }

  Equation { atom, ways }
}

// A fact whose chance is 0 or 1 stays out of the diagram, so only `no` has a chance of 0.
fn Proofs.own_fact(self, atom: Int, edit diagram: Diagram, edit budget: Budget) -> Id {
  budget.spend(1)
  if not @atoms[atom].is_uncertain_fact() {
    return if @atoms[atom].chance.is_one() { yes } else { no }
  }

  diagram.fact(@facts.level_of(atom))
}
