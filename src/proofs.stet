// Gathers all the proofs of an atom into one condition in the diagram.
import graph
import ./budget { Budget }
import ./diagram { Diagram, Id, no, yes }
import ./facts { Facts }
import ./ground { Body, GroundAtom, Program }
import ./loops { Equation, Way }
import ./order { Order }
import ./outcomes { Outcome, means }

part lemmas/proofs

pub type Proofs {
  pub readonly facts: Facts,
  pub readonly atoms: List<GroundAtom>,
  steps: List<Int>,
  components: graph.Components,           // The loops. An atom that's on none has one to itself.
  equations: Map<Int, Equation> = Map(),  // Those that are untangled, but not yet evaluated.
  conditions: Map<Int, Id> = Map(),
}
  claim @facts.belong_to(@atoms) and outcomes.covers_every_world(@atoms, @facts)
  claim every method { identical(@facts, old @facts) and @atoms == old @atoms }

// What's been worked out so far is right, and is in this diagram.
pub spec fn Proofs.is_sound(self, diagram: Diagram) -> Bool {
  (every atom, id in @conditions {
    id < diagram.nodes.size and means(diagram.trees[id], atom, @atoms, @facts)
  })
    and every atom, equation in @equations {
      equation.atom == atom and is_right(equation, diagram, @atoms, @facts)
    }
}

// Prepares to gather the proofs of the program's observations and queries.
pub fn Proofs.new(program: Program, order: Order) -> Proofs {
  proved require order.is_of(program.atoms)
  claim result.atoms == program.atoms and every diagram: Diagram { result.is_sound(diagram) }

  atoms = program.atoms
  facts = Facts(atoms, order.facts)
  components = ground.dependencies(atoms).strongly_connected_components()
  if not ground.is_layered(atoms, components.labels) { panic("a loop through \"not\" was refused") }
  proof outcomes.layers_give_outcomes(atoms, components.labels, facts)

  Proofs { facts, atoms, steps: order.steps, components }
}

// Returns the condition under which the atom holds. It only works on what that atom depends on.
pub fn Proofs.gather(edit self, root: Int, edit diagram: Diagram, edit budget: Budget) -> Id {
  proved require @is_sound(diagram)
  claim diagram.extends(old diagram) and @is_sound(diagram)
  claim if succeeds {
    result < diagram.nodes.size and means(diagram.trees[result], root, @atoms, @facts)
  }

  var pending: List<Int> = [root]
  while pending.pop() is some(atom) {
    invariant diagram.extends(old diagram) and @is_sound(diagram)
    invariant identical(@facts, old @facts) and @atoms == old @atoms

    if @conditions.has(atom) { continue }
    missing = @inputs(atom).filter(input => not @conditions.has(input))
    if not missing.is_empty() {
      pending += [atom] + missing
    } else if @equations.swap_remove(atom) is some(equation) {
      @conditions[atom] = @evaluate(equation, edit diagram, edit budget)
    } else {
      @untangle_loop(atom, edit diagram, edit budget)
      pending.push(atom)
    }
  }

  @conditions[root]
}

fn Proofs.evaluate(self, equation: Equation, edit diagram: Diagram, edit budget: Budget) -> Id {
  proved require @is_sound(diagram) and is_right(equation, diagram, @atoms, @facts)
  claim diagram.extends(old diagram)
  claim if succeeds {
    result < diagram.nodes.size and means(diagram.trees[result], equation.atom, @atoms, @facts)
  }

  id = equation.evaluate(@conditions, edit diagram, edit budget)
  prove every outcome: Outcome {
    if outcome.is_of(@atoms, @facts) {
      diagram.is_true(id, outcome.world) == outcome.has(equation.atom)
    }
  } by {
    equation.opens_if_it_holds(@conditions, old diagram, outcome)
  }

  id
}

fn Proofs.loop_of(self, atom: Int) -> List<Int> {
  @components.members(@components.labels[atom]).map(member => Int(member))
}

fn Proofs.share_loop(self, a: Int, b: Int) -> Bool {
  @components.labels[a] == @components.labels[b]
}

// Returns the atoms whose conditions are needed for the next step toward this one's.
fn Proofs.inputs(self, atom: Int) -> List<Int> {
  if @equations.get(atom) is some(equation) { return equation.unknowns() }
  needed = @loop_of(atom).flat_map(member => @atoms[member].conditions())
  needed.filter(input => not @share_loop(input, atom))
}

fn Proofs.untangle_loop(edit self, atom: Int, edit diagram: Diagram, edit budget: Budget) {
  proved require @is_sound(diagram)
  claim diagram.extends(old diagram) and @is_sound(diagram)

  var equations = List<Equation>()
  for member in @loop_of(atom).sorted_by(member => -@steps[member]) {
    invariant every equation in equations { is_right(equation, diagram, @atoms, @facts) }

    equations.push(@equation_of(member, edit diagram, edit budget))
  }

  untangled = loops.untangle(equations, edit diagram, edit budget)
  for equation in untangled { @equations[equation.atom] = equation }
}

fn Proofs.equation_of(self, atom: Int, edit diagram: Diagram, edit budget: Budget) -> Equation {
  proved require @is_sound(diagram)
  claim diagram.extends(old diagram)
  claim if succeeds { is_right(result, diagram, @atoms, @facts) }

  own = Way { condition: @own_fact(atom, edit diagram, edit budget), unknowns: [] }
  var ways = List<Way>()
  bodies = @atoms[atom].bodies
  spec start = diagram
  for at, body in bodies {
    invariant diagram.extends(start) and @is_sound(diagram) and ways.size == at
    invariant every i in 0..at { @stands_for(ways[i], bodies[i], atom, diagram) }

    ways.push(@way_of(body, atom, edit diagram, edit budget))
  }

  spec first = own
  spec rest = ways
  equation = Equation { atom, ways: [own] + ways }
  prove every outcome: Outcome {
    if outcome.is_of(@atoms, @facts) { equation.fits(diagram, outcome) }
  } by {
    ways_fit(equation, first, rest, diagram, @atoms, outcome)
  }

  equation
}

// The unknowns are the atoms in the head's loop. No denied atom is, so they're all needed ones.
fn Proofs.way_of(self, body: Body, head: Int, edit diagram: Diagram, edit budget: Budget) -> Way {
  proved require @is_sound(diagram)
  claim diagram.extends(old diagram)
  claim if succeeds { @stands_for(result, body, head, diagram) }

  budget.spend(1 + body.needed.size + body.denied.size)
  unknowns = body.needed.filter(atom => @share_loop(atom, head))
  known = body.needed.filter(atom => not @share_loop(atom, head))
  Way { condition: @condition_of(known, body.denied, edit diagram, edit budget), unknowns }
}

fn Proofs.condition_of(
  self,
  needed: [Int],
  denied: [Int],
  edit diagram: Diagram,
  edit budget: Budget,
) -> Id {
  proved require @is_sound(diagram)
  claim diagram.extends(old diagram)
  claim if succeeds {
    result < diagram.nodes.size and every outcome: Outcome {
      if outcome.is_of(@atoms, @facts) {
        diagram.is_true(result, outcome.world)
          == ((every atom in needed { outcome.has(atom) })
            and every atom in denied { not outcome.has(atom) })
      }
    }
  }

  var parts = needed.map(atom => @conditions[atom])
  for at, atom in denied {
    invariant diagram.extends(old diagram) and parts.size == needed.size + at
    invariant every part in parts { part < diagram.nodes.size }
    invariant every outcome: Outcome {
      if outcome.is_of(@atoms, @facts) {
        (every part in parts { diagram.is_true(part, outcome.world) })
          == ((every done in needed { outcome.has(done) })
            and every done in denied[..at] { not outcome.has(done) })
      }
    }

    parts.push(diagram.opposite(@conditions[atom], edit budget))
  }

  diagram.all_of(parts, edit budget)
}

// A fact whose chance is 0 or 1 stays out of the diagram, so only `no` has a chance of 0.
fn Proofs.own_fact(self, atom: Int, edit diagram: Diagram, edit budget: Budget) -> Id {
  claim diagram.extends(old diagram)
  claim if succeeds {
    0 <= atom < @atoms.size and result < diagram.nodes.size and every outcome: Outcome {
      if outcome.is_of(@atoms, @facts) {
        diagram.is_true(result, outcome.world) == outcome.states(@atoms, atom)
      }
    }
  }

  budget.spend(1)
  if not @atoms[atom].is_uncertain_fact() {
    return if @atoms[atom].chance.is_one() { yes } else { no }
  }

  @facts.condition_of(atom, edit diagram, edit budget)
}
