// Matches the atoms in rules against atoms that have no variables. Names are numbered for speed.
import ./budget { Budget }
import ./model { Atom, Term }

// An atom with no variables.
pub data Instance { predicate: Int, constants: List<Int> }

pub type Argument = constant(Int) | slot(Int)

// An atom whose variables are slots in a list of bindings.
pub data Pattern { predicate: Int, arguments: List<Argument> }

pub type Bindings = List<Int?>

pub fn Argument.value(self, bindings: Bindings) -> Int? {
  match self {
    :constant(constant) => constant
    :slot(slot) => bindings[slot]
  }
}

// Returns the bindings with what's needed to make the pattern equal the instance, if anything does.
pub fn Pattern.unify(self, instance: Instance, take bindings: Bindings) -> Bindings? {
  if instance.predicate != @predicate { return none }
  for position, argument in @arguments {
    constant = instance.constants[position]
    if argument is :slot(slot) and bindings[slot] is none { bindings[slot] = constant }
    if argument.value(bindings) != constant { return none }
  }

  bindings
}

pub fn Pattern.instance(self, bindings: Bindings) -> Instance {
  constants = @arguments.map(argument => argument.value(bindings) else panic("the slot is bound"))
  Instance { predicate: @predicate, constants }
}

// A group of instances: all those of a predicate, or those that have a constant at a position.
type Group = whole(predicate: Int) | having(predicate: Int, position: Int, constant: Int)

fn Instance.groups(self) -> List<Group> {
  var groups: List<Group> = [:whole(@predicate)]
  for position, constant in @constants { groups.push(:having(@predicate, position, constant)) }
  groups
}

// Returns some groups, each of which has every instance that matches the pattern.
fn Pattern.groups(self, bindings: Bindings) -> List<Group> {
  var groups: List<Group> = [:whole(@predicate)]
  for position, argument in @arguments {
    if argument.value(bindings) is some(constant) {
      groups.push(:having(@predicate, position, constant))
    }
  }

  groups
}

// Gives each name a number.
pub type Symbols { numbers: Map<Text, Int> = Map(), names: List<Text> = [] }

pub fn Symbols.new() -> Symbols { Symbols {} }

pub fn Symbols.count(self) -> Size { @names.size }

// Returns bindings with an empty slot for each of these names.
pub fn Symbols.unbound(self) -> Bindings { List<Int?>.filled(@names.size, none) }

fn Symbols.number(edit self, key: Str, name: Str) -> Int {
  if @numbers.get(key) is some(number) { return number }
  @numbers[key] = @names.size
  @names.push(name)
  @names.size - 1
}

// `variables` numbers the slots of one statement.
pub fn Symbols.argument(edit self, term: Term, edit variables: Symbols) -> Argument {
  match term {
    :constant(name) => :constant(@number(name, name))
    :variable(name) => :slot(variables.number(name, name))
    :anything => :slot(variables.number("{variables.names.size}", "_"))
  }
}

pub fn Symbols.pattern(edit self, atom: Atom, edit variables: Symbols) -> Pattern {
  predicate = @number(atom.predicate(), atom.name)
  Pattern { predicate, arguments: atom.terms.map(term => @argument(term, edit variables)) }
}

pub fn Symbols.text(self, instance: Instance) -> Text {
  model.atom_text(@names[instance.predicate], instance.constants.map(constant => @names[constant]))
}

// A set of instances that can be searched by pattern.
pub type Index { instances: List<Instance> = [], members: Map<Group, List<Int>> = Map() }

pub fn Index.new() -> Index { Index {} }

pub fn Index.add(edit self, take instance: Instance) {
  for group in instance.groups() { @members.get_or_insert(group, []).push(@instances.size) }
  @instances.push(instance)
}

fn Index.count(self, group: Group) -> Size { @members.get(group)?.size else 0 }

fn Index.smallest_group(self, pattern: Pattern, bindings: Bindings) -> Group {
  pattern.groups(bindings).min_by(group => @count(group)) else panic("there's always one group")
}

// Returns each way to extend `start` so that all the patterns match instances in the index.
pub fn Index.join(
  self,
  patterns: [Pattern],
  take start: Bindings,
  edit budget: Budget,
) -> List<Bindings> {
  budget.spend(1 + patterns.size / 16)
  var found: List<Bindings> = [start], left = List.filled_by(patterns.size, at => at)
  while not left.is_empty() and not found.is_empty() {
    pattern = patterns[left.swap_remove(@narrowest(patterns, left, found[0], edit budget))]
    var extended = List<Bindings>()
    for bindings in found {
      budget.spend(1 + pattern.arguments.size)
      members = @members.get(@smallest_group(pattern, bindings)) else continue
      for member in members {
        budget.spend(2 + (bindings.size + pattern.arguments.size) / 2)
        if pattern.unify(@instances[member], copy bindings) is some(more) { extended.push(more) }
      }
    }

    found = extended
  }

  found
}

// Chooses which of the patterns that are left to match next, so that few partial matches pile up.
fn Index.narrowest(
  self,
  patterns: [Pattern],
  left: [Int],
  sample: Bindings,
  edit budget: Budget,
) -> Size {
  var best = 0, fewest = Int.max_value()
  for at, position in left {
    budget.spend(1 + patterns[position].arguments.size)
    count = @count(@smallest_group(patterns[position], sample))
    if count <= 1 { return at }
    if count < fewest { (best, fewest) = (at, count) }
  }

  best
}

// A pattern with its variables left blank.
type Outline { predicate: Int, constants: List<Int?> }

// Which of a pattern's arguments are constants.
type Shape = List<Bool>

// A set of patterns, each with a label, that can be searched by instance.
pub type Catalog {
  labels: Map<Outline, List<(Int, Int)>> = Map(),
  shapes: Map<Group, Set<Shape>> = Map(),  // A pattern's is under its last constant, if it has one.
}

pub fn Catalog.new() -> Catalog { Catalog {} }

pub fn Catalog.add(edit self, pattern: Pattern, unbound: Bindings, label: (Int, Int)) {
  constants = pattern.arguments.map(argument => argument.value(unbound))
  group = pattern.groups(unbound).last() else panic("there's always one group")
  @shapes.get_or_insert(group, Set()).add(constants.map(constant => constant is not none))
  @labels.get_or_insert(Outline { predicate: pattern.predicate, constants }, []).push(label)
}

// Returns the labels of the patterns whose constants all match the instance's, in order for each
// group. It only charges for the lookups that find none.
pub fn Catalog.find(self, instance: Instance, edit budget: Budget) -> List<(Int, Int)> {
  var found = List<(Int, Int)>()
  for group in instance.groups() {
    shapes = @shapes.get(group) else continue
    start = found.size
    for shape in shapes {
      constants = List<Int?>.filled_by(shape.size, at => if shape[at] {
        instance.constants[at]
      } else {
        none
      })

      if @labels.get(Outline { predicate: instance.predicate, constants }) is some(labels) {
        found.extend(labels)
      } else {
        budget.spend(1)
      }
    }

    // The order decides which of several loops through "not" is reported.
    found[start..].sort()
  }

  found
}
