// The truth table of a condition on four facts, with a bit for each way that they can turn out.
fn Diagram.truth_table(self, root: Id) -> u16 {
  var table: u16 = 0
  for world in 0..16 {
    var id = root
    while id > yes {
      node = @nodes[id]
      id = if ((world >> node.level) & 1) == 1 { node.high } else { node.low }
    }

    table |= u16(id) << world
  }

  table
}

// The operands are positions among the conditions that have been made so far.
type Step = both(u8, u8) | either(u8, u8) | opposite(u8) | if_then_else(u8, u8, u8)

test "conditions follow their truth tables, and equal ones share an id" (steps: List<Step>) {
  var diagram = Diagram(), budget = Budget(1_000_000)
  var ids: List<Id> = [no, yes], tables: List<u16> = [0, 0xffff, 0xaaaa, 0xcccc, 0xf0f0, 0xff00]
  for level in 0..4 { ids.push(diagram.fact(u32(level))) }
  for step in steps {
    n = ids.size
    (id, expected) = match step {
      :both(a, b) =>
        (diagram.both(ids[a % n], ids[b % n], edit budget), tables[a % n] & tables[b % n])
      :either(a, b) =>
        (diagram.either(ids[a % n], ids[b % n], edit budget), tables[a % n] | tables[b % n])
      :opposite(a) => (diagram.opposite(ids[a % n], edit budget), ~tables[a % n])
      :if_then_else(a, b, c) => (
        diagram.if_then_else(ids[a % n], ids[b % n], ids[c % n], edit budget),
        (tables[a % n] & tables[b % n]) | (~tables[a % n] & tables[c % n]),
      )
    }

    expect diagram.truth_table(id) == expected
    expect tables.find(expected) == ids.find(id)
    ids.push(id)
    tables.push(expected)
  }
}

test "a node is listed before those that it leads to" {
  var diagram = Diagram(), budget = Budget(100)
  (first, second, unused) = (diagram.fact(0), diagram.fact(1), diagram.fact(2))
  root = diagram.both(first, second, edit budget)
  expect diagram.reachable([root, yes], edit budget) == [root, second]
  expect diagram.reachable([unused, no], edit budget) == [unused]
}

test "a condition that's too deep for the stack is refused" {
  var diagram = Diagram(), budget = Budget(1_000_000), all = yes
  for level in reverse 1..=max_facts {
    all = diagram.both(diagram.fact(u32(level)), all, edit budget)
  }

  expect diagram.opposite(all, edit budget) != all

  deeper = diagram.both(diagram.fact(0), all, edit budget)
  expect diagram.both(deeper, diagram.fact(max_facts + 1), edit budget) fails TooManyFacts {}
}
