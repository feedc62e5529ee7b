// Arranges the support around the sweep of the network, so that what shares a fact stays together.
//
// A piece is a few atoms, with all that they need. The sweep says where its own pieces go. But the
// order of a model's observations means nothing, and nor does that of the many bodies of a rule
// such as `warned :- alarm(_)`. So each of those is a piece that can move next to what it shares,
// as a gate's sensor does to the gate.

// An atom that a sibling owns counts as used at least this often, so that those which are hardly
// shared all tie.
const least_sibling_uses = 8

// What an atom needs, apart from the network.
pub data Support {
  parts: List<Int> = [],         // These belong to the same piece as the atom.
  bodies: List<List<Int>> = [],  // The support of each of these rule bodies is a piece of its own.
  uses: Int = 0,                 // How many times the atom is itself needed.
}

// Something that a piece can be put after.
type Spot = atom(Int) | piece(Int)

type Piece {
  atoms: List<Int>,
  size: Int,     // How many atoms it owns.
  shared: Int?,  // Of the atoms that it needs and doesn't own, the one that it's best to be near.
  after: Spot? = none,
}

type Layout {
  pieces: List<Piece> = [],
  owners: List<Int?>,                  // By atom, the first piece to need it.
  first_sibling: Int = 0,              // The pieces from here on are from the same list.
  waiting: Heap<(Int, Int)> = Heap(),  // Atoms with bodies, each after how many it has.
}

// Lists the atoms that the sweep's pieces and the roots lead to, top first. `supports` is by atom.
pub fn arrange(supports: [Support], sweep: [List<Int>], roots: [Int]) -> List<Int> {
  var layout = Layout { owners: List<Int?>.filled(supports.size, none) }
  _ = layout.add_all(sweep, supports)
  layout.add_bodies(supports)
  for root in roots {
    if layout.owners[root] is not none { continue }
    layout.move(layout.add([root], supports))
    layout.add_bodies(supports)
  }

  layout.walk(supports)
}

fn Layout.owner(self, shared: Int) -> Int {
  @owners[shared] else panic("a shared atom has an owner")
}

fn Layout.add(edit self, take atoms: List<Int>, supports: [Support]) -> Int {
  piece = @pieces.size
  var pending = copy atoms, size = 0, borrowed = List<(Int, Int)>()
  while pending.pop() is some(atom) {
    if @owners[atom] is some(owner) {
      if owner != piece { borrowed.push((atom, owner)) }
      continue
    }

    @owners[atom] = piece
    size += 1
    pending.extend(supports[atom].parts)
    count = supports[atom].bodies.size
    if count > 0 { @waiting.push((count, atom), (a, b) => a < b) }
  }

  // The least used atom is best, as a gate is better than the power. But a list may be in a good
  // order already, so among siblings that share with few others, the latest is.
  best = borrowed.min_by(((atom, owner)) => {
    (max(supports[atom].uses, if owner >= @first_sibling { least_sibling_uses } else { 0 }), -owner)
  })

  @pieces.push(Piece { atoms, size, shared: best?.0 })
  piece
}

fn Layout.add_all(edit self, siblings: [List<Int>], supports: [Support]) -> List<Int> {
  @first_sibling = @pieces.size
  added = siblings.map(atoms => @add(atoms, supports))
  @first_sibling = @pieces.size
  added
}

// The fewer bodies an atom has, the more it says about what belongs together, so it's first.
fn Layout.add_bodies(edit self, supports: [Support]) {
  while @waiting.pop((a, b) => a < b) is some((_, atom)) {
    added = @add_all(supports[atom].bodies, supports)

    // If they stay together, the diagram has to remember each atom that they share. If they move,
    // it has to remember each user of such an atom. Moving next to a sibling costs nothing.
    shared_count = Set.of(added.filter_map(piece => @pieces[piece].shared)).size
    for piece in added {
      if @pieces[piece].shared is some(shared)
          and (supports[shared].uses < shared_count or @owner(shared) >= added[0]) {
        @move(piece)
      } else {
        @pieces[piece].after = :atom(atom)
      }
    }
  }
}

// Puts a piece after the one that it shares with, or inside that one if it's far larger. Pieces
// that follow each other aren't entered, since a chain of them would all be half done at once.
fn Layout.move(edit self, piece: Int) {
  shared = @pieces[piece].shared else return
  owner = @owner(shared)
  goes_inside =
    @pieces[owner].after is not some(:piece(_)) and @pieces[owner].size > 4 * @pieces[piece].size
  @pieces[piece].after = if goes_inside { :atom(shared) } else { :piece(owner) }
}

// Lists each atom where it's first needed. Where several chains of pieces follow one piece, the
// shortest goes first.
fn Layout.walk(self, supports: [Support]) -> List<Int> {
  // These are stacks, so they're in reverse.
  var followers = Map<Spot, List<Int>>(), pending = List<Spot>()
  var lengths = List.filled(@pieces.size, 1)
  for at, piece in reverse @pieces {
    if piece.after is some(:piece(leader)) { lengths[leader] += lengths[at] }
    if piece.after is some(spot) {
      followers.get_or_insert(spot, []).push(at)
    } else {
      pending.push(:piece(at))
    }
  }

  var placed = Set<Int>()
  while pending.pop() is some(spot) {
    var next = followers.swap_remove(spot) else []
    parts = match spot {
      :atom(atom) => {
        if placed.has(atom) { continue }
        placed.add(atom)
        supports[atom].parts
      }
      :piece(piece) => {
        next.sort_by(follower => -lengths[follower])
        @pieces[piece].atoms
      }
    }

    for piece in next { pending.push(:piece(piece)) }
    for part in reverse parts { pending.push(:atom(part)) }
  }

  placed.keys()
}
