// Orders the nodes of a graph so that each branch is finished before the next is begun. A node is
// a number below `node_count`, and a link joins any number of nodes.

// Keeps the given order while the nodes that are left are connected. When they fall apart, it
// finishes each branch before the next, smallest first. That's a walk of the elimination tree,
// which is built from the far end by merging the branches that each node touches.
pub fn one_by_one(outward: [Int], links: [List<Int>], node_count: Size) -> List<Int> {
  var links_at = List.filled(node_count, List<Int>())
  for at, ends in links {
    for end in ends { links_at[end].push(at) }
  }

  var branches = List.filled(node_count, List<Int>()), sizes = List.filled(node_count, 1)
  var merged_into = List.filled_by(node_count, node => node)
  var latest_end = List<Int?>.filled(links.size, none)
  for node in reverse outward {
    for link in links_at[node] {
      var top = replace(edit latest_end[link], node) else continue
      while merged_into[top] != top {
        merged_into[top] = merged_into[merged_into[top]]
        top = merged_into[top]
      }

      if top == node { continue }
      merged_into[top] = node
      branches[node].push(top)
      sizes[node] += sizes[top]
    }
  }

  var walk = List<Int>(), pending = outward.filter(node => merged_into[node] == node).reversed()
  while pending.pop() is some(node) {
    walk.push(node)
    pending.append(branches[node].sorted_by(top => -sizes[top]))
  }

  walk
}
