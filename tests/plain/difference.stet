// Finds the nodes that are in only one of two trees, without looking inside those that they share.

import ./forest { Forest }
import ./tree { Node, Tree }

// Each list is in the text's order, with each parent before its children.
pub data Replaced {
  removed: List<Node>,  // The nodes that left the tree, at their old positions.
  added: List<Node>,    // The nodes that joined it, at their new positions.
}

// Both trees have to come from one parser. A piece's id is higher than that of anything inside it,
// so if the highest id that's pending is on just one side, the other tree doesn't have it at all.
pub fn between(before: Tree, after: Tree) -> Replaced {
  var left = Walk.new(before), right = Walk.new(after)
  while left.next_id() != finished or right.next_id() != finished {
    if left.next_id() > right.next_id() {
      left.open_next()
    } else if right.next_id() > left.next_id() {
      right.open_next()
    } else {
      left.pending.pop(is_newer)
      right.pending.pop(is_newer)
    }
  }

  Replaced { removed: left.nodes(before), added: right.nodes(after) }
}

const finished = -1  // This is below every id.

// Visits a tree's pieces from the highest id down.
type Walk { pending: Heap<Forest> = Heap(), opened_nodes: List<Forest> = [] }

fn is_newer(a: Forest, b: Forest) -> Bool { a.piece.id > b.piece.id }

fn Walk.new(tree: Tree) -> Walk {
  var walk = Walk {}
  if tree.top is :root(root) { walk.pending.push(root, is_newer) }
  walk
}

fn Walk.next_id(self) -> Int { @pending.peek()?.piece.id else finished }

fn Walk.open_next(edit self) {
  place = @pending.pop(is_newer) else panic("a walk that's finished never has the higher id")
  place.each_part(part => @pending.push(part, is_newer))
  if place.piece.shape is :node(_, _) { @opened_nodes.push(place) }
}

// Parents are opened before their children, and the sort is stable.
fn Walk.nodes(take self, tree: Tree) -> List<Node> {
  @opened_nodes.sort_by_int(place => place.start)
  @opened_nodes.map(place => Node { names: tree.names, place })
}
