// Holds the nodes that a parse has made, until the rules around them finish. The latest are packed
// into a draft of a page. Sealing that turns them into parts, of which a long node can be made.

import ./draft { Draft, Trail, trail_splits }
import ./forest { Cell, Forest, Names, Piece, are_apart, in_node, nodes_of, own_page, parts_end_by }
import ./name { has_lists }
import ./sheet { Sheet }
import ./stored { Stored, end_by, shift_splits, shifted }

// A state of the builder, which it can go back to. Each operation that has matched leaves at most
// one forest. `tail` is where the draft's thread ends.
pub data Checkpoint {
  forest_count: Int = 0,
  node_count: Int = 0,
  tail: u16 = 0,
  held: ProofOnly<Held> = proof_only(Held { nodes: [], trail: Trail.empty() }),
}

// The nodes that the builder held at one time. The last of them were on the draft's thread.
pub spec data Held { nodes: List<Stored>, trail: Trail }

pub spec fn Checkpoint.nodes(self) -> [Stored] { @held.nodes }

spec fn Checkpoint.sealed_count(self) -> Int { @node_count - @held.trail.nodes().size }

// Whether the builder can go back to this from `later`.
pub spec fn Checkpoint.leads_to(self, later: Checkpoint) -> Bool {
  opaque

  claim if result {
    @node_count == @nodes().size and @nodes().is_prefix_of(later.nodes())
  }

  @node_count == @nodes().size
    and @nodes().is_prefix_of(later.nodes())
    and @tail == @held.trail.tail()
    and @sealed_count() <= later.sealed_count()
    and if @node_count > later.sealed_count() {
      @sealed_count() == later.sealed_count() and @held.trail.leads_to(later.held.trail)
    }
}

pub proof fn checkpoints_chain(first: Checkpoint, second: Checkpoint, third: Checkpoint) {
  about first.leads_to(second), second.leads_to(third)

  require first.leads_to(second), second.leads_to(third)

  claim first.leads_to(third)
}

pub type Builder {
  pub readonly names: Names,
  has_lists: Bool,
  pub readonly checkpoint: Checkpoint = Checkpoint {},
  parts: List<Forest> = [],  // These are at their positions in the text.
  sealed_count: Int = 0,     // The nodes in `parts`.
  pub readonly draft: Draft,
  pub readonly last_id: Int = 0,
  draft_id: Int = 0,  // What the draft's ids count from.
  group_count: Int = 0,
  page_count: Int = 0,
  pub readonly pages: ProofOnly<List<Sheet>> = proof_only([]),  // All that it has sealed.
}
  claim @checkpoint.held.trail == @draft.trail and @checkpoint.tail == @draft.trail.tail()
  claim @checkpoint.nodes() == nodes_of(@parts) + @draft.trail.nodes()
  claim @checkpoint.node_count == @checkpoint.nodes().size
    and @sealed_count == nodes_of(@parts).size
  claim @draft.sheet.names == @names.value and @draft.sheet.first_id == @draft_id
  claim @page_count == @pages.size and @draft.links_within(@pages)
  claim are_apart(@parts) and @draft.trail.comes_after(nodes_of(@parts))
  claim every pub method { identical(@names, old @names) and @last_id >= old @last_id }

pub spec fn Builder.nodes(self) -> [Stored] { @checkpoint.nodes() }

pub spec fn Builder.nodes_since(self, checkpoint: Checkpoint) -> [Stored] {
  @nodes()[min(checkpoint.nodes().size, @nodes().size)..]
}

// Whether all the cells and pages that `earlier` had are still there, with no more sealed.
pub spec fn Builder.has_cells_of(self, earlier: Builder) -> Bool {
  @pages == earlier.pages and earlier.draft.sheet.contents.is_prefix_of(@draft.sheet.contents)
}

// Whether it has the nodes that it had at the checkpoint, followed by `more`.
pub spec fn Builder.extends(self, checkpoint: Checkpoint, more: [Stored]) -> Bool {
  checkpoint.leads_to(@checkpoint) and @nodes() == checkpoint.nodes() + more
}

pub spec fn Builder.is_same_as(self, earlier: Builder) -> Bool {
  identical(self, Builder { ..earlier, group_count: @group_count })
}

pub proof fn checkpoint_is_current(builder: Builder) {
  claim builder.checkpoint.leads_to(builder.checkpoint)
}

pub fn Builder.new(take names: Names) -> Builder {
  claim identical(result.names, names) and result.nodes() == [] and result.last_id == 0
  claim result.pages == [] and result.draft.sheet.contents == [[]]

  Builder { draft: Draft.new(proof_only(names.value)), has_lists: has_lists(names.value), names }
}

pub inline fn Builder.rewind(edit self, checkpoint: Checkpoint) {
  proved require checkpoint.leads_to(@checkpoint)
  claim @extends(checkpoint, []) and @has_cells_of(old self) and @draft.sheet == old @draft.sheet

  spec trail = @trail_at(checkpoint)
  tail = @tail_at(checkpoint)
  @draft.go_back(proof_only(trail))
  if checkpoint.node_count < @sealed_count {
    _ = parts_after(edit @parts, @sealed_count, checkpoint.node_count)
    @sealed_count = checkpoint.node_count
  }

  @checkpoint = Checkpoint {
    ..checkpoint,
    tail,
    held: proof_only(Held { nodes: checkpoint.nodes(), trail }),
  }
}

// A checkpoint's own tail may be in a draft that has since been sealed.
fn Builder.tail_at(self, checkpoint: Checkpoint) -> u16 {
  claim if checkpoint.leads_to(@checkpoint) { result == @trail_at(checkpoint).tail() }

  if checkpoint.node_count > @sealed_count { checkpoint.tail } else { 0 }
}

spec fn Builder.trail_at(self, checkpoint: Checkpoint) -> Trail {
  claim if checkpoint.leads_to(@checkpoint) { result.leads_to(@draft.trail) }
  claim if checkpoint.leads_to(@checkpoint) and checkpoint.node_count >= @sealed_count {
    checkpoint.nodes() == nodes_of(@parts) + result.nodes()
      and @nodes_since(checkpoint) == @draft.trail.nodes_since(result)
  }

  proof if checkpoint.leads_to(@checkpoint) and checkpoint.node_count > @sealed_count {
    trail_splits(checkpoint.held.trail, @draft.trail)
    prove checkpoint.nodes() == @nodes()[..checkpoint.node_count]
  }

  if checkpoint.node_count > @sealed_count { checkpoint.held.trail } else { Trail.empty() }
}

// Counts the forests since the checkpoint as one. The plain parser takes an id for each pair that
// it joins, and this passes over as many, so that the two give each node the same id.
pub inline fn Builder.join(edit self, checkpoint: Checkpoint) {
  claim @extends(old @checkpoint, []) and @has_cells_of(old self)

  joins = max(0, @checkpoint.forest_count - checkpoint.forest_count - 1)
  @last_id += joins
  @checkpoint.forest_count -= joins
}

pub fn Builder.has_nodes_since(self, checkpoint: Checkpoint) -> Bool {
  @checkpoint.node_count > checkpoint.node_count
}

// Whether a short result that began at the checkpoint can be packed into the draft.
pub inline fn Builder.can_pack(self, checkpoint: Checkpoint) -> Bool {
  claim if result { @is_drafting_since(checkpoint) }

  checkpoint.node_count >= @sealed_count
    and @checkpoint.node_count - checkpoint.node_count < u8.max_value()
    and @draft.can_cover(@tail_at(checkpoint))
    and @last_id - @draft_id < u16.max_value()
}

pub spec fn Builder.is_drafting_since(self, checkpoint: Checkpoint) -> Bool {
  checkpoint.node_count >= @sealed_count
}

// Puts a node around those since the checkpoint, and returns its cell.
pub inline fn Builder.pack_node(
  edit self,
  checkpoint: Checkpoint,
  rule: u16,
  start: Int,
  size: u8,
) -> u16 {
  spec inside = (old self).nodes_since(checkpoint)

  require rule < own_page
  proved require checkpoint.leads_to(@checkpoint)
    and @is_drafting_since(checkpoint)
    and end_by(checkpoint.nodes(), start)
  claim @last_id == old @last_id + 1 and @has_cells_of(old self)
  claim @extends(checkpoint, [@newest(rule, start, size, inside)] + inside)
  claim @draft.sheet.has_contents(result, start, [@newest(rule, start, size, inside)] + inside)

  spec earlier = @trail_at(checkpoint)
  before = @tail_at(checkpoint)

  @last_id += 1
  @checkpoint.node_count += 1
  @checkpoint.forest_count = checkpoint.forest_count + 1
  node_count = u8(@checkpoint.node_count - checkpoint.node_count)
  cell = Cell { id: u16(@last_id - @draft_id), rule, size, node_count }
  spec own = [@draft.sheet.node(cell, start)]
  slot = @draft.add_node(
    cell,
    start,
    before,
    edit @checkpoint.tail,
    proof_only(earlier),
    proof_only(own),
  )
  @checkpoint.held =
    proof_only(Held { nodes: checkpoint.nodes() + own + inside, trail: @draft.trail })
  slot
}

// The node with the latest id.
pub spec fn Builder.newest(self, rule: Int, start: Int, size: Int, inside: [Stored]) -> Stored {
  Stored {
    id: @last_id,
    rule: @names.value.get(rule),
    start,
    end: start + size,
    descendants: inside.size,
  }
}

// Returns a cell for the nodes since the checkpoint.
pub inline fn Builder.pack_group(edit self, checkpoint: Checkpoint, start: Int) -> u16 {
  spec inside = (old self).nodes_since(checkpoint)

  proved require checkpoint.leads_to(@checkpoint)
    and @is_drafting_since(checkpoint)
    and inside.size > 0
  claim @extends(checkpoint, inside) and @has_cells_of(old self)
  claim @draft.sheet.has_contents(result, start, inside)

  node_count = u8(@checkpoint.node_count - checkpoint.node_count)
  slot =
    @draft.add_group(node_count, start, @tail_at(checkpoint), proof_only(@trail_at(checkpoint)))
  @checkpoint.held = proof_only(Held { ..@checkpoint.held, trail: @draft.trail })
  slot
}

pub fn Builder.is_draft_full(self) -> Bool { @draft.is_full() }

// The next three add a remembered result's nodes. This is for a cell of the draft.
pub fn Builder.add_again(edit self, cell: u16, start: Int) {
  proved require 0 < cell < @draft.sheet.contents.size and end_by(@nodes(), start)
  claim @extends(old @checkpoint, shifted(old @draft.sheet.contents[cell], start))
    and @has_cells_of(old self)

  @add_cell(@draft.repeat_of(cell), start, proof_only(shifted(@draft.sheet.contents[cell], start)))
}

// This is for nodes in a page that may be linked to.
pub fn Builder.add_link(edit self, nodes: Forest) {
  proved require nodes.piece.is_among(@pages) and nodes.packed_count > 0
  proved require end_by(@nodes(), nodes.start)
  claim @extends(old @checkpoint, nodes.nodes()) and @has_cells_of(old self)

  link = @draft.link_to(nodes, @pages)
  @add_cell(link, nodes.start, proof_only(nodes.nodes()))
}

// This is for any nodes.
pub fn Builder.add_part(edit self, take nodes: Forest, forest_count: Int = 1) {
  require @is_sealed()
  proved require end_by(@nodes(), nodes.start)
  claim @extends(old @checkpoint, nodes.nodes())
    and @has_cells_of(old self)
    and @last_id == old @last_id

  proof parts_end_by(@parts, nodes.start)
  @sealed_count += nodes.node_count()
  @checkpoint = Checkpoint {
    forest_count: @checkpoint.forest_count + forest_count,
    node_count: @sealed_count,
    held: proof_only(Held { ..@checkpoint.held, nodes: @checkpoint.nodes() + nodes.nodes() }),
  }

  @parts.push(nodes)
}

fn Builder.add_cell(edit self, cell: Cell, start: Int, own: ProofOnly<List<Stored>>) {
  proved require @draft.sheet.reads(cell, start, own) and cell.node_count == own.size > 0
  proved require end_by(@nodes(), start)
  claim @extends(old @checkpoint, own) and @has_cells_of(old self)

  @checkpoint.forest_count += 1
  @checkpoint.node_count += cell.node_count
  @draft.append(cell, start, edit @checkpoint.tail, own)
  @checkpoint.held = proof_only(Held { nodes: @checkpoint.nodes() + own, trail: @draft.trail })
}

pub fn Builder.is_sealed(self) -> Bool { @draft.is_empty() }

// Returns the page that the draft has become, unless it was empty.
pub fn Builder.seal(edit self) -> Frozen<Piece>? {
  claim @extends(old @checkpoint, []) and @draft.sheet.contents == [[]] and @last_id == old @last_id
  claim if result is some(page) {
    page.sheet == old @draft.sheet
      and @pages == old @pages + [page.sheet]
      and page.is_among_with_sources(@pages)
  } else {
    @pages == old @pages and old @draft.sheet.contents == [[]]
  }

  page: Frozen<Piece>? = if @is_sealed() {
    none
  } else {
    Frozen.of(
      Piece.page(
        @names,
        @page_count,
        @draft_id,
        @draft.cells(),
        @draft.sources,
        @draft.link_depth,
        @draft.sheet,
      )
    )
  }

  if page is some(sealed) {
    @draft.add_outermost(sealed, @checkpoint.node_count - @sealed_count, edit @parts)
    @page_count += 1
    @pages = proof_only(@pages + [sealed.sheet])
  }

  @draft.clear(proof_only(@last_id))
  @draft_id = @last_id
  @sealed_count = @checkpoint.node_count
  @checkpoint.tail = 0
  @checkpoint.held = proof_only(Held { ..@checkpoint.held, trail: Trail.empty() })
  page
}

// Returns the nodes since the checkpoint, which have been joined, inside a node if there's a rule.
pub fn Builder.close(
  edit self,
  checkpoint: Checkpoint,
  rule: u32?,
  start: Int,
  size: Int,
) -> Forest {
  spec inside = (old self).nodes_since(checkpoint)

  require @is_sealed()
  proved require checkpoint.leads_to(@checkpoint) and end_by(checkpoint.nodes(), start)
  claim @extends(checkpoint, shifted(result.nodes(), start)) and @has_cells_of(old self)
  claim if rule is some(number) {
    @last_id == old @last_id + 1
      and shifted(result.nodes(), start) == [@newest(number, start, size, inside)] + inside
  } else {
    shifted(result.nodes(), start) == inside
  }

  claim if rule is not none { result.piece.kind is :node }

  var parts = parts_after(edit @parts, @sealed_count, checkpoint.node_count)
  @sealed_count = checkpoint.node_count
  @draft.go_back(proof_only(Trail.empty()))
  @checkpoint = Checkpoint {
    ..checkpoint,
    tail: 0,
    held: proof_only(Held { nodes: checkpoint.nodes(), trail: Trail.empty() }),
  }

  move_all(edit parts, -start)
  nodes = if rule is some(number) { @node(number, parts, size) } else { @group(parts, size) }
  @add_part(nodes.moved(start))
  nodes
}

fn Builder.node(edit self, rule: u32, take parts: List<Forest>, size: Int) -> Forest {
  proved require are_apart(parts)
  claim identical(self, Builder { ..old self, last_id: old @last_id + 1 })
  claim result.piece.kind is :node
  claim result.nodes() == in_node(@last_id, @names.value.get(rule), size, nodes_of(parts))

  @last_id += 1
  Forest.of(Frozen.of(Piece.node(@names, @last_id, rule, size, parts, @has_lists)))
}

pub fn Builder.group(edit self, take parts: List<Forest>, size: Int) -> Forest {
  proved require are_apart(parts)
  claim @is_same_as(old self)
  claim result.nodes() == nodes_of(parts)

  if parts is [only] { return only }

  @group_count += 1
  Forest.of(Frozen.of(Piece.group(@names, @group_count, size, parts, @has_lists)))
}

fn move_all(edit parts: List<Forest>, distance: Int) {
  proved require are_apart(parts)
  claim nodes_of(parts) == shifted(nodes_of(old parts), distance) and are_apart(parts)

  for index in 0..parts.size {
    invariant parts.size == (old parts).size and identical(parts[index..], (old parts)[index..])
    invariant nodes_of(parts[..index]) == shifted(nodes_of((old parts)[..index]), distance)
    invariant every done in 0..index {
      parts[done].start == (old parts)[done].start + distance
        and parts[done].nodes() == shifted((old parts)[done].nodes(), distance)
    }

    proof shift_splits(nodes_of((old parts)[..index]), parts[index].nodes(), distance)
    parts[index].start += distance
  }
}

// Removes and returns the parts that come after the first `kept_count` nodes.
fn parts_after(edit parts: List<Forest>, node_count: Int, kept_count: Int) -> List<Forest> {
  proved require node_count == nodes_of(parts).size and are_apart(parts)
  claim are_apart(parts) and are_apart(result)
  claim nodes_of(parts) + nodes_of(result) == nodes_of(old parts)
    and nodes_of(parts).size == kept_count

  var first = parts.size, left = node_count
  while left > kept_count {
    first -= 1
    left -= parts[first].node_count()
  }

  if left != kept_count { panic("a checkpoint is never inside a part") }
  parts.split_off(first)
}
