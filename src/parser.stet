// Keeps a text, its tree and the remembered results in step.

part proofs/parser

import ./builder { Builder }
import ./edits as text_edits { Edit, EditError, edited, splices_of }
import ./errors { Fault, ParseError, locate_all }
import ./expected { Expected, distinct }
import ./failures { Scene }
import ./forest { Forest, Names, nodes_in }
import ./grammar { Grammar }
import ./ledger { Fact, Ledger }
import ./lines { Lines }
import ./machine { Machine }
import ./meaning as definition { Meaning, Span }
import ./memo { BlockSize, Memo }
import ./name { Name, has_lists }
import ./notes { Goal, Notes }
import ./numbering {
  after_all, all_after, has_all, id_names_one_node, only_gains, survivors_are_numbered,
}
import ./outcome { Outcome }
import ./replay { Replay, Search }
import ./splice { Splice }
import ./stored { Stored, errors_in, first_tree }
import ./tree { Node, Range, SyntaxError, Top, Tree, heads_of }
import ./truth { Input, spans_of }
import ./update { Update, Work }

// This is also how long a stretch is, so changing it would change the counts of work.
const usual_block_size = 2048

pub type Parser {
  grammar: Grammar,
  pub readonly text: Text,
  machine: Machine,
  outcome: Outcome,
  lines: Lines,
  notes: Notes? = none,  // There are none until it's asked about an error.
}
  // Whatever edits led to this text, the outcome is that of a fresh parse, and nothing is stale.
  claim input_of(@grammar, @text).meaning_of(@outcome.fact(0, 0)) == fresh_parse(@grammar, @text)
  claim @machine.is_sound(input_of(@grammar, @text)) and @machine.builder.nodes() == []
  claim has_all(@machine.known, nodes_in(@outcome.nodes))
  claim if @notes is some(notes) { notes.are_true(scene_of(@grammar, @text)) }
  claim @lines.are_true(@text.bytes)

spec fn input_of(grammar: Grammar, text: Str) -> Input {
  Input {
    program: grammar.program.value,
    names: grammar.names.value,
    automaton: grammar.automaton.value,
    text: text.bytes,
  }
}

spec fn scene_of(grammar: Grammar, text: Str) -> Scene {
  Scene { program: grammar.program.value, roles: grammar.roles.value, text: text.bytes }
}

spec fn fresh_parse(grammar: Grammar, text: Str) -> Meaning {
  definition.meaning(grammar.program.value, 0, text.bytes, 0)
}

// Parses a text from scratch. If it doesn't match the grammar, the tree says where.
pub fn Parser.new(grammar: Grammar, take text: Text) -> Parser {
  claim result.text == text and identical(result.grammar, grammar)

  parse_in_blocks(grammar, text, usual_block_size)
}

// Tests pass a small block size, so that a short text has many blocks.
pub fn parse_in_blocks(grammar: Grammar, take text: Text, block_size: BlockSize) -> Parser {
  claim result.text == text and identical(result.grammar, grammar)

  var machine = Machine {
    memo: Memo.new(text.size, block_size, grammar.automaton.levels, grammar.automaton.is_wide),
    builder: Builder.new(grammar.automaton.names),
  }

  outcome = machine.run(
    grammar.program.value,
    grammar.automaton.value,
    text,
    proof_only(input_of(grammar, text)),
  )
  Parser { grammar, text, machine, outcome, lines: Lines.new(block_size) }
}

// Makes the edits in order, and then reparses once. Each edit's range refers to the text that the
// ones before it leave. If one doesn't fit, none is made.
pub fn Parser.apply(edit self, edits: [Edit]) -> Update fails EditError {
  claim if succeeds { identical(result.tree, @tree()) } else { identical(self, old self) }
  claim identical(@grammar, old @grammar)

  // It makes every edit in order, or else says which is the first that doesn't fit.
  claim if succeeds { edited(old @text.bytes, edits) == @text.bytes }
  claim if fails error { edited(old @text.bytes, edits) fails error }

  // The reparse only starts with results whose examined text every edit left alone.
  claim before Machine.run(machine) {
    machine.memo.ledger == (old @machine.memo.ledger).after_all(splices_of(edits))
  }

  // An id from any earlier call is only ever used for the same node, while its text is unedited.
  claim if succeeds {
    @machine.builder.last_id >= old @machine.builder.last_id
      and only_gains(
        all_after(old @machine.known, splices_of(edits)),
        @machine.known,
        old @machine.builder.last_id,
      )
  }

  // A node that has the id of one in the previous tree is that node, moved by the edits.
  claim if succeeds {
    every before in nodes_in(old @outcome.nodes) {
      every node in nodes_in(@outcome.nodes) {
        if node.id == before.id { after_all(before, splices_of(edits)) == node }
      }
    }
  }

  previous = @tree()
  unedited = text_edits.apply(edit @text, edits)
  @lines.keep(unedited)

  remembered = @machine.memo.result_count
  splices = edits.map(change => change.splice())
  @machine.memo.apply_all(splices)
  if edit @notes is some(notes) {
    notes.apply_all(edits, proof_only(scene_of(@grammar, old @text)))
  }

  @machine.known = proof_only(all_after(@machine.known, splices))
  proof {
    prove splices == splices_of(edits)
    survivors_stay_true(
      input_of(@grammar, old @text),
      old @machine.memo.ledger,
      old @machine.known,
      edits,
    )
    survivors_are_numbered(old @machine.known, splices, @machine.builder.last_id)
  }

  kept = @machine.memo.result_count
  @machine.memo.begin_revision()
  @outcome = @machine.run(
    @grammar.program.value,
    @grammar.automaton.value,
    @text,
    proof_only(input_of(@grammar, @text)),
  )
  prove every before in nodes_in(old @outcome.nodes) {
    every node in @machine.known {
      if node.id == before.id { after_all(before, splices) == node }
    }
  } by {
    id_names_one_node(
      old @machine.known,
      splices,
      @machine.known,
      old @machine.builder.last_id,
      before,
    )
  }

  work = Work {
    kept,
    discarded: remembered - kept,
    reused: @machine.reused,
    evaluated: @machine.memo.result_count - kept - @machine.new_stretches,
  }

  Update.new(previous, @tree(), unedited, work)
}

// Returns the tree of the current text, in constant time.
pub fn Parser.tree(self) -> Tree {
  spec fresh = fresh_parse(@grammar, @text)

  claim (result.top is :root(_)) == (fresh.is_match and fresh.size == @text.size)
  claim if result.top is :root(root) and @text.size > 0 {
    root.nodes() == nodes_in(@outcome.nodes)
      and spans_of(@grammar.names.value, root.nodes()) == fresh.spans
      and first_tree(root.nodes()) == root.nodes()
  }

  claim if result.top is :root(root) and @text.size == 0 { is_empty_root(root, @grammar.names) }

  // An error is at the furthest character examined, or the first that the start rule left over.
  claim if result.top is :error(error) {
    is_char_at(@text, error.at, max(fresh.size, fresh.examined - 1))
  }

  proof definition.meaning_holds_its_spans(@grammar.program.value, 0, @text.bytes, 0)
  proof truth.nodes_are_as_spans(@grammar.names.value, nodes_in(@outcome.nodes), fresh)
  Tree.new(top_of(@outcome, @text, @grammar.names))
}

// Lists the current text's errors. There's one for each error node, in the text's order with
// parents first, or just one if the text has no tree. This only changes what the next list can
// reuse.
pub fn Parser.errors(edit self) -> List<ParseError> {
  spec fresh = fresh_parse(old @grammar, old @text)
  spec has_tree = fresh.is_match and fresh.size == old @text.size
  spec skipped = error_spans(old @grammar.names.value, fresh.spans)

  // Skipped text is never hidden.
  claim result.is_empty() == (has_tree and skipped.size == 0)

  // Whatever edits led to this text, its errors are those of a fresh parse.
  claim if has_tree {
    result.size == skipped.size and every index, error in result {
      is_error_of(error.fault(), skipped[index], @grammar, @text)
    }
  } else {
    result.size == 1 and is_error_without_tree(result[0].fault(), @grammar, @text)
  }

  // A line and column name the same place as the byte offset beside them.
  claim every error in result { error.is_located_in(@text.bytes) }

  // Asking leaves the tree, the ids to come and what the parse may reuse as they were.
  claim identical(@grammar, old @grammar)
    and @text == old @text
    and identical(@outcome, old @outcome)
  claim identical(@machine, Machine { ..old @machine, memo: @machine.memo })
    and @machine.memo.ledger == old @machine.memo.ledger

  nodes = @error_nodes()
  top = @tree().top
  if top is :root(_) and nodes.is_empty() { return [] }

  replay = Replay {
    program: @grammar.program.value,
    automaton: @grammar.automaton.value,
    roles: @grammar.roles.value,
    text: @text,
    input: proof_only(input_of(@grammar, @text)),
    known: @machine.known,
  }

  var search = Search { notes: @notes.take() else Notes.new(@text.size, @machine.memo.block_size) }
  faults: List<Fault> = if top is :error(SyntaxError { at }) {
    var expected = replay.expected_by(Goal { op: 0, at: 0 }, at, edit @machine.memo, edit search)
    if @outcome.is_match and @outcome.size == at { expected.push(:end_of_text) }
    [Fault { range: Range { start: at, end: at }, position: at, expected }]
  } else {
    faults_of(nodes, @grammar, replay, edit @machine.memo, edit search)
  }

  @notes = search.notes
  locate_all(faults, @text, edit @lines)
}

spec fn error_spans(names: [Name], spans: [Span]) -> [Span] {
  spans.filter(span => names.get(span.rule)?.list is not none)
}

// The attempt is that of the list's item, at the node's start.
spec fn is_error_of(error: Fault, node: Span, grammar: Grammar, text: Str) -> Bool {
  list = grammar.names.value.get(node.rule)?.list else return false
  item = grammar.list_items.value.get(list) else return false
  scene = scene_of(grammar, text)
  (error.range.start, error.range.end) == (node.start, node.end)
    and is_char_at(
      text,
      error.position,
      node.start + max(0, scene.meaning(item, node.start).examined - 1),
    )
    and error.expected == distinct(scene.failures(item, node.start, error.position))
}

spec fn is_error_without_tree(error: Fault, grammar: Grammar, text: Str) -> Bool {
  fresh = fresh_parse(grammar, text)
  expected = distinct(scene_of(grammar, text).failures(0, 0, error.position))
  has_stopped_there = fresh.is_match and fresh.size == error.position
  error.range.start == error.range.end == error.position
    and is_char_at(text, error.position, max(fresh.size, fresh.examined - 1))
    and error.expected
      == if has_stopped_there { expected + [Expected.end_of_text] } else { expected }
}

fn Parser.error_nodes(self) -> List<Node> {
  spec fresh = fresh_parse(@grammar, @text)
  spec names = @grammar.names.value

  claim if fresh.is_match and fresh.size == @text.size {
    spans_of(names, heads_of(result)) == error_spans(names, fresh.spans)
      and every node in result { node.nodes()[0].rule is some(name) and names.has(name) }
  }

  proof definition.meaning_holds_its_spans(@grammar.program.value, 0, @text.bytes, 0)
  proof errors_are_as_spans(names, nodes_in(@outcome.nodes), fresh.spans)
  if not has_lists(@grammar.names.value) { return [] }

  root = @tree().root() catch _ { return [] }
  root.error_nodes()
}

fn faults_of(
  nodes: [Node],
  grammar: Grammar,
  replay: Replay,
  edit memo: Memo,
  edit search: Search,
) -> List<Fault> {
  spec spans = spans_of(grammar.names.value, heads_of(nodes))

  proved require replay.can_use(memo) and search.is_sound(replay.scene())
  proved require replay.scene() == scene_of(grammar, replay.text)
  proved require every node in nodes {
    node.nodes()[0].rule is some(name) and grammar.names.value.has(name)
  }

  claim memo.is_like(old memo) and search.is_sound(replay.scene()) and result.size == nodes.size
  claim every index, error in result { is_error_of(error, spans[index], grammar, replay.text) }

  var faults = List<Fault>()
  for done, node in nodes {
    invariant memo.is_like(old memo) and search.is_sound(replay.scene()) and faults.size == done
    invariant every index, error in faults {
      is_error_of(error, spans[index], grammar, replay.text)
    }

    range = node.range()
    list = node.name().list else panic("it's an error node")
    item = Goal { op: grammar.list_items.value[list], at: range.start }
    examined = replay.result_of(item, edit memo, edit search).examined
    position = char_start(replay.text, range.start + max(0, examined - 1))
    expected = replay.expected_by(item, position, edit memo, edit search)
    faults.push(Fault { range, position, expected })
  }

  faults
}

// There's only a root if the start rule matched the whole text.
fn top_of(outcome: Outcome, text: Str, names: Names) -> Top {
  claim (result is :root(_)) == (outcome.is_match and outcome.size == text.size)
  claim if result is :root(root) and text.size > 0 { root.nodes() == nodes_in(outcome.nodes) }
  claim if result is :root(root) and text.size == 0 { is_empty_root(root, names) }
  claim if result is :error(error) {
    is_char_at(text, error.at, max(outcome.size, outcome.examined - 1))
  }

  if outcome.is_match and outcome.size == text.size {
    if text.is_empty() { return :root(forest.empty_root(names)) }
    return :root(outcome.nodes else panic("the start rule isn't hidden"))
  }

  :error(SyntaxError { at: char_start(text, max(outcome.size, outcome.examined - 1)) })
}

fn char_start(text: Str, byte: Int) -> Size {
  claim is_char_at(text, result, byte)

  var at = byte
  while not text.is_boundary(at) { at -= 1 }

  at
}

spec fn is_empty_root(root: Forest, names: Names) -> Bool {
  root.nodes() == [Stored { id: 0, rule: names.value.get(0), start: 0, end: 0, descendants: 0 }]
}

// Whether `start` is where the character begins that has this byte. The end of the text is one too.
spec fn is_char_at(text: Str, start: Int, byte: Int) -> Bool {
  start <= byte
    and text.is_boundary(start)
    and every later in start + 1..=byte { not text.is_boundary(later) }
}
