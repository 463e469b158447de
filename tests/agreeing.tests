// Compares the package with the plain parser. Every answer has to be the same, even ids and counts.
// The two share some code, so each case is compared with the model too.

import random { Rng }
import reparser { Edit, Expr, Grammar, Node, Range, Rule, Tree }
import ../bench/editor/typist { Language }
import ../src/automaton { Automaton }
import ../src/grammar { names_of, program_of }
import ../src/shorts { key_count }
import ./plain/parser as plain_parser
import ./plain/tree as plain_tree
import ./support/generate {
  random_edit, random_edits, random_long_text, random_nested_rules, random_recovering_rules,
  random_rules, random_statements, random_text, with_high_keys, with_keywords, with_spare_rules,
}
import ./support/grammars { list_rules, nothing, rules_of, statement_rules }
import ./support/inspecting { shown }
import ./support/watched { Watched }

data Facts { id: Int, rule: Str, start: Int, end: Int, node_count: Int }

fn facts(nodes: [Node]) -> List<Facts> {
  nodes.map(node => {
    (start, end) = (node.range().start, node.range().end)
    Facts { id: node.id(), rule: node.rule(), start, end, node_count: node.node_count() }
  })
}

fn plain_facts(nodes: [plain_tree.Node]) -> List<Facts> {
  nodes.map(node => {
    (start, end) = (node.range().start, node.range().end)
    Facts { id: node.id(), rule: node.rule(), start, end, node_count: node.node_count() }
  })
}

fn expect_same_part(tree: Tree, plain: plain_tree.Tree, start: Int, end: Int) {
  plain_root = plain.root() catch error {
    expect shown(tree) == "{error}"
    return
  }

  nodes = tree.root().nodes_in(Range { start, end })
  plain_nodes = plain_root.nodes_in(plain_tree.Range { start, end })
  expect facts(nodes) == plain_facts(plain_nodes)
  for index in 0..nodes.size by 7 {
    expect facts(nodes[index].children()) == plain_facts(plain_nodes[index].children())
    expect facts(nodes[index].nodes_in(Range { start: start + 9, end: start + 14 }))
      == plain_facts(plain_nodes[index].nodes_in(plain_tree.Range {
        start: start + 9,
        end: start + 14,
      }))
  }
}

type Pair { fast: Watched, plain: plain_parser.Parser }

fn Pair.new(rules: [Rule], text: Str, block_size: Int) -> Pair {
  pair = Pair {
    fast: Watched.new(rules, text, block_size),
    plain: plain_parser.parse_in_blocks(Grammar.new(rules), text, block_size),
  }

  pair.expect_same_trees()
  pair
}

fn Pair.expect_same_trees(self) {
  expect_same_part(@fast.parser.tree(), @plain.tree(), 0, @fast.parser.text.size)
}

fn Pair.apply(edit self, edits: [Edit]) {
  plain = @plain.apply(edits) catch refusal {
    expect @fast.apply(edits) fails error and error == refusal
    expect @fast.parser.text == @plain.text
    return
  }

  fast = @fast.apply(edits)
  expect @fast.parser.text == @plain.text
  expect "{fast.work}" == "{plain.work}"
  expect "{fast.changed_ranges}" == "{plain.changed_ranges}"
  expect fast.reused_nodes == plain.reused_nodes

  (replaced, plain_replaced) = (fast.replaced(), plain.replaced())
  expect facts(replaced.removed) == plain_facts(plain_replaced.removed)
  expect facts(replaced.added) == plain_facts(plain_replaced.added)

  at = edits.first()?.start else 0
  expect_same_part(fast.tree, plain.tree, at - 10, at + 20)
}

// Makes so many calls with random edits, and then compares the whole trees.
fn Pair.edit_at_random(edit self, edit rng: Rng, call_count: Int) {
  for _ in 0..call_count { @apply(random_edits(edit rng, @fast.parser.text)) }
  @expect_same_trees()
}

fn compare_session(
  edit rng: Rng,
  rules: [Rule],
  text: Str,
  call_count: Int,
  block_sizes: [Int] = [1, 4, 30, 2048],
) {
  var pair = Pair.new(rules, text, block_sizes[rng.below(block_sizes.size)])
  pair.edit_at_random(edit rng, call_count)
}

fn compare_random_case(seed: u64) {
  var rng = random.new(seed)
  spares = [0, 0, 0, 28, 40, 254][rng.below(6)]
  rules = with_spare_rules(random_rules(edit rng), spares)
  text = if rng.below(2) == 0 { random_text(edit rng, 24) } else { random_long_text(edit rng) }
  compare_session(edit rng, rules, text, call_count: 15)
}

test "the parsers agree on random grammars, texts and edits" (seed: u64) {
  compare_random_case(seed)
}

test "the parsers agree on a random case where a short node once overflowed its count" {
  compare_random_case(8_589_934_846)
}

test "the parsers agree on repetitions that are nested in one rule" (seed: u64) {
  set_time_limit(120s)

  var rng = random.new(seed)
  rules = with_spare_rules(random_nested_rules(edit rng), [0, 0, 24, 40, 249][rng.below(5)])
  text = random_text(edit rng, 24) + random_text(edit rng, 3).repeat(rng.below(2) * rng.below(70))
  compare_session(edit rng, rules, text, call_count: 8)
}

test "the parsers agree on recovering lists" (seed: u64) {
  set_time_limit(120s)

  var rng = random.new(seed)
  rules = with_spare_rules(random_recovering_rules(edit rng), [0, 0, 24, 40, 249][rng.below(5)])
  text = if rng.below(3) == 0 { random_long_text(edit rng) } else { random_text(edit rng, 24) }
  compare_session(edit rng, rules, text, call_count: 8)
}

test "the parsers agree on half-typed statements and blocks" (seed: u64) {
  set_time_limit(120s)

  var rng = random.new(seed)
  var pair =
    Pair.new(statement_rules(), random_statements(edit rng, 100), [4, 30, 300, 2048][rng.below(4)])
  for _ in 0..12 {
    change = random_edit(edit rng, pair.fast.parser.text)
    pair.apply([Edit { ..change, text: random_statements(edit rng, 2) }])
  }

  pair.expect_same_trees()
}

test "the parsers agree on items that are only just levels, or only just not" {
  misses = List.filled(each(1, 2, 9, 10), Expr.rule("miss"))
  item = Expr.choice([Expr.literal("z".repeat(each(15, 16)))] + misses + [Expr.rule("a")])
  items = Expr.zero_or_more(item)
  top = each(items, Expr.optional(:one_or_more(:sequence([:literal("b"), items]))))
  bodies = [("top", top), ("miss", Expr.literal("a!")), ("a", Expr.any_char)]
  var pair = Pair.new(rules_of(bodies), "baaa", 2048)
  pair.apply([Edit.insert(2, "a")])
}

test "the parsers agree when items are added at the front of a list, among other edits" (
  seed: u64,
) {
  set_time_limit(120s)

  var rng = random.new(seed)
  rules = if rng.below(2) == 0 { list_rules() } else { random_rules(edit rng) }
  items = ["a ", " ", "(b)", "aab", "b", "é"].filter(_ => rng.below(2) == 0) + ["ab "]
  lead = ["", "(", "a (b "][rng.below(3)]
  text = lead + items[0].repeat(rng.below(40)) + (if lead == "" { "" } else { ")" })
  var pair = Pair.new(rules, text, [8, 64, 100, 2048][rng.below(4)])
  for _ in 0..40 {
    front = if pair.fast.parser.text.starts_with(lead) { lead.size } else { 0 }
    if rng.below(8) == 0 {
      pair.apply(random_edits(edit rng, pair.fast.parser.text))
    } else {
      pair.apply([Edit.insert(front, items[rng.below(items.size)])])
    }
  }

  pair.expect_same_trees()
}

test "the parsers agree when a list is tried from each of its items" (seed: u64) {
  set_time_limit(120s)

  var rng = random.new(seed)
  letters = Expr.one_or_more(:one_of("aé"))
  cell = [Expr.rule("cell"), Expr.rule("_cell"), letters, Expr.one_of("aé")][rng.below(4)]
  row = Expr.sequence([
    cell,
    :zero_or_more(:sequence([:optional(:literal("b")), cell])),
    :literal("è"),
  ])
  rules = rules_of([
    ("top", :recovering_list(:rule("row"), nothing(), nothing())),
    ("row", row),
    ("cell", letters),
    ("_cell", letters),
  ])

  cells = List.filled_by(rng.below(70), _ => ["ab", "ab", "aab", "éb"][rng.below(4)])
  text = cells.join("") + "èaè"
  compare_session(edit rng, rules, text, call_count: 4, block_sizes: [16, 64, 128, 300])
}

test "the parsers agree on grammars with a rule for each keyword" (seed: u64) {
  set_time_limit(120s)

  var rng = random.new(seed)
  rules = with_keywords(edit rng, random_rules(edit rng), [30, 36, 70, 140][rng.below(4)])
  text = random_text(edit rng, 16)
  compare_session(edit rng, rules, text, call_count: 6)
}

test "the parsers agree on many edits at once, some of which are refused" (seed: u64) {
  var rng = random.new(seed)
  var pair = Pair.new(list_rules(), "(if a (b c)) ;é\n".repeat(4), 8)
  for _ in 0..10 {
    edits = List.filled_by(rng.below(12), _ => {
      start = rng.below(pair.fast.parser.text.size + 2)
      text = ["", "", "x", " if ", "(a)", ";é\n"][rng.below(6)]
      Edit { start, end: start + [0, 0, 1, 2, 7][rng.below(5)], text }
    })

    pair.apply(edits)
  }
}

test "the parsers agree on an editor's work" {
  set_time_limit(120s)

  language = each(Language.all)
  var rng = random.new(1)
  var pair = Pair.new(language.rules(), language.file(edit rng, 9000), each(200, 2048))
  for round in 0..6 {
    for key in typist.burst(language, edit rng, pair.fast.parser.text) { pair.apply([key]) }
    for key in typist.open_and_undo(language, edit rng, pair.fast.parser.text) { pair.apply([key]) }
    pair.apply([typist.cut_or_paste(language, edit rng, pair.fast.parser.text)])
    if round == 3 { pair.apply(typist.replace_all(pair.fast.parser.text)) }
    pair.expect_same_trees()
  }
}

// The rest go past what fits in a short result or a page, where the general forms take over.

// Any number of characters. Each is tried against `miss_count` rules, and then makes `depth` nodes.
fn crowded(miss_count: Size, depth: Size) -> List<Rule> {
  misses = List.filled_by(miss_count, index => Rule { name: "miss{index}", body: :literal("a!") })
  levels = List.filled_by(depth, level => {
    Rule {
      name: "level{level}",
      body: if level == 0 { :any_char } else { :rule("level{level - 1}") },
    }
  })

  item = Expr.choice((misses + levels.last_items(1)).map(rule => Expr.rule(rule.name)))
  [Rule { name: "top", body: :zero_or_more(item) }] + misses + levels
}

test "the parsers agree when a block has too many results, or a page too many cells" {
  set_time_limit(120s)

  var pair = Pair.new(each(crowded(30, 1), crowded(30, 6), crowded(40, 6)), "a".repeat(4100), 2048)
  pair.apply([Edit.delete(2040, 2050)])  // This merges the two blocks.
  pair.apply([Edit.insert(3000, "a")])
  pair.apply([Edit.insert(10, "a".repeat(10))])  // This splits them again.
  pair.expect_same_trees()
}

test "the parsers agree on rules whose keys only just fit a short result, or only just don't" {
  set_time_limit(120s)

  var rng = random.new(u64(each(0..2)))
  rules = with_spare_rules(list_rules(), each(252, 2042, 2044, 2046))
  var pair = Pair.new(rules, "(if a (b c)) ;é\n".repeat(3), 30)
  pair.edit_at_random(edit rng, call_count: 3)
}

test "the parsers agree on random grammars whose keys are too high for a short result" (seed: u64) {
  set_time_limit(120s)

  var rng = random.new(seed)
  own_rules = match rng.below(3) {
    0 => random_rules(edit rng)
    1 => random_nested_rules(edit rng)
    else => random_recovering_rules(edit rng)
  }

  // The names are in order of key, so this fails if the spare rules stop doing their job.
  rules = with_high_keys(edit rng, own_rules)
  grammar = Grammar.new(rules)
  low_names = Automaton.new(program_of(grammar), names_of(grammar).value).names.value[..key_count]
  expect low_names.count(name => not name.text.starts_with("spare")) <= 3

  text = if rng.below(3) == 0 { random_long_text(edit rng) } else { random_text(edit rng, 24) }
  compare_session(edit rng, rules, text, call_count: 6)
}

test "the parsers agree when each word is in a page of its own" {
  set_time_limit(120s)

  var pair = Pair.new(list_rules(), "", 600)
  for _ in 0..620 { pair.apply([Edit.insert(pair.fast.parser.text.size, "a ")]) }
  pair.apply([Edit.delete(560, 620)])
  pair.expect_same_trees()
}

test "the parsers agree when each page links to the one before it" {
  var pair = Pair.new(list_rules(), "(((a) (b)) c)", 2048)
  for turn in 0..40 {
    start = if turn % 2 == 0 { 3 } else { 7 }
    pair.apply([Edit { start, end: start + 1, text: "x" }])
  }
}

test "the parsers agree when the ids in one page would be far apart" {
  set_time_limit(120s)

  var pair = Pair.new(crowded(0, 1), "a".repeat(132_001), 1)
  pair.apply([Edit.insert(132_001, "bc")])
  pair.apply([Edit { start: 132_002, end: 132_003, text: "d" }])
}

test "the parsers agree on results that are only just short, or only just long" {
  size = each(250..258)
  var pair = Pair.new(list_rules(), "({"a".repeat(size)}) b", each(100, 2048))
  for at in reverse size - 1..size + 4 {
    pair.apply([Edit.insert(at, " "), Edit.delete(at, at + 1)])
  }
}

test "the parsers agree when a short result reuses hundreds of nodes" {
  var pair = Pair.new(crowded(0, 5), "a".repeat(48), 2048)
  for _ in 0..6 { pair.apply([Edit.insert(0, "a")]) }
}

test "the parsers agree when a page fills up with nodes that are used again" {
  retries = List.filled(6, Expr.sequence([:rule("a"), :literal("!")]))
  top = Expr.zero_or_more(:choice(retries + [Expr.rule("a")]))
  var pair = Pair.new(rules_of([("top", top), ("a", :any_char)]), "a".repeat(3000), 2048)
  pair.apply([Edit.insert(1500, "!")])
  pair.expect_same_trees()
}

test "the parsers agree when a page would link to hundreds of others" {
  // Each lookahead makes a long node, which ends a page.
  apart = Expr.zero_or_more(:sequence([:rule("a"), :followed_by(:rule("rest"))]))
  top = Expr.choice([:sequence([:literal("!"), apart]), :zero_or_more(:rule("a"))])
  rules = rules_of([("top", top), ("a", :any_char), ("rest", :zero_or_more(:any_char))])
  var pair = Pair.new(rules, "!" + "a".repeat(700), 2048)
  pair.apply([Edit.delete(0, 1)])
  pair.expect_same_trees()
}

test "the parsers agree when one byte settles more calls than a move can count" {
  set_time_limit(120s)

  top = Expr.choice(List.filled(66_000, Expr.rule("a")) + [Expr.zero_or_more(:any_char)])
  rules = with_spare_rules(rules_of([("top", top), ("a", :literal("a"))]), each(0, 40))
  var pair = Pair.new(rules, "b", 2048)
  pair.apply([Edit.insert(1, "c")])
}
