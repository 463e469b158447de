// A slow, plain parser to compare the package with. It recurses over the caller's own expressions,
// keeps absolute positions, and calls none of the package's code.

import reparser { Edit, Expr, Rule }
import ../support/inspecting { all_within, parts_of }

// One node of a tree, which is a list of these with each parent before its children.
pub data Row { id: Int, depth: Int, rule: Text, start: Int, end: Int }

// `end` is none for a mismatch. `reach` is the position after the last that was examined.
data Attempt { end: Int?, reach: Int, rows: List<Row> = [], is_kept: Bool = false }

// Stands for one expression in the rules. Two could share a number, but only by a rare accident.
// It's adrift if the nearest item around it has something of varying size before it. A recovering
// list's path is skipping if it stands for the repetition in that list's error rule.
data Path {
  number: u64,
  repetition_depth: Int = 0,
  is_adrift: Bool = false,
  is_skipping: Bool = false,
}

fn Path.part(self, index: Int) -> Path {
  Path { ..self, number: ((@number ^ (@number >> 29)) +% u64(index + 1)) *% 0x9e37_79b9_7f4a_7c15 }
}

// What a result is for: a rule, a list's error rule, a level, or a stretch of a repetition's items.
type Subject = rule(Text) | error(Path) | level(Path) | stretch(Path)

// Where a stretch that a repetition has gone over ends.
data Pass { path: Path, end: Int }

pub type Model {
  pub readonly text: Text,
  blocks: Blocks,
  results: Map<(Subject, Int), Attempt> = Map(),  // By position too.
  passes: Map<Int, List<Pass>> = Map(),           // The latest parse's, by their block's start.
  parse_count: Int = 0,
  pub readonly rules_run: Int = 0,
  pub readonly reuse_count: Int = 0,
  pub readonly error_at: Int? = none,  // This is for the latest parse.
}

pub fn Model.new(text: Str, block_size: Int = 2048) -> Model {
  Model { text, blocks: Blocks { size: block_size, starts: starts_in(0, text.size, block_size) } }
}

// Returns no rows if the text doesn't match.
pub fn Model.parse(edit self, rules: [Rule]) -> List<Row> {
  for _, edit known in @results { known.is_kept = true }
  @parse_count += 1
  @passes.clear()
  whole = @rule(rules, rules[0].name, 0)
  if whole.end != @text.size {
    furthest = max(whole.end else 0, whole.reach - 1)
    @error_at = List.filled_by(furthest + 1, at => at).last_where(at => @text.is_boundary(at))
    return []
  }

  @error_at = none
  if @text.is_empty() {
    return [Row { id: 0, depth: 0, rule: rules[0].name, start: 0, end: 0 }]
  }

  whole.rows
}

pub fn Model.result_count(self) -> Int { @results.count((key, _) => key.0 is not :level(_)) }

// Keeps a result if all the bytes that it examined are still there, and still side by side.
pub fn Model.apply(edit self, change: Edit) {
  var origins = Origins.new(@text)
  origins.apply(change)
  var destinations: List<Int?> = List.filled_by(@text.size + 1, _ => none)
  for at, origin in origins.positions {
    if origin is some(old_at) { destinations[old_at] = at }
  }

  @text = @text[..change.start] + change.text + @text[change.end..]
  @blocks.apply(change, @text.size)

  for (subject, at), known in replace(edit @results, Map()) {
    shift = (destinations[at] else continue) - at
    if any byte in at..known.reach { destinations[byte] != byte + shift } { continue }

    @results[(subject, at + shift)] = Attempt {
      end: known.end.map(end => end + shift),
      reach: known.reach + shift,
      rows: known.rows.map(row => Row { ..row, start: row.start + shift, end: row.end + shift }),
    }
  }
}

// Where the text is divided, which only decides where stretches end.
data Blocks { size: Int, starts: List<Int> }

fn starts_in(start: Int, end: Int, size: Int) -> List<Int> {
  List.filled_by(max(1, (end - start) / size), index => start + index * size)
}

// Divides the edited blocks again, with as many more as it takes to have half a block's text.
fn Blocks.apply(edit self, change: Edit, text_size: Int) {
  shift = change.text.size - (change.end - change.start)
  start = @starts.last_where(at => at <= change.start) else panic("the first block is at 0")
  later = @starts.filter(at => at > change.end and at + shift > start + @size / 2)
  moved = later.map(at => at + shift)
  edited = starts_in(start, moved.first() else text_size, @size)
  @starts = @starts.filter(at => at < start) + edited + moved
}

fn Model.block_start(self, at: Int) -> Int {
  @blocks.starts[@blocks.starts.partition_point(start => start <= at) - 1]
}

fn Model.block_end(self, at: Int) -> Int {
  @blocks.starts.get(@blocks.starts.partition_point(start => start <= at)) else @text.size
}

fn Model.attempt(edit self, rules: [Rule], expr: Expr, path: Path, at: Int) -> Attempt {
  is_inner = path.repetition_depth > 0 and is_repetition(expr)
  is_run = expr is not :recovering_list(_, _, _) and parts_of(expr).all(is_terminal)
  if is_inner and path.is_adrift and not is_run {
    return @level(rules, expr, Path { ..path, is_adrift: false }, at)
  }

  match expr {
    :literal(text) => @attempt(rules, :sequence(single_chars(text)), path, at)
    :range(low, high) => @one_char(at, char => low <= char <= high)
    :one_of(chars) => @attempt(rules, :choice(single_chars(chars)), path, at)
    :any_char => @one_char(at, _ => true)
    :rule(name) => @rule(rules, name, at)
    :sequence(parts) => {
      var all = nothing_at(at), is_adrift = path.is_adrift
      for index, part in parts {
        all.add(@attempt(rules, part, Path { ..path.part(index), is_adrift }, all.end else break))
        is_adrift = is_adrift or not (is_terminal(part) or is_lookahead(part))
      }

      all
    }
    :choice(options) => {
      var reach = at
      for index, option in options {
        next = @attempt(rules, option, path.part(index), at)
        reach = max(reach, next.reach)
        if next.end is not none { return Attempt { ..next, reach } }
      }

      Attempt { end: none, reach }
    }
    :optional(inner) => {
      tried = @attempt(rules, inner, path.part(0), at)
      Attempt { ..tried, end: tried.end else at }
    }
    :zero_or_more(_) | :recovering_list(_, _, _) => @repeat(rules, expr, path, at)
    :one_or_more(_) => @repeat_at_least_once(rules, expr, path, at)
    :followed_by(inner) | :not_followed_by(inner) => {
      tried = @attempt(rules, inner, path.part(0), at)
      passes = (tried.end is not none) == (expr is :followed_by(_))
      Attempt { end: if passes { at } else { none }, reach: tried.reach }
    }
  }
}

fn is_terminal(expr: Expr) -> Bool { expr is :literal(_) | :range(_, _) | :one_of(_) | :any_char }
fn is_lookahead(expr: Expr) -> Bool { expr is :followed_by(_) | :not_followed_by(_) }

fn is_repetition(expr: Expr) -> Bool {
  expr is :zero_or_more(_) | :one_or_more(_) | :recovering_list(_, _, _)
}

// The path is the repetition's.
fn Model.next_item(edit self, rules: [Rule], repetition: Expr, path: Path, at: Int) -> Attempt {
  if repetition is :zero_or_more(item) | :one_or_more(item) {
    own = Path { number: path.part(0).number, repetition_depth: path.repetition_depth + 1 }
    return @item(rules, item, own, at)
  }

  :recovering_list(item, end, skip) = repetition else panic("it's a repetition")
  tried = @item(rules, item, path.list_part(0), at)
  if not path.is_skipping {
    if tried.end is not none { return tried }
    return @error(rules, repetition, path, at).after(tried)
  }

  if tried.end is not none { return Attempt { end: none, reach: tried.reach } }
  ending = @item(rules, end, path.list_part(1), at).after(tried)
  if ending.end is not none { return Attempt { end: none, reach: ending.reach } }
  skipped = @item(rules, skip, path.list_part(2), at).after(ending)
  if skipped.end is not none { skipped } else { @one_char(at, _ => true).after(skipped) }
}

// Each part of a recovering list is like the item of a nested repetition.
fn Path.list_part(self, index: Int) -> Path {
  Path { number: @part(index).number, repetition_depth: 2 }
}

fn Attempt.after(self, failed: Attempt) -> Attempt {
  Attempt { ..self, reach: max(@reach, failed.reach) }
}

fn Model.error(edit self, rules: [Rule], list: Expr, path: Path, at: Int) -> Attempt {
  if @recall(:error(path), at) is some(known) { return known }

  tried = @repeat_at_least_once(rules, list, Path { ..path, is_skipping: true }, at)
  @remember_rule(:error(path), "error", tried, at)
}

fn Model.repeat_at_least_once(
  edit self,
  rules: [Rule],
  expr: Expr,
  path: Path,
  at: Int,
) -> Attempt {
  var all = @next_item(rules, expr, path, at)
  if all.end is some(end) { all.add(@repeat(rules, expr, path, end)) }
  all
}

fn Model.item(edit self, rules: [Rule], item: Expr, own: Path, at: Int) -> Attempt {
  parts = all_within(item)
  texts = parts.sum(part => if part is :literal(text) | :one_of(text) { text.size / 16 } else { 0 })
  is_heavy = parts.size + texts > if own.repetition_depth == 1 { 12 } else { 4 }
  if is_heavy or parts.any(is_repetition) {
    @level(rules, item, own, at)
  } else {
    @attempt(rules, item, own, at)
  }
}

fn Model.level(edit self, rules: [Rule], expr: Expr, path: Path, at: Int) -> Attempt {
  if @recall(:level(path), at) is some(known) { return known }

  tried = @attempt(rules, expr, path, at)
  if tried.reach > at { @results[(:level(path), at)] = tried }
  tried
}

fn nothing_at(at: Int) -> Attempt { Attempt { end: at, reach: at } }

fn Attempt.matched_end(self) -> Int { @end else panic("this is only asked of a match") }

fn Attempt.add(edit self, next: Attempt) {
  (@end, @reach) = (next.end, max(@reach, next.reach))
  if next.end is none { @rows.clear() } else { @rows += next.rows }
}

// Remembers each stretch of items that ends by running past the end of the block where it began, or
// by reaching a longer one that was kept. It remembers the last too, if that is stable. Where
// it's retracing, the block is divided into steps, which end its stretches in the same way.
fn Model.repeat(edit self, rules: [Rule], expr: Expr, path: Path, at: Int) -> Attempt {
  retraced_end = @passed_end(path, at)
  is_retracing = at < retraced_end
  var all = nothing_at(at)
  while all.end is some(start) {
    if @recall(:stretch(path), start) is some(known) {
      all.add(known)
      continue
    }

    rules_run_at_start = @rules_run
    var stretch = nothing_at(start), has_arrived = false, streak = 0
    limit = if start < retraced_end { @step_end(start) } else { @block_end(start) }
    while stretch.end is some(end) and end <= limit and not has_arrived {
      rules_run = @rules_run
      next = @next_item(rules, expr, path, end)
      streak = if @rules_run > rules_run { 0 } else { streak + Int(next.rows.size > 0) }

      if next.end is none {
        is_long = end - start > @blocks.size / if is_retracing { 64 } else { 8 }
        is_stable = start > at and is_long and @rules_run == rules_run_at_start
        if is_stable or streak >= 12 and @parse_count > 1 {
          @remember_stretch(path, start, stretch)
        } else if end - start > @blocks.size / 8 {
          @add_pass(path, start, end)
        }

        all.add(Attempt { ..stretch, reach: max(stretch.reach, next.reach) })
        return all
      }

      stretch.add(next)
      has_arrived = any place in end + 1..min(next.matched_end() + 1, @block_end(start)) {
        @results.get((:stretch(path), place)) is some(later)
          and later.is_kept
          and later.matched_end() - place > place - start
      }
    }

    is_slight = stretch.rows.size < 8 and stretch.matched_end() - start < @blocks.size / 16
    is_forgotten = start == at
      and if is_retracing { stretch.rows.size > 0 } else { is_slight and @parse_count > 1 }
    if not is_forgotten { @remember_stretch(path, start, stretch) }

    all.add(stretch)
  }

  panic("a stretch always matches")
}

fn Model.remember_stretch(edit self, path: Path, start: Int, stretch: Attempt) {
  @results[(:stretch(path), start)] = stretch
  @add_pass(path, start, stretch.matched_end())
}

fn Model.add_pass(edit self, path: Path, start: Int, end: Int) {
  @passes.get_or_insert(@block_start(start), []).push(Pass { path, end })
}

// How far a repetition's passes have got, of those that started in the same block as `at`.
fn Model.passed_end(self, path: Path, at: Int) -> Int {
  passes = @passes.get(@block_start(at)) else return 0
  passes.filter(pass => pass.path == path).map(pass => pass.end).max() else 0
}

fn Model.step_end(self, at: Int) -> Int {
  var end = @block_start(at)
  while end <= at { end += max(1, @blocks.size / 64) }
  min(end, @block_end(at))
}

fn Model.recall(edit self, subject: Subject, at: Int) -> Attempt? {
  known = try @results.get((subject, at))
  @reuse_count += Int(known.is_kept and (subject is not :level(_) or known.rows.size > 0))
  Attempt { ..known, is_kept: false }
}

fn single_chars(text: Str) -> List<Expr> { text.char_list().map(char => Expr.range(char, char)) }

fn Model.one_char(self, at: Int, accepts: fn(Char) -> Bool) -> Attempt {
  (char, size) = @text.bytes.decode_char(at) else return Attempt { end: none, reach: at + 1 }
  Attempt { end: if accepts(char) { at + size } else { none }, reach: at + size }
}

fn Model.rule(edit self, rules: [Rule], name: Str, at: Int) -> Attempt {
  if @recall(:rule(name), at) is some(known) { return known }

  index = rules.find_where(each => each.name == name) else panic("the grammar was accepted")
  rule = rules[index]
  tried = @attempt(rules, rule.body, Path { number: 0 }.part(index), at)
  @remember_rule(:rule(name), if rule.is_hidden { none } else { name }, tried, at)
}

// A hidden rule has no name for a node.
fn Model.remember_rule(
  edit self,
  subject: Subject,
  node_name: Str?,
  take tried: Attempt,
  at: Int,
) -> Attempt {
  if tried.reach == at { return tried }  // It has no text to be kept with.

  @rules_run += 1
  if node_name is some(name) and tried.end is some(end) and end > at {
    tried.rows.insert(0, Row { id: @rules_run, depth: 0, rule: name, start: at, end })
    for edit row in tried.rows[1..] { row.depth += 1 }
  }

  @results[(subject, at)] = tried
  tried
}

// For each position in an edited text, where it came from. The end of the text is a position too.
pub type Origins { positions: List<Int?> }

pub fn Origins.new(text: Str) -> Origins {
  Origins { positions: List.filled_by(text.size + 1, at => at) }
}

pub fn Origins.apply(edit self, change: Edit) {
  @positions.remove_range(change.start, change.end)
  for _ in change.text.bytes { @positions.insert(change.start, none) }
}

// Returns whether each byte of the new text is changed, as README.md defines that.
pub fn Origins.changed_bytes(self, before: [Row], after: [Row]) -> List<Bool> {
  all = List.filled_by(@positions.size - 1, at => at)
  unedited = all.filter(at => @positions[at] is not none)
  var old_rules = Map<List<Int>, List<Text>>(), new_rules = Map<List<Int>, List<Text>>()
  for row in before {
    bytes = all.filter(at => @positions[at] is some(origin) and row.covers(origin))
    old_rules.get_or_insert(bytes, []).push(row.rule)
  }

  for row in after {
    new_rules.get_or_insert(unedited.filter(at => row.covers(at)), []).push(row.rule)
  }

  differing = (old_rules.keys() + new_rules.keys()).filter(
    bytes => old_rules.get(bytes) != new_rules.get(bytes)
  )
  all.map(at => @positions[at] is none or differing.any(bytes => bytes.has(at)))
}

// Whether a byte of the new text is an old one, with the same rules around it as it had.
pub fn Origins.looks_the_same(self, at: Int, before: [Row], after: [Row]) -> Bool {
  @positions[at] is some(origin) and rules_around(before, origin) == rules_around(after, at)
}

// Whether the bytes on either side of a position weren't neighbors before.
pub fn Origins.is_seam(self, at: Int) -> Bool {
  left = if at == 0 { -1 } else { @positions[at - 1] else return true }
  @positions[at] != left + 1
}

fn rules_around(rows: [Row], at: Int) -> List<Text> {
  rows.filter(row => row.covers(at)).map(row => row.rule)
}

fn Row.covers(self, at: Int) -> Bool { @start <= at < @end }
