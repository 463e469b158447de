// A slow, plain parser to compare the package with. It recurses over the caller's own expressions,
// keeps absolute positions, and calls none of the package's code.

import reparser { Edit, Expr, Rule }

// One node of a tree, which is a list of these with each parent before its children.
pub data Row { id: Int, depth: Int, rule: Text, start: Int, end: Int }

// `end` is none for a mismatch. `reach` is the position after the last that was examined.
data Attempt { end: Int?, reach: Int, rows: List<Row> = [] }

pub type Model {
  pub readonly text: Text,
  results: Map<(Text, Int), Attempt> = Map(),  // By rule and position.
  pub readonly rules_run: Int = 0,
}

pub fn Model.new(text: Str) -> Model { Model { text } }

// Returns no rows if the text doesn't match.
pub fn Model.parse(edit self, rules: [Rule]) -> List<Row> {
  whole = @attempt(rules, :rule(rules[0].name), 0)
  if whole.end != @text.size { return [] }
  if @text.is_empty() {
    return [Row { id: 0, depth: 0, rule: rules[0].name, start: 0, end: 0 }]
  }

  whole.rows
}

pub fn Model.result_count(self) -> Int { @results.size }

// Keeps a result if all the bytes that it examined are still there, and still side by side.
pub fn Model.apply(edit self, change: Edit) {
  var origins = Origins.new(@text)
  origins.apply(change)
  @text = @text[..change.start] + change.text + @text[change.end..]

  for (name, at), known in replace(edit @results, Map()) {
    new_at = origins.positions.find(at) else continue
    examined: List<Int?> = List.filled_by(known.reach - at, offset => at + offset)
    if origins.positions[new_at..].first_items(examined.size) != examined { continue }

    shift = new_at - at
    @results[(name, new_at)] = Attempt {
      end: known.end.map(end => end + shift),
      reach: known.reach + shift,
      rows: known.rows.map(row => Row { ..row, start: row.start + shift, end: row.end + shift }),
    }
  }
}

fn Model.attempt(edit self, rules: [Rule], expr: Expr, at: Int) -> Attempt {
  match expr {
    :literal(text) => @attempt(rules, :sequence(single_chars(text)), at)
    :range(low, high) => @one_char(at, char => low <= char <= high)
    :one_of(chars) => @attempt(rules, :choice(single_chars(chars)), at)
    :any_char => @one_char(at, _ => true)
    :rule(name) => @rule(rules, name, at)
    :sequence(parts) => {
      var end = at, reach = at, rows = List<Row>()
      for part in parts {
        next = @attempt(rules, part, end)
        reach = max(reach, next.reach)
        end = next.end else return Attempt { end: none, reach }
        rows += next.rows
      }

      Attempt { end, reach, rows }
    }
    :choice(options) => {
      var reach = at
      for option in options {
        next = @attempt(rules, option, at)
        reach = max(reach, next.reach)
        if next.end is not none { return Attempt { ..next, reach } }
      }

      Attempt { end: none, reach }
    }
    :optional(inner) => {
      tried = @attempt(rules, inner, at)
      Attempt { ..tried, end: tried.end else at }
    }
    :zero_or_more(item) | :one_or_more(item) => {
      var end = at, reach = at, rows = List<Row>()
      loop {
        next = @attempt(rules, item, end)
        reach = max(reach, next.reach)
        end = next.end else break
        rows += next.rows
      }

      Attempt { end: if end == at and expr is :one_or_more(_) { none } else { end }, reach, rows }
    }
    :followed_by(inner) | :not_followed_by(inner) => {
      tried = @attempt(rules, inner, at)
      passes = (tried.end is not none) == (expr is :followed_by(_))
      Attempt { end: if passes { at } else { none }, reach: tried.reach }
    }
  }
}

fn single_chars(text: Str) -> List<Expr> { text.char_list().map(char => Expr.range(char, char)) }

fn Model.one_char(self, at: Int, accepts: fn(Char) -> Bool) -> Attempt {
  (char, size) = @text.bytes.decode_char(at) else return Attempt { end: none, reach: at + 1 }
  Attempt { end: if accepts(char) { at + size } else { none }, reach: at + size }
}

fn Model.rule(edit self, rules: [Rule], name: Str, at: Int) -> Attempt {
  key: (Text, Int) = (name, at)
  if @results.get(key) is some(known) { return known }

  rule = rules.first_where(each => each.name == name) else panic("the grammar was accepted")
  var tried = @attempt(rules, rule.body, at)
  if tried.reach == at { return tried }  // It has no text to be kept with.

  @rules_run += 1
  if not rule.is_hidden and tried.end is some(end) and end > at {
    tried.rows.insert(0, Row { id: @rules_run, depth: 0, rule: name, start: at, end })
    for edit row in tried.rows[1..] { row.depth += 1 }
  }

  @results[key] = tried
  tried
}

// For each position in an edited text, where it came from. The end of the text is a position too.
pub type Origins { positions: List<Int?> }

pub fn Origins.new(text: Str) -> Origins {
  Origins { positions: List.filled_by(text.size + 1, at => at) }
}

pub fn Origins.apply(edit self, change: Edit) {
  @positions.remove_range(change.start, change.end)
  for _ in change.text.bytes { @positions.insert(change.start, none) }
}

// Returns whether each byte of the new text is changed, as README.md defines that.
pub fn Origins.changed_bytes(self, before: [Row], after: [Row]) -> List<Bool> {
  all = List.filled_by(@positions.size - 1, at => at)
  unedited = all.filter(at => @positions[at] is not none)
  var old_rules = Map<List<Int>, List<Text>>(), new_rules = Map<List<Int>, List<Text>>()
  for row in before {
    bytes = all.filter(at => @positions[at] is some(origin) and row.covers(origin))
    old_rules.get_or_insert(bytes, []).push(row.rule)
  }

  for row in after {
    new_rules.get_or_insert(unedited.filter(at => row.covers(at)), []).push(row.rule)
  }

  differing = (old_rules.keys() + new_rules.keys()).filter(
    bytes => old_rules.get(bytes) != new_rules.get(bytes)
  )
  all.map(at => @positions[at] is none or differing.any(bytes => bytes.has(at)))
}

// Whether a byte of the new text is an old one, with the same rules around it as it had.
pub fn Origins.looks_the_same(self, at: Int, before: [Row], after: [Row]) -> Bool {
  @positions[at] is some(origin) and rules_around(before, origin) == rules_around(after, at)
}

// Whether the bytes on either side of a position weren't neighbors before.
pub fn Origins.is_seam(self, at: Int) -> Bool {
  left = if at == 0 { -1 } else { @positions[at - 1] else return true }
  @positions[at] != left + 1
}

fn rules_around(rows: [Row], at: Int) -> List<Text> {
  rows.filter(row => row.covers(at)).map(row => row.rule)
}

fn Row.covers(self, at: Int) -> Bool { @start <= at < @end }
