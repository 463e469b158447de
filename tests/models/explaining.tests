// A slow, plain way to list a text's errors, as the README describes them. It works from the
// caller's own expressions, keeps nothing from one text to the next, and calls none of the
// package's code.

import reparser { Expected, Expr, ParseError, Range, Rule }
import ./counting { location_of }

// `end` is none for a mismatch. `furthest` is where the last character that was examined starts,
// and `expected` is what failed on that one.
data Attempt {
  end: Int?,
  furthest: Int? = none,
  expected: List<Expected> = [],
  errors: List<ParseError> = [],
}

// Results are only remembered so that the tests end. They're the same wherever they're used.
type Explainer { rules: [Rule], text: Str, known: Map<(Expr, Int), Attempt> = Map() }

pub fn errors_of(rules: [Rule], text: Str) -> List<ParseError> {
  var explainer = Explainer { rules, text }
  whole = explainer.attempt(:rule(rules[0].name), 0)
  if whole.end == text.size { return whole.errors }

  position = max(whole.end else 0, whole.furthest else 0)
  var expected = if whole.furthest == position { copy whole.expected } else { List<Expected>() }
  if whole.end == position { expected.push(:end_of_text) }
  [error_in(text, Range { start: position, end: position }, position, expected)]
}

fn error_in(text: Str, range: Range, position: Size, expected: [Expected]) -> ParseError {
  ParseError {
    range,
    position,
    expected,
    location: location_of(text, position),
    start_location: location_of(text, range.start),
    end_location: location_of(text, range.end),
  }
}

fn Explainer.attempt(edit self, expr: Expr, at: Int) -> Attempt {
  if expr is not :rule(_) | :zero_or_more(_) | :recovering_list(_, _, _) {
    return @work_out(expr, at)
  }

  if @known.get((copy expr, at)) is some(known) { return known }
  tried = @work_out(expr, at)
  @known[(expr, at)] = tried
  tried
}

fn Explainer.work_out(edit self, expr: Expr, at: Int) -> Attempt {
  match expr {
    :literal(text) => {
      chars = text.char_list().map(char => Expr.range(char, char))
      @attempt(:sequence(chars), at).as_one(:literal(text))
    }
    :range(low, high) => @one_char(at, char => low <= char <= high).as_one(:range(low, high))
    :one_of("") => Attempt { end: none }
    :one_of(chars) => @one_char(at, char => chars.char_list().has(char)).as_one(:one_of(chars))
    :any_char => @one_char(at, _ => true).as_one(:any_char)
    :rule(name) => {
      rule = @rules.first_where(each => each.name == name) else panic("the grammar was accepted")
      tried = @attempt(copy rule.body, at)
      if rule.is_token { tried.as_one(:token(name)) } else { tried }
    }
    :sequence(parts) => {
      var all = Attempt { end: at }
      for part in parts { all.add(@attempt(part, all.end else break)) }
      all
    }
    :choice(options) => {
      var all = Attempt { end: none }
      for option in options {
        if all.end is none { all.add(@attempt(option, at)) }
      }

      all
    }
    :optional(inner) => @attempt(:choice([inner, :literal("")]), at)
    :zero_or_more(_) | :recovering_list(_, _, _) => {
      var all = Attempt { end: at }
      while all.end is some(end) {
        next = @next_item(expr, end)
        all.add(Attempt { ..next, end: next.end else end })
        if next.end is none { break }
      }

      all
    }
    :one_or_more(item) => @attempt(:sequence([item, :zero_or_more(item)]), at)
    :followed_by(inner) => {
      tried = @attempt(inner, at)
      Attempt { ..tried, end: tried.end.map(_ => at), errors: [] }
    }
    :not_followed_by(inner) => {
      tried = @attempt(inner, at)
      Attempt { end: if tried.end is none { at } else { none }, furthest: tried.furthest }
    }
  }
}

fn Explainer.next_item(edit self, repetition: Expr, at: Int) -> Attempt {
  if repetition is :zero_or_more(item) { return @attempt(item, at) }

  :recovering_list(item, end, skip) = repetition else panic("it's a repetition")
  var tried = @attempt(item, at)
  if tried.end is not none { return tried }

  step = Expr.sequence([:not_followed_by(item), :not_followed_by(end), :choice([skip, :any_char])])
  var skipped = @attempt(:one_or_more(step), at)
  if skipped.end is some(stop) {
    range = Range { start: at, end: stop }
    skipped.errors.insert(0, error_in(@text, range, tried.furthest else at, tried.expected))
  }

  tried.add(Attempt { ..skipped, expected: [] })
  tried
}

fn Explainer.one_char(self, at: Int, accepts: fn(Char) -> Bool) -> Attempt {
  (char, size) = @text.bytes.decode_char(at) else return Attempt { end: none, furthest: at }
  Attempt { end: if accepts(char) { at + size } else { none }, furthest: at }
}

// For a terminal or a token, inside which nothing counts.
fn Attempt.as_one(self, take own: Expected) -> Attempt {
  has_failed_on_text = @end is none and @furthest is not none
  Attempt { ..self, expected: if has_failed_on_text { [own] } else { [] } }
}

// Adds whatever was tried next.
fn Attempt.add(edit self, next: Attempt) {
  @end = next.end
  if next.end is none { @errors.clear() } else { @errors += next.errors }
  if (next.furthest else -1) > (@furthest else -1) {
    @furthest = next.furthest
    @expected.clear()
  }

  if next.furthest == @furthest {
    for each in next.expected { @expected.push_unique(each) }
  }
}
