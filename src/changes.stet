// Works out which parts of the new text an editor has to look at again.

import ./difference { Replaced }
import ./tree { Node, Range }
import ./unedited { Finder, Unedited }

// Every node around an edit is replaced, up to the root, so being replaced can't be what makes a
// range changed. Instead, this compares the rules that cover each range of unedited text.
pub fn changed_ranges(replaced: Replaced, unedited: Unedited) -> List<Range> {
  var before = Covers { nodes: replaced.removed, runs: unedited.by_old_position() }
  var after = Covers { nodes: replaced.added, runs: unedited.by_new_position() }
  var ranges = unedited.gaps(), next_old = before.next()
  while after.next() is some(new_cover) {
    while next_old is some(old_cover) and is_before(old_cover.range, new_cover.range) {
      ranges.push(old_cover.range)
      next_old = before.next()
    }

    if next_old != new_cover { ranges.push(new_cover.range) }
    if next_old?.range == new_cover.range { next_old = before.next() }
  }

  while next_old is some(old_cover) {
    ranges.push(old_cover.range)
    next_old = before.next()
  }

  merged(ranges)
}

// A node's rule, and the unedited text that it covers.
data Cover { rule: Str, range: Range }

// These come in the order of `is_before`, and the outermost is first among those with one range.
type Covers { nodes: [Node], runs: Finder }

fn Covers.next(edit self) -> Cover? {
  while @nodes.first() is some(node) {
    @nodes = @nodes[1..]
    if @runs.trim(node.range()) is some(range) { return Cover { rule: node.rule(), range } }
  }

  none
}

fn is_before(a: Range, b: Range) -> Bool {
  a.start < b.start or a.start == b.start and a.end > b.end
}

// Sorts ranges, and joins those that overlap or touch.
fn merged(take ranges: List<Range>) -> List<Range> {
  ranges.sort_by_int(range => range.start)
  var joined = List<Range>()
  for range in ranges {
    if edit joined.last() is some(last) and range.start <= last.end {
      last.end = max(last.end, range.end)
    } else {
      joined.push(range)
    }
  }

  joined
}
