// Works out which parts of the new text an editor has to look at again.

import ./difference { Replaced }
import ./tree { Node, Range }
import ./unedited { Unedited }

// Every node around an edit is replaced, up to the root, so being replaced can't be what makes a
// range changed. Instead, this compares the rules that cover each range of unedited text.
pub fn changed_ranges(replaced: Replaced, unedited: Unedited) -> List<Range> {
  before = rules_by_range(replaced.removed, range => unedited.within_old(range))
  after = rules_by_range(replaced.added, range => unedited.within_new(range))

  var ranges = unedited.gaps()
  for range in before.keys() + after.keys() {
    if before.get(range) != after.get(range) { ranges.push(range) }
  }

  merged(ranges)
}

// Each list has the outermost node's rule first.
fn rules_by_range(nodes: [Node], trim: fn(Range) -> Range?) -> Map<Range, List<Text>> {
  var rules = Map<Range, List<Text>>()
  for node in nodes {
    if trim(node.range()) is some(range) { rules.get_or_insert(range, []).push(node.rule()) }
  }

  rules
}

// Sorts ranges, and joins those that overlap or touch.
fn merged(take ranges: List<Range>) -> List<Range> {
  ranges.sort_by_int(range => range.start)
  var joined = List<Range>()
  for range in ranges {
    if edit joined.last() is some(last) and range.start <= last.end {
      last.end = max(last.end, range.end)
    } else {
      joined.push(range)
    }
  }

  joined
}
