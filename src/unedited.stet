// Says which bytes of a text survive a series of edits, and where they end up.

import ./tree { Range }

// One or more bytes that are side by side in both the old text and the new one.
pub data Run { old_start: Size, start: Size, size: Size }

// The runs are in the text's order.
pub type Unedited { runs: List<Run>, old_text_size: Size, pub readonly text_size: Size }

pub fn Unedited.new(take runs: List<Run>, old_text_size: Size, text_size: Size) -> Unedited {
  Unedited { runs, old_text_size, text_size }
}

// The parts of the new text that were edited. One is empty if text was only deleted there.
pub fn Unedited.gaps(self) -> List<Range> {
  var gaps = List<Range>(), old_end = 0, end = 0
  for run in @runs + [Run { old_start: @old_text_size, start: @text_size, size: 0 }] {
    if run.old_start > old_end or run.start > end {
      gaps.push(Range { start: end, end: run.start })
    }

    old_end = run.old_start + run.size
    end = run.start + run.size
  }

  gaps
}

// Both of these return the part of the new text that runs from a range's first unedited byte to its
// last, or none if it has no such bytes.
pub fn Unedited.within_old(self, range: Range) -> Range? { @within(range, run => run.old_start) }
pub fn Unedited.within_new(self, range: Range) -> Range? { @within(range, run => run.start) }

fn Unedited.within(self, range: Range, start_of: fn(Run) -> Size) -> Range? {
  first_index = @runs.partition_point(run => start_of(run) + run.size <= range.start)
  last_index = @runs.partition_point(run => start_of(run) < range.end) - 1
  if first_index > last_index { return none }

  first = @runs[first_index]
  last = @runs[last_index]
  Range {
    start: first.start + max(0, range.start - start_of(first)),
    end: last.start + min(last.size, range.end - start_of(last)),
  }
}
