// Says which bytes of a text survive a series of edits, and where they end up.

import ./tree { Range }

// One or more bytes that are side by side in both the old text and the new one.
pub data Run { old_start: Size, start: Size, size: Size }

// The runs are in the text's order.
pub type Unedited { runs: List<Run>, old_text_size: Size, pub readonly text_size: Size }

pub spec fn Run.is_in(self, old_text: [u8], text: [u8]) -> Bool {
  @old_start + @size <= old_text.size
    and @start + @size <= text.size
    and old_text[@old_start..@old_start + @size] == text[@start..@start + @size]
}

pub spec fn Unedited.is_in(self, old_text: [u8], text: [u8]) -> Bool {
  every run in @runs { run.is_in(old_text, text) }
}

pub fn Unedited.new(take runs: List<Run>, old_text_size: Size, text_size: Size) -> Unedited {
  Unedited { runs, old_text_size, text_size }
}

// The parts of the new text that were edited. One is empty if text was only deleted there.
pub fn Unedited.gaps(self) -> List<Range> {
  var gaps = List<Range>(), old_end = 0, end = 0
  for run in @runs + [Run { old_start: @old_text_size, start: @text_size, size: 0 }] {
    if run.old_start > old_end or run.start > end {
      gaps.push(Range { start: end, end: run.start })
    }

    old_end = run.old_start + run.size
    end = run.start + run.size
  }

  gaps
}

// Returns where some bytes of the old text now start, or none unless they're all in one run.
pub fn Unedited.new_position(self, at: Size, examined: Size) -> Size? {
  claim every old_text: List<u8> {
    every text: List<u8> {
      if @is_in(old_text, text) and result is some(start) {
        Run { old_start: at, start, size: examined }.is_in(old_text, text)
      }
    }
  }

  run = try @runs.get(@runs.partition_point(each => each.old_start <= at) - 1)
  if at + examined <= run.old_start + run.size { run.start + at - run.old_start } else { none }
}

pub fn Unedited.by_old_position(self) -> Finder { Finder { runs: @runs, is_for_old_text: true } }
pub fn Unedited.by_new_position(self) -> Finder { Finder { runs: @runs, is_for_old_text: false } }

// Looks up places in one of the two texts. Each has to start no earlier than the one before it.
pub type Finder { runs: [Run], is_for_old_text: Bool }

// Returns where a byte is in the new text, or none if it was edited.
pub fn Finder.new_position(edit self, at: Size) -> Size? {
  run = try @first_run_from(at)
  if at >= @start_of(run) { run.start + at - @start_of(run) } else { none }
}

// Returns the part of the new text that runs from a range's first unedited byte to its last, or
// none if it has no such bytes.
pub fn Finder.trim(edit self, range: Range) -> Range? {
  first = try @first_run_from(range.start)
  if @start_of(first) >= range.end { return none }

  // Most ranges are short, so this looks nearby first.
  var bound = 1
  while bound < @runs.size and @start_of(@runs[bound]) < range.end { bound *= 2 }
  last = @runs[@runs.first_items(bound).partition_point(run => @start_of(run) < range.end) - 1]
  Range {
    start: first.start + max(0, range.start - @start_of(first)),
    end: last.start + min(last.size, range.end - @start_of(last)),
  }
}

fn Finder.first_run_from(edit self, at: Int) -> Run? {
  while @runs.first() is some(run) and @start_of(run) + run.size <= at { @runs = @runs[1..] }
  @runs.first()
}

fn Finder.start_of(self, run: Run) -> Size {
  if @is_for_old_text { run.old_start } else { run.start }
}
