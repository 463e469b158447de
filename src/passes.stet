// Where one parse's repetitions have already been.
//
// A rule that fails at the end of a long list may be tried again from each of its items. Each try
// would go over all the items up to the end of its block, and keep its own copy of their nodes. So
// a repetition that starts in text which it has passed over is retracing. It makes short stretches
// there, and the later tries soon reach one of those.

// `ends` is by a repetition's key, and the start of the block where its stretches began.
pub type Passes { ends: Map<(u32, Int), Int> = Map(), furthest: Int = 0 }

pub fn Passes.new() -> Passes { Passes {} }

pub fn Passes.add(edit self, key: u32, block_start: Int, end: Int) {
  edit known = @ends.get_or_insert((key, block_start), end)
  known = max(known, end)
  @furthest = max(@furthest, end)
}

// Returns where the text that a repetition would retrace from `at` ends, if there is any.
pub inline fn Passes.end_after(self, key: u32, block_start: Int, at: Int) -> Int? {
  if at >= @furthest { return none }
  end = try @ends.get((key, block_start))
  if at < end { end } else { none }
}
