import ./edits { Edit }

test "typing only forgets the blocks beside it, and leaves no tiny ones" {
  var text = "a\n".repeat(500), lines = Lines.new(10)
  for typed in 0..200 {
    _ = lines.locate(text, [0])
    expect lines.blocks.all(block => 10 <= block.end - block.start < 20)

    // The last block goes too, since it examined the end of the text.
    count = lines.blocks.size
    lines.keep(edits.apply(edit text, [Edit.insert(300 + typed, "b")]))
    expect lines.blocks.size == count - 2
  }
}

// Where an edit is made. The two ends are drawn often, since no block lies beyond them.
type Spot = front | end | inside(u8)
data Step { spot: Spot, removed: u8, added: u8, is_listed: Bool }

// A list takes a step for each block, so there mustn't be one for each edit that was ever made.
test "the count of blocks goes by the text's size, whatever edits led to it" (steps: List<Step>) {
  var text = "a\n".repeat(each(0, 40)), lines = Lines.new(10)
  for step in steps {
    start = match step.spot {
      :front => 0
      :end => text.size
      :inside(place) => Int(place) % (text.size + 1)
    }

    end = min(start + Int(step.removed) % 12, text.size)
    change = Edit { start, end, text: "b".repeat(Int(step.added) % 16) }
    lines.keep(edits.apply(edit text, [change]))
    if step.is_listed { _ = lines.locate(text, [0]) }
    expect lines.blocks.size <= text.size / 10 + 1
  }
}
