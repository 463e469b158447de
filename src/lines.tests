import ./edits { Edit }

test "typing only forgets the blocks beside it, and leaves no tiny ones" {
  var text = "a\n".repeat(500), lines = Lines.new(10)
  for typed in 0..200 {
    _ = lines.locate(text, [0])
    expect lines.blocks.all(block => 10 <= block.end - block.start < 20)

    // The last block goes too, since it examined the end of the text.
    count = lines.blocks.size
    lines.keep(edits.apply(edit text, [Edit.insert(300 + typed, "b")]))
    expect lines.blocks.size == count - 2
  }
}
