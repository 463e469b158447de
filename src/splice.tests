// Where a result that examined the bytes 10, 11 and 12 is after an edit.
fn position_after(start: Size, end: Size, new_end: Size) -> Size? {
  Splice { start, end, new_end }.new_position(10, 3)
}

test "a result survives the deletion of any byte but those that it examined" {
  expect position_after(9, 10, 9) == 9
  expect position_after(13, 14, 13) == 10

  at = each(10..13)
  expect position_after(at, at + 1, at) is none
}

test "a result survives an insertion at either edge, but not one inside" {
  expect position_after(10, 10, 15) == 15
  expect position_after(13, 13, 15) == 10

  at = each(11..13)
  expect position_after(at, at, 15) is none
}

test "an edit that removes and adds nothing touches nothing" {
  expect position_after(11, 11, 11) == 10
}
