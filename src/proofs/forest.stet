part of forest

proof fn spans_move_with_piece(piece: Piece, start: Int, distance: Int) {
  claim moved(piece.spans_at(start), distance) == piece.spans_at(start + distance)

  match piece.shape {
    :node(rule, children) => {
      inside = if children is some(child) { child.piece.spans_at(start + child.start) } else { [] }
      own = Span { rule, start, end: start + piece.size, descendants: inside.size }
      moved_join([own], inside, distance)
      if children is some(child) {
        spans_move_with_piece(child.piece.value, start + child.start, distance)
      }
    }
    :pair(left, right) => {
      moved_join(
        left.piece.spans_at(start + left.start),
        right.piece.spans_at(start + right.start),
        distance,
      )
      spans_move_with_piece(left.piece.value, start + left.start, distance)
      spans_move_with_piece(right.piece.value, start + right.start, distance)
    }
  }
}
