part of forest

proof fn spans_move_with_piece(piece: Piece, start: Int, distance: Int) {
  claim moved(piece.spans_at(start), distance) == piece.spans_at(start + distance)

  match piece.shape {
    :node(_, none) => {}
    :node(_, some(child)) => spans_move_with_piece(child.piece.value, start + child.start, distance)
    :pair(left, right) => {
      spans_move_with_piece(left.piece.value, start + left.start, distance)
      spans_move_with_piece(right.piece.value, start + right.start, distance)
    }
  }
}
