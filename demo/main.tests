test "a promotion is found for the other color, on the other wing" {
  var book = Book.new(chess.board())
  book.put(chess.position("Kb6 Pc7 ka8", white), chess.move("c7c8Q"))
  expect book.get(chess.position("kg3 pf2 Kh1", black)) == chess.move("f2f1q")
  expect book.get(chess.position("Kf7 Pg6 kh8", white)) is none
}
