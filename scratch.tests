test "a row of any size is copied whole" {
  size = each(0..(most_pieces + 1) * piece_size)
  source = List.filled_by(size, i => u8(i + 1))
  var target = List.filled(size, u8(0))
  copy_row(source, edit target)
  expect target == source
}
