// The motors that may start in each of the first few blocks.
fn turns(motors: Size, lot_size: Positive, gap: Positive, blocks: Size) -> List<List<Int>> {
  var rota = Rota.new(motors, lot_size, gap), all = List<List<Int>>()
  for _ in 0..blocks {
    rota = rota.next()
    all.push(List.filled_by(motors, motor => motor).filter(motor => rota.lets_start(motor)))
  }

  all
}

test "lots take turns a gap apart, and the last may be short" {
  expect turns(5, 2, 2, 8) == [[], [0, 1], [], [2, 3], [], [4], [], [0, 1]]
}

test "with a gap of one block, every block is a turn" {
  expect turns(3, 1, 1, 4) == [[0], [1], [2], [0]]
}

test "a single lot may start in any block" {
  expect turns(2, each(2, 3, 1 << 56), 16, 2) == [[0, 1], [0, 1]]
  expect turns(0, 1, 1, 2) == [[], []]
}
