fn coats(bench: Bench) -> List<Int> { mold.parts.map(part => Int(bench.mold.coats(part))) }

fn dip(edit bench: Bench) {
  bench.plunge()
  while not bench.is_at_rest() { bench.advance(0.05) }
}

fn move_to(edit bench: Bench, height: F64) {
  bench.hold_at(height)
  bench.advance(0.02)
}

test "a dip coats every part that isn't soaped" {
  var bench = Bench()
  dip(edit bench)
  bench.toggle_soap(:finger(:ring))
  dip(edit bench)
  expect coats(bench) == [2, 2, 2, 2, 1, 2]
  bench.toggle_soap(:finger(:ring))
  bench.toggle_soap(:palm)
  dip(edit bench)
  expect coats(bench) == [2, 3, 3, 3, 2, 3]
}

test "a shallow dip coats only the parts that go right under" {
  var bench = Bench()
  move_to(edit bench, 120.0)
  expect coats(bench) == [0, 0, 0, 0, 0, 0]
  move_to(edit bench, 170.0)
  expect coats(bench) == [0, 0, 1, 1, 1, 1]
}

test "jiggling adds nothing until the mold has come out" {
  var bench = Bench()
  for height in [900.0, 100.0, 270.0, 100.0, 270.0] { move_to(edit bench, height) }
  expect coats(bench) == [1, 1, 1, 1, 1, 1]
  for height in [-900.0, 270.0] { move_to(edit bench, height) }
  expect coats(bench) == [2, 2, 2, 2, 2, 2]
}
