import ../samples { dipped }

test "each part's wall is drawn from its own thickness" {
  toy = Toy(dipped([2, 1, 3, 5, 4, 1]))
  expect mold.parts.map(part => wall_microns(toy, part))
    == [130.0, 100.0, 160.0, 220.0, 190.0, 100.0]
}
