test "ready-made gloves give every part two, three or four coats, about equally often" {
  gloves = List.filled_by(600, _ => ready_made())
  expect gloves.all(made => made.wrist == :knotted(14_000))
  for part in mold.parts {
    counts = [130, 160, 190].map(microns => {
      gloves.count(made => made.chamber(part).thickness == microns)
    })

    expect counts.sum() == 600 and counts.all(count => 140 < count < 260)
  }
}
