const phone = Extent { width: 390, height: 560 }

fn at(left: Int, top: Int) -> Placard {
  Placard { left, top, size: Extent { width: 160, height: 15 } }
}

test "a placard is brought in from each edge, and otherwise left alone" {
  expect at(100, 200).fit(phone, []) == at(100, 200)
  expect at(320, -9).fit(phone, []) == at(230, 0)
  expect at(-40, 700).fit(phone, []) == at(0, 545)
}

test "a placard steps aside from another by the shorter way, if the stage has room there" {
  expect at(100, 203).fit(phone, [at(200, 200)]) == at(100, 215)
  expect at(100, 197).fit(phone, [at(200, 200)]) == at(100, 185)
  expect at(40, 200).fit(phone, [at(200, 200)]) == at(40, 200)
  expect at(100, 545).fit(phone, [at(200, 545), at(0, 530)]) == at(100, 515)
}

expect at(50, 50).fit(Extent {}, [at(0, 0)]) == at(0, 0)
