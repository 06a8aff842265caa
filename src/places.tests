fn neighbors(word: Str) -> Text {
  place = parse(word) else panic("no such place")
  all.filter(at => touches(place, at)).map(at => name(at)).join(" ")
}

test "a place touches up to six others, and none around the wall's end" {
  expect neighbors("d2") == "c1 e1 b2 f2 c3 e3"
  expect neighbors("a1") == "c1 b2"
  expect neighbors("i1") == "g1 h2"
  expect neighbors("a3") == "b2 c3 b4"
  expect neighbors("i7") == "h6 g7"
}

test "a name reads back" {
  place = each(0..place_count)
  expect parse(name(place)) == place
}

test "a name between places or outside the wall is refused" {
  expect parse(each("b1", "a2", "a0", "b8", "k1", "")) is none
}
