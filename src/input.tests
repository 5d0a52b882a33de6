pub fn parse(text: [u8]) -> Segment {
  var parser = Parser.new()
  for line in text.lines() { parser.add_line(line) }
  parser.finish()
}

test "pictures are numbered in the order of their lines" {
  segment = parse("70 cat ink\n\n  5\tcat  cat 猫 \n18446744073709551615\n")
  expect segment.ids == [70, 5, 18446744073709551615]
  expect segment.lists.size == 3
  expect segment.lists["cat"] == [0, 1] and segment.lists["ink"] == [0]
  expect segment.lists["猫"] == [1]
}

test "a bad line is refused, with its number" {
  id = each("cat", "-1", "+1", "1.0", "18446744073709551616")
  expect parse("1 cat\n\n{id} ink") fails BadInput.bad_id(3)
  expect parse(['1', ' ', 0xff]) fails BadInput.not_utf8(1)
}

test "an ID can't be given twice" {
  expect parse("7 cat\n8 cat\n007 dog") fails BadInput.repeated(7)
}
