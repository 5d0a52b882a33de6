import sim
import ./plain_segment { Segment }
import ./samples

// The plain version, which goes a line at a time.
fn plain_parse(text: [u8], line_feed: LineFeed) -> Segment {
  var segment = Segment.new()
  for at, line in (text.strip_prefix(byte_order_mark) else text).lines() {
    words = (line.utf8() else fail BadInput.not_utf8(at + 1)).words().list()
    if words.is_empty() { continue }
    id = words[0].to_u64() else fail BadInput.bad_id(at + 1)
    if line.trim().has('\r') { fail BadInput.inner_return(at + 1) }
    if line_feed is :required and at == text.count(byte => byte == '\n') {
      fail BadInput.no_line_feed(at + 1)
    }

    segment.add(id, words[1..])
  }

  ids = segment.ids.sorted()
  for at in 1..ids.size {
    if ids[at - 1] == ids[at] { fail BadInput.repeated(ids[at]) }
  }

  segment
}

fn fast_parse(text: [u8], read_size: Size, line_feed: LineFeed = :optional) -> (Encoded, List<Id>) {
  var parser = Parser.new(max_held: read_size % 2 * 1000)
  for bytes in text.chunks(read_size) { parser.add(copy bytes) }
  parser.finish(line_feed)
}

// Returns what the plain version does, once it has checked that the real one does the same.
fn parsed(text: [u8], read_size: Size = 7, line_feed: LineFeed = :optional) -> Segment {
  segment = plain_parse(text, line_feed) catch BadInput(problem) {
    _ = fast_parse(text, read_size, line_feed) catch BadInput(same) {
      expect same == problem
      fail problem
    }

    panic("the input is refused")
  }

  (encoded, ids) = fast_parse(text, read_size, line_feed) catch e { panic("the input is accepted") }
  expect encoded == segment_file.encode(segment) and ids == segment.ids.sorted()
  segment
}

test "pictures are numbered in the order of their lines" {
  segment = parsed("70 cat ink\n\n  5\tcat  cat 猫 \n18446744073709551615\n")
  expect segment.ids == [70, 5, 18446744073709551615]
  expect segment.lists.size == 3
  expect segment.lists["cat"] == [0, 1] and segment.lists["ink"] == [0]
  expect segment.lists["猫"] == [1]
}

test "a bad line is refused, with its number" {
  id = each("cat", "-1", "+1", "1.0", "18446744073709551616")
  expect parsed("1 cat\n\n{id} ink") fails BadInput.bad_id(3)
  expect parsed(['1', ' ', 0xff]) fails BadInput.not_utf8(1)
}

test "a carriage return is found between two words, wherever it falls in a block" {
  (padding, read_size) = (" ".repeat(each(0..130)), each(1, 999))
  expect parsed("1 cat\r\n{padding}2\rdog\r\n3 x\ry", read_size) fails BadInput.inner_return(2)
  expect parsed("1 cat\r\n{padding}2\rdog", read_size) fails BadInput.inner_return(2)
  expect parsed("1 cat\r\n{padding}\r2 dog\r \r\n\r \r\n3\r", read_size).ids == [1, 2, 3]
}

test "only a last line that has a word needs a line feed" {
  read_size = each(1, 2, 99)
  for blank in ["", "\u{feff}", "\u{feff} \r", "7 cat\n", "7 cat\n\t\r\u{c}"] {
    _ = parsed(blank, read_size, :required)
  }

  expect parsed("\u{feff}7", read_size, :required) fails BadInput.no_line_feed(1)
  expect parsed("7 cat\n\n7 cat \r", read_size, :required) fails BadInput.no_line_feed(3)
  expect parsed("7 cat\ncat\n8", read_size, :required) fails BadInput.bad_id(2)
}

test "an ID can't be given twice" {
  expect parsed("7 cat\n8 cat\n007 dog") fails BadInput.repeated(7)
}

test "only ASCII whitespace ends a word" (byte: u8) { expect is_space(byte) == byte.is_space() }

test "a byte-order mark is dropped, but only at the start" {
  expect parsed("\u{feff}7 cat", each(1, 2, 99)).ids == [7]
  expect parsed("7 cat\n\u{feff}8 cat") fails BadInput.bad_id(2)
}

test "any bytes are read as the plain version reads them" (text: List<u8>, read_size: u8) {
  _ = parsed(text, 1 + Int(read_size), each(LineFeed.all)) catch _ { return }
}

const separators: List<Text> = [" ", " ", "\t", "   ", "\u{c}"]

const some_tags: List<Text> = [
  "a",
  "cat",
  "猫",
  "\u{b}",
  "sixteen_bytes_ab",
  "sixteen_bytes_abc",
  "7",
]

test "generated lines are read as the plain version reads them" (lines: u8, read_size: u8) {
  var text = List<u8>()
  for line in 0..lines {
    if Sim.below(9) > 0 { text.extend("{Int(line) * 7919 % 1009}") } else { text.push('\n') }
    if text.last() == '\n' { continue }
    for _ in 0..Sim.below(12) { text.extend(sim.one_of(separators) + sim.one_of(some_tags)) }
    if line % 50 == 49 { text.extend(" late{line}") }
    if Sim.below(400) == 0 {
      text.extend(sim.one_of(["\nx", "\n7", " é", "\rcat", "  \r\t7"]))
    }

    if Sim.below(900) == 0 { text.push(0xff) }
    text.extend(sim.one_of(["\n", "\r\n", " \n ", "  \r\r\n\r"]))
  }

  text.truncate(max(text.size - Sim.below(3), 0))
  _ = parsed(text, 1 + 3 * Int(read_size), each(LineFeed.all)) catch _ { return }
}

const line_breaks: List<Text> = [
  "\n", "\r\n", "\r", "\n\r", " \r\r\n", "\r \r", "\t\r\t", "\r\n\r\n",
]

test "however its lines are broken, each picture gets its own tags, or none is added" (
  pictures: List<(List<samples.Tag>, u8)>,
  read_size: u8,
) {
  var text = "", has_lone_return = false
  for at, (tags, kind) in pictures {
    text.add("{samples.id_at(at)}{tags.map(tag => " {tag.name}").join("")}")
    line_break = line_breaks[kind % line_breaks.size]
    if at + 1 < pictures.size and not line_break.has('\n') { has_lone_return = true }
    text.add(line_break)
  }

  (encoded, _) = fast_parse(text, 1 + Int(read_size)) catch BadInput(_) {
    expect has_lone_return
    return
  }

  expect encoded == segment_file.encode(samples.segment_of(pictures.map(((tags, _)) => tags)))
}
