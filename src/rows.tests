import ./marks { Marks }

// Fills rows for pictures that each have the first so many tags. Returns how often they were
// widened.
fn filled(tag_counts: [Int], edit widenings: Int) -> Rows {
  pictures = List.filled_by(tag_counts.size, number => Number(number))
  lists =
    List.filled_by(tag_counts.max() else 0, tag => pictures.filter(at => tag < tag_counts[at]))
  encoded = lists.map(list => {
    var out = List<u8>()
    postings.put(edit out, list)
    out
  })

  var rows = Rows.new(pictures.size, lists.map(list => list.size))
  loop {
    stored = List.filled_by(lists.size, tag => {
      StoredList { tag, offset: 0, pictures: pictures.size, bytes: encoded[tag] }
    })

    rows.add(stored, Kept.without(Marks.new(pictures.size)))
    if not rows.widen() { return rows }
    widenings += 1
  }
}

test "each row has its picture's tags, across the cores' stretches, or the rarest that fit" {
  tag_counts = List.filled_by(9000, number => number * 7 % 17)
  var widenings = 0
  :narrow(table) = filled(tag_counts, edit widenings).table else panic("the rows are narrow")
  for number, row in table {
    count = tag_counts[number]
    expected = List.filled_by(count, tag => Code(first_tag_code + tag)).last_items(14).list()
    expect row.tags.filter(code => code >= first_tag_code).sorted() == expected
  }
}

test "rows are widened if a few pictures have most of the tags" {
  (many, expected) = each((15, 0), (30, 1), (60, 2), (99, 2))
  var widenings = 0
  _ = filled(List.filled_by(40, number => if number % 10 == 0 { many } else { 2 }), edit widenings)
  expect widenings == expected
}

test "if there are too many tags, only rare ones share a code" {
  rows = Rows.new(5, List.filled_by(70_000, tag => if tag < 100 { 3 } else { 2 }))
  expect rows.sharing == 2 and rows.codes[99] == Code(first_tag_code + 99)
  expect rows.codes[100..].all(code => code is some(rare) and rare >= first_tag_code + 100)
}
