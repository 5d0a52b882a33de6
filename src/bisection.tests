import system { FakeDisk }
import ./merge { proposal_for }
import ./number_map { Id }
import ./order { Order }
import ./plain_segment { Segment }
import ./postings { Number }
import ./samples

with Fs, Disk, FileInfo, FileControl = FakeDisk.new()

// The pictures take turns among the themes, and each theme has three tags of its own.
pub fn interleaved(count: Int, themes: Int) -> Segment {
  var segment = Segment.new()
  for at in 0..count {
    theme = at % themes
    segment.add(Id(at), ["subject{theme}", "style{theme}", "medium{theme}"])
  }

  segment
}

test "a proposal has every picture once" (pictures: List<List<samples.Tag>>, copies: u8) {
  segment = samples.segment_of(pictures.first_items(20).repeat(copies % 16))
  expect proposal_for(segment).sorted() == List.filled_by(segment.ids.size, at => Number(at))
}

test "themes that take turns are each brought into one run" {
  (count, themes) = each((128, 2), (512, 4), (8192, 2), (2 * full_size, 2))
  proposal = proposal_for(interleaved(count, themes))
  expect proposal.chunks_by(number => number % themes).size == themes
}

test "pictures that no tag tells apart are left in ID order, which is cheapest to map" {
  segment = samples.multiples(100, tags: 1)
  order = Order.of(proposal_for(segment)) else panic("a proposal is an order")
  expect segment.renumbered(order).ids.is_sorted()
}

test "themes are brought together in rows of every size" {
  var segment = Segment.new()
  tag_count = each(14, 30, 70)
  for at in 0..128 {
    tags = List.filled_by(tag_count, tag => "theme{at % 2}_{tag}")
    segment.add(Id(at), tags.map(tag => tag[..]))
  }

  expect proposal_for(segment).chunks_by(number => number % 2).size == 2
}

test "a row may have the same code many times, if its tags share it" {
  var table = List.filled(300, Row<14> { label: 0, tags: [20_000; 14] })
  for at, edit row in table { row.tags[0] = Code(first_tag_code + at % 2) }
  proposal = propose(Rows { table: :narrow(table), codes: [], total: 0, sharing: 99 }, [])
  expect proposal.sorted() == List.filled_by(300, at => Rank(at))
}
