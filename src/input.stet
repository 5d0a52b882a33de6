// Reads the pictures to add. Each line has an ID and then its tags, with spaces or tabs between.

import sorted/numbers
import ./number_map { Id }
import ./segments { Segment }

pub type BadInput = not_utf8(line: Int) | bad_id(line: Int) | repeated(Id)

pub type Parser { segment: Segment, line_number: Int = 0 }

pub fn Parser.new() -> Parser { Parser { segment: Segment.new() } }

pub fn Parser.add_line(edit self, line: [u8]) {
  @line_number += 1
  text = line.utf8() else fail BadInput.not_utf8(@line_number)
  words = text.words().list()
  if words.is_empty() { return }

  id = words[0].to_u64() else fail BadInput.bad_id(@line_number)
  @segment.add(id, words[1..])
}

pub fn Parser.finish(take self) -> Segment {
  if repeated_id(@segment.ids) is some(id) { fail BadInput.repeated(id) }
  take @segment
}

// Returns the lowest ID that's there more than once.
pub fn repeated_id(take ids: List<Id>) -> Id? {
  numbers.sort_u64s(edit ids)
  for at in 1..ids.size {
    if ids[at - 1] == ids[at] { return ids[at] }
  }

  none
}
