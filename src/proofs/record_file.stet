part of record_file

proof fn sizes_add_up(parts: [Part]) {
  claim parts.sum(part => part.size())
    == entry_size * parts.sum(part => part.entries.size) + parts.flat_map(part => part.bytes).size
}

// Where each record starts among the records' bytes, and then where the last one ends.
spec fn are_bounds(bounds: [Int], bytes: [u8], records: [List<u8>]) -> Bool {
  bounds.size == records.size + 1
    and bounds[0] == 0
    and bounds[records.size] == bytes.size
    and every at, record in records {
      0 <= bounds[at] <= bounds[at + 1] <= bytes.size
        and bytes[bounds[at]..bounds[at + 1]] == record
    }
}

spec fn ends_of(entries: [Entry], start: Int) -> List<Int> {
  entries.map(entry => start + entry.end)
}

spec fn bytes_of(parts: [Part]) -> List<u8> { parts.flat_map(part => part.bytes) }

spec fn bounds_of(parts: [Part]) -> List<Int> {
  decreases parts.size
  claim are_bounds(result, bytes_of(parts), records_of(parts))
  claim result.size == 1 + parts.sum(part => part.entries.size)

  part = parts.last() else return [0]
  earlier = parts[..parts.size - 1]
  bounds_join(bounds_of(earlier), bytes_of(earlier), records_of(earlier), part)
  prove bytes_of(parts) == bytes_of(earlier) + part.bytes
    and records_of(parts) == records_of(earlier) + part.records()
  bounds_of(earlier) + ends_of(part.entries, bytes_of(earlier).size)
}

proof fn bounds_join(bounds: [Int], bytes: [u8], records: [List<u8>], part: Part) {
  require are_bounds(bounds, bytes, records)
  claim are_bounds(
    bounds + ends_of(part.entries, bytes.size),
    bytes + part.bytes,
    records + part.records(),
  )
}

// The head's table has these bounds, for records that start at `first`.
spec fn has_bounds(head: [u8], bounds: [Int], first: Int) -> Bool {
  head.size == 4 + entry_size * bounds.size
    and version_in(head) == latest
    and every at, bound in bounds { start_in(head, at) == first + bound }
}

proof fn starts_stay(head: [u8], longer: [u8]) {
  require head.is_prefix_of(longer)
  claim every at in 0..(head.size - 4) / entry_size { start_in(longer, at) == start_in(head, at) }
}

proof fn file_has_records(head: [u8], bounds: [Int], bytes: [u8], records: [List<u8>]) {
  require has_bounds(head, bounds, head.size), are_bounds(bounds, bytes, records)
  claim has_records(head + bytes, records)
}
