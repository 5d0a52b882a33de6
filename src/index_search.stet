// Searches all of an index's segments, and puts their results together.

part proofs/index_search

import cores
import system
import ./blocks
import ./found { Found, all_ids }
import ./manifest { SegmentInfo }
import ./number_map { Id }
import ./number_set { NumberSet }
import ./postings { Number, Work }
import ./search { Query, worth_sharing }
import ./segment_file { Header, Reader, Stored }
import ./store { Store }
import ./terms { ids_ascend, never_falls }

// What a search is meant to find in one segment.
pub spec fn is_match(segment: SegmentInfo, file: Stored, query: Query, number: Number) -> Bool {
  segment.shows(number) and search.has_tags(file, query, number)
}

pub spec fn is_result(segment: SegmentInfo, file: Stored, query: Query, id: Id) -> Bool {
  any number: Number {
    is_match(segment, file, query, number) and file.id_of(number) == id
  }
}

spec fn matching(segment: SegmentInfo, file: Stored, query: Query) -> List<Number> {
  terms.numbers_between(0, min(segment.header.pictures, 1 << 32))
    .filter(number => is_match(segment, file, query, number))
}

spec fn is_found_in(
  segments: [SegmentInfo],
  files: [Stored],
  query: Query,
  id: Id,
  at: Int,
) -> Bool {
  0 <= at < min(segments.size, files.size) and is_result(segments[at], files[at], query, id)
}

// How many of the segments have a visible picture with this ID that matches.
pub spec fn times_found(segments: [SegmentInfo], files: [Stored], query: Query, id: Id) -> Int {
  range_list(0, segments.size).count(at => is_found_in(segments, files, query, id, at))
}

// The IDs ascend through all the parts, so that not even their order depends on the numbering.
pub fn find(store: Store, query: Query, limit: Int = worth_sharing) -> (List<Found>, Work) {
  claim never uses files except [files.read, system.Disk.lock]
  claim if succeeds {
    last Store.load returned manifest and any find_in(_, segments, asked, _) returned results {
      segments == manifest.segments and asked == query and results == result
    }
  }

  store.view((seen, manifest) => find_in(seen, manifest.segments, query, limit))
}

fn find_in(store: Store, segments: [SegmentInfo], query: Query, limit: Int) -> (List<Found>, Work) {
  claim every files: List<Stored> {
    if succeeds and store.holds_all(segments, files) {
      never_falls(all_ids(result.0)) and every id: Id {
        all_ids(result.0).count_of(id) == times_found(segments, files, query, id)
      }
    }
  }

  question = Question { query, is_count: false, limit }
  (answers, work) = ask_each(store, segments, question)
  prove every files: List<Stored> {
    if store.holds_all(segments, files) {
      (every answer in answers { answer.is_in_range() }) and every id: Id {
        answered(answers).count_of(id) == times_found(segments, files, query, id)
      }
    }
  } by {
    answers_have_results(answers, segments, files, question)
  }

  (in_order(answers), work)
}

spec fn matches_in(segments: [SegmentInfo], files: [Stored], query: Query, at: Int) -> Int {
  if 0 <= at < min(segments.size, files.size) {
    matching(segments[at], files[at], query).size
  } else {
    0
  }
}

pub spec fn match_count(segments: [SegmentInfo], files: [Stored], query: Query) -> Int {
  range_list(0, segments.size).sum(at => matches_in(segments, files, query, at))
}

pub fn count(store: Store, query: Query, limit: Int = worth_sharing) -> (Int, Work) {
  claim never uses files except [files.read, system.Disk.lock]
  claim if succeeds {
    last Store.load returned manifest and any count_in(_, segments, asked, _) returned counted {
      segments == manifest.segments and asked == query and counted == result
    }
  }

  store.view((seen, manifest) => count_in(seen, manifest.segments, query, limit))
}

fn count_in(store: Store, segments: [SegmentInfo], query: Query, limit: Int) -> (Int, Work) {
  claim every files: List<Stored> {
    if succeeds and store.holds_all(segments, files) {
      result.0 == match_count(segments, files, query)
    }
  }

  question = Question { query, is_count: true, limit }
  (answers, work) = ask_each(store, segments, question)
  prove every files: List<Stored> {
    if store.holds_all(segments, files) {
      answers.sum(answer => answer.count) == match_count(segments, files, query)
    }
  } by {
    answers_add_up(answers, segments, files, question)
  }

  (answers.sum(answer => answer.count), work)
}

data Question { query: Query, is_count: Bool, limit: Int }

// One segment's results, or just how many there are.
data Answer { header: Header, found: Found = :listed([]), count: Int = 0 }

// Searches the segments in turn, until those so far show that the rest are worth sharing.
fn ask_each(store: Store, segments: [SegmentInfo], question: Question) -> (List<Answer>, Work) {
  claim if succeeds { answer_for(result.0, store, segments, question) }

  var answers = List<Answer>(), work = Work {}
  var searched = 0, left = segments.sum(segment => segment.header.pictures)
  for done, segment in segments {
    invariant answer_for(answers, store, segments[..done], question)

    effort = F64(2 * blocks.capacity * work.unpacked) * F64(left) / F64(max(searched, 1))
    if segments.size - done > 1 and effort > F64(question.limit) { break }
    answers.push(ask(store, segment, question, edit work))
    (searched, left) = (searched + segment.header.pictures, left - segment.header.pictures)
  }

  if answers.size < segments.size {
    answers.append(ask_on_cores(store, segments[answers.size..], question, edit work))
  }

  (answers, work)
}

fn ask_on_cores(
  store: Store,
  segments: [SegmentInfo],
  question: Question,
  edit work: Work,
) -> List<Answer> {
  claim if succeeds { answer_for(result, store, segments, question) }

  shared = cores.map(segments, segment => {
    var done = Work {}
    (ask(store, segment, question, edit done), done)
  })

  work.blocks += shared.sum(pair => pair.1.blocks)
  search.results_of(shared, edit work)
}

fn ask(store: Store, segment: SegmentInfo, question: Question, edit work: Work) -> Answer {
  claim every file: Stored {
    if succeeds and store.holds(segment, file) { result.is_right(segment, file, question) }
  }

  reader = store.open_segment(segment)
  if segment.outdated.is_empty() {
    return ask_without(segment.hidden, reader, question, edit work)
  }

  ask_without(segment.outdated.union(segment.hidden), reader, question, edit work)
}

fn ask_without(excluded: NumberSet, reader: Reader, question: Question, edit work: Work) -> Answer {
  (header, query, limit) = (reader.header, question.query, question.limit)
  if question.is_count {
    Answer { header, count: search.count(reader, excluded, query, edit work, limit) }
  } else {
    Answer { header, found: search.find(reader, excluded, query, edit work, limit) }
  }
}

// Usually each segment has its own range of IDs. Only those that overlap have to be sorted
// together.
fn in_order(take answers: List<Answer>) -> List<Found> {
  spec are_in_range = every answer in old answers { answer.is_in_range() }
  claim every id: Id {
    all_ids(result).count_of(id) == answered(answers).count_of(id)
  }

  claim if are_in_range { never_falls(all_ids(result)) }

  answers.sort_by(answer => answer.header.lowest_id)
  spec sorted = answers
  prove every id: Id {
    answered(sorted).count_of(id) == answered(old answers).count_of(id)
  } by {
    counts_add_up(sorted, id)
  }

  var ordered = List<Found>(), group = List<Found>(), highest: Id = 0
  spec var lowest: Id = 0  // of the group
  for done, answer in take answers {
    invariant every id: Id {
      all_ids(ordered).count_of(id) + all_ids(group).count_of(id)
        == answered(sorted[..done]).count_of(id)
    }

    invariant every later in done..sorted.size { lowest <= sorted[later].header.lowest_id }
    invariant if are_in_range {
      never_falls(all_ids(ordered))
        and (every id in all_ids(ordered) { id <= lowest })
        and (every part in group { never_falls(part.ids()) })
        and every id in all_ids(group) { lowest <= id <= highest }
    }

    if answer.header.lowest_id > highest {
      end_group(edit ordered, edit group)
      spec lowest = answer.header.lowest_id
    }

    highest = max(highest, answer.header.highest_id)
    prove answered(sorted[..done + 1]) == answered(sorted[..done]) + answer.found.ids()
    spec joined = all_ids(group) + answer.found.ids()
    group.push(take answer.found)
    prove all_ids(group) == joined
  }

  end_group(edit ordered, edit group)
  ordered
}

fn end_group(edit ordered: List<Found>, edit group: List<Found>) {
  spec earlier = all_ids(old ordered)
  spec later = all_ids(old group)
  claim group.is_empty() and every id in all_ids(ordered) { earlier.has(id) or later.has(id) }
  claim every id: Id {
    all_ids(ordered).count_of(id) == earlier.count_of(id) + later.count_of(id)
  }

  claim if never_falls(earlier)
      and (every part in old group { never_falls(part.ids()) })
      and (every id in later { (earlier.last() else 0) <= id }) {
    never_falls(all_ids(ordered))
  }

  if group.is_empty() { return }
  part = found.mixed(group.take())
  spec added = part.ids()
  ordered.push(part)
  prove all_ids(ordered) == earlier + added
}
