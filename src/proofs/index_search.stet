part of index_search

spec fn Answer.is_right(self, segment: SegmentInfo, file: Stored, question: Question) -> Bool {
  (ids, query) = (@found.ids(), question.query)
  @header == segment.header
    and if question.is_count {
      @count == matching(segment, file, query).size
    } else {
      ids_ascend(ids) and every id: Id { ids.has(id) == is_result(segment, file, query, id) }
    }
}

spec fn are_right(
  answers: [Answer],
  segments: [SegmentInfo],
  files: [Stored],
  question: Question,
) -> Bool {
  answers.size == segments.size == files.size and every at, answer in answers {
    files[at].is_well_formed()
      and files[at].header == segments[at].header
      and answer.is_right(segments[at], files[at], question)
  }
}

spec fn answer_for(
  answers: [Answer],
  store: Store,
  segments: [SegmentInfo],
  question: Question,
) -> Bool {
  answers.size == segments.size and every at, answer in answers {
    every file: Stored {
      if store.holds(segments[at], file) { answer.is_right(segments[at], file, question) }
    }
  }
}

spec fn Answer.is_in_range(self) -> Bool {
  never_falls(@found.ids())
    and every id in @found.ids() { @header.lowest_id <= id <= @header.highest_id }
}

spec fn answered(answers: [Answer]) -> List<Id> { answers.flat_map(answer => answer.found.ids()) }

proof fn answers_have_results(
  answers: [Answer],
  segments: [SegmentInfo],
  files: [Stored],
  question: Question,
) {
  require are_right(answers, segments, files, question), not question.is_count
  claim every answer in answers { answer.is_in_range() }
  claim every id: Id {
    answered(answers).count_of(id) == times_found(segments, files, question.query, id)
  } by {
    answers_count_id(answers, segments, files, question, id, answers.size)
  }
}

proof fn answers_count_id(
  answers: [Answer],
  segments: [SegmentInfo],
  files: [Stored],
  question: Question,
  id: Id,
  end: Int,
) {
  require are_right(answers, segments, files, question),
    not question.is_count,
    0 <= end <= answers.size
  decreases end
  claim answered(answers[..end]).count_of(id)
    == range_list(0, end).count(at => is_found_in(segments, files, question.query, id, at))

  if end == 0 { return }
  answers_count_id(answers, segments, files, question, id, end - 1)
  counts_once(answers[end - 1].found.ids(), id)
}

proof fn counts_once(ids: [Id], id: Id) {
  require ids_ascend(ids)
  claim ids.count_of(id) == Int(ids.has(id))
}

proof fn answers_add_up(
  answers: [Answer],
  segments: [SegmentInfo],
  files: [Stored],
  question: Question,
) {
  require are_right(answers, segments, files, question), question.is_count
  claim answers.sum(answer => answer.count) == match_count(segments, files, question.query)
}

proof fn counts_add_up(answers: [Answer], id: Id) {
  claim answered(answers).count_of(id) == answers.sum(answer => answer.found.ids().count_of(id))
}
