part of joined

// The map has the file's own IDs and ranks, from `start` on.
spec fn has_stretch(map: NumberMap, start: Int, file: Stored) -> Bool {
  every number in 0..file.header.pictures {
    map.ids.get(start + number) == file.id_at(number)
      and ranks.rank_in(map.ranks, start + number) == start + file.rank_of(number)
  }
}

spec fn keeps_start(before: NumberMap, map: NumberMap, end: Int) -> Bool {
  every number in 0..end {
    map.ids.get(number) == before.ids.get(number)
      and ranks.rank_in(map.ranks, number) == ranks.rank_in(before.ranks, number)
  }
}

// The run has the source's lists of just these tags, which start at its own tag `first`.
spec fn Source.has_run(self, file: Stored, tags: TagRange, first: Int, run: Run) -> Bool {
  end = first + run.size()
  0 <= first <= end <= @places.size
    and (first == end or file.has_lists(run, first, end))
    and every own, place in @places { (tags.first <= place < tags.end) == (first <= own < end) }
}

// This is the list of one of the source's own tags.
spec fn Source.has_list(self, file: Stored, own: Int, list: StoredList) -> Bool {
  @places.get(own) is some(place)
    and list.tag == place
    and list.offset == @offset
    and list.pictures == file.header.pictures
    and list.bytes == file.list_at(own)
}

// These are all the lists of the tags in the first `end` sources, and no others.
spec fn Joined.has_lists(
  self,
  files: [Stored],
  tags: TagRange,
  lists: [StoredList],
  end: Int,
) -> Bool {
  end <= min(files.size, @sources.size)
    and (every list in lists {
      any at in 0..end {
        any own in 0..@sources[at].places.size { @sources[at].has_list(files[at], own, list) }
      }
    })
    and every at in 0..end {
      every own, place in @sources[at].places {
        not (tags.first <= place < tags.end)
          or any list in lists { @sources[at].has_list(files[at], own, list) }
      }
    }
}

proof fn lists_have_tags(joined: Joined, files: [Stored], tags: TagRange, lists: [StoredList]) {
  require joined.has_names(files), joined.has_lists(files, tags, lists, files.size)
  claim joined.are_lists(files, tags, lists)
}

// A joined picture has the tags that it has in its source, and gets none from any other.
pub proof fn tags_are_its_own(joined: Joined, files: [Stored], at: Int, number: Number) {
  require joined.has_names(files), 0 <= at < files.size, number < files[at].header.pictures

  spec whole = offset_of(joined.keys, at) + number
  claim whole < joined.pictures and every name: Text {
    files[at].has_tag(number, name.bytes) == any tag, each in joined.tags {
      each.bytes == name.bytes and joined.has_tag(files, tag, Number(whole))
    }
  }

  manifest.offsets_ascend(joined.keys, files.size)
  prove every other, file in files {
    other == at or not (0 <= whole - offset_of(joined.keys, other) < file.header.pictures)
  }

  prove every tag in 0..joined.tags.size {
    joined.has_tag(files, tag, Number(whole)) == any own, place in joined.sources[at].places {
      place == tag and postings.numbers_in(files[at].list_at(own)).has(number)
    }
  }
}

pub proof fn tagged_are_in_range(joined: Joined, files: [Stored], tag: Int) {
  require joined.has_names(files)
  claim every number: Number {
    not joined.has_tag(files, tag, number) or number < joined.pictures
  }

  manifest.offsets_ascend(joined.keys, files.size)
}
