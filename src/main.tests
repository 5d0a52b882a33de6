// What each command does and prints. These tests run the real main on a simulated machine, and so
// do those in scenes/.

import server/scenarios { CommandResult, run_command }
import ./scenes/helpers {
  all_files, contents, failure, id_lines, output_of, searches, segment_files, themed_lines,
  with_empty_index, with_index, with_index_worth_renumbering,
}

test "a search prints sorted IDs from every segment" with scenarios {
  with_index(() => {
    expect output_of("add more") == "added 1 picture\n"
    expect output_of("search cat") == "20\n30\n40\n50\n"
    expect output_of("search cat ink") == "30\n40\n"
    expect output_of("search cat --without dog --without oil") == "30\n"
    expect output_of("search Cat") == ""
    expect output_of("search --count") == "5\n"
    expect run_command("art search dog oil --explain")
      == CommandResult { stderr: "unpacked 1 of 2 blocks, skipped 1\n" }
  })
}

test "a repeated tag changes neither a search's output nor its work" with scenarios {
  (repeated, plain) = each(
    ("cat cat cat --without ink --without ink", "cat --without ink"),
    ("--count cat cat", "--count cat"),
    ("oil dog oil", "oil dog"),
    ("cat cat --without cat --without cat", "cat --without cat"),
  )

  with_index(() => {
    expect run_command("art search --explain {repeated}")
      == run_command("art search --explain {plain}")
    expect output_of("search cat cat --without cat") == ""
  })
}

test "results are in order however the segments' IDs overlap" with scenarios {
  with_index(() => {
    for lines in ["90 cat\n91 cat", "1 cat\n2 cat", "35 cat\n36 cat", "89 cat\n93 cat\n92 cat"] {
      _ = output_of("add", lines)
    }

    expect output_of("search cat").lines().join(" ") == "1 2 20 30 35 36 40 89 90 91 92 93"
  })
}

test "an add that's refused adds nothing" with scenarios {
  with_index(() => {
    expect run_command("art add", input: "5 cat\n20 cat")
      == failure(1, "picture 20 is already in the index")
    expect run_command("art add", input: "5 cat\n5 dog")
      == failure(1, "picture 5 is in the input twice")
    expect run_command("art add", input: "5 cat\ncat")
      == failure(1, "line 2 doesn't start with an ID")
    expect run_command("art add", input: [0xff]) == failure(1, "line 1 isn't UTF-8")
    expect run_command("art add lost") == failure(2, "lost: no such file or folder")
    expect output_of("add") == "added 0 pictures\n"
    expect output_of("search") == "10\n20\n30\n40\n"
  })
}

test "a carriage return is refused between words, but not around them" with scenarios {
  with_index(() => {
    expect run_command("art add", input: "1 cat\r2 dog\r3 cat\r")
      == failure(1, "line 1 has a carriage return inside it")
    expect run_command("art add", input: "7 fox\r\n1 cat \r 2 dog\r3 cat\r")
      == failure(1, "line 2 has a carriage return inside it")
    expect output_of("add", "1 cat ink\r\n\r2 dog ink \r\r\n7 cat\r") == "added 3 pictures\n"
    expect output_of("search cat --without ink") == "7\n20\n"
  })
}

test "a hidden picture is in no search until it's unhidden" with scenarios {
  with_index(() => {
    expect output_of("hide 30 20 30") == "" and output_of("hide 20") == ""
    expect output_of("search cat") == "40\n" and output_of("search") == "10\n40\n"
    expect run_command("art add", input: "20 cat")
      == failure(1, "picture 20 is already in the index")
    expect output_of("unhide 20 10") == ""
    expect output_of("search") == "10\n20\n40\n"
  })
}

test "an unknown ID stops a hide from changing anything" with scenarios {
  with_index(() => {
    expect run_command("art hide 10 25") == failure(1, "picture 25 isn't in the index")
    expect output_of("search") == "10\n20\n30\n40\n"
  })
}

test "the lowest and the highest ID can be found and hidden" with scenarios {
  with_index(() => {
    _ = output_of("add", "18446744073709551615 sky\n0 sky")
    expect output_of("search sky") == "0\n18446744073709551615\n"
    expect output_of("hide 0 18446744073709551615") == "" and output_of("search sky") == ""
  })
}

test "a merge leaves one segment, and the same results" with scenarios {
  with_index(() => {
    _ = output_of("hide 40")
    expect output_of("merge").starts_with("merged 2 segments with 4 pictures\n")
    expect output_of("search cat") == "20\n30\n"
    expect segment_files() == [3]
    expect output_of("unhide 40") == "" and output_of("search cat") == "20\n30\n40\n"
  })
}

test "--newest leaves the older segments alone" with scenarios {
  with_index(() => {
    _ = output_of("add more")
    expect output_of("merge --newest 2").starts_with("merged 2 segments with 3 pictures\n")
    expect segment_files() == [1, 4] and output_of("search cat") == "20\n30\n40\n50\n"
    expect run_command("art merge --newest 0").exit_code == 2
    expect run_command("empty init").exit_code == 0
    expect run_command("empty merge") == CommandResult { stdout: "there is nothing to merge\n" }
  })
}

test "a merge reports both orders, and what it saved" with scenarios {
  with_index_worth_renumbering(() => {
    before = searches.map(search => run_command(search))
    expect output_of("merge").lines() == [
      "merged 3 segments with 128 pictures",
      "original order: 1658 bytes (posting lists 618, number map 25)",
      "new order: 1386 bytes (posting lists 298, number map 73)",
      "kept the new order, saving 272 bytes",
    ]

    expect contents("art/4.segment").size == 1386

    expect searches.map(search => run_command(search)) == before
  })
}

test "a merge leaves nothing in a folder that has no index" with scenarios {
  scenarios.run(main, autostart: false, files: [("art/notes", "")], () => {
    expect run_command("art merge") == failure(2, "art has no index")
    expect scenarios.read_file("art/lock") is none
  })
}

test "stats lists the segments" with scenarios {
  with_index(() => {
    _ = output_of("hide 40")
    expect output_of("stats").lines() == [
      "1.segment: pictures 2, hidden 0, tags 3, bytes {contents("art/1.segment").size}",
      "2.segment: pictures 2, hidden 1, tags 4, bytes {contents("art/2.segment").size}",
    ]
  })
}

test "a deleted picture is unknown, until its ID is added again" with scenarios {
  with_index(() => {
    expect output_of("hide 20") == "" and output_of("delete 20 30 020") == ""
    for command in ["hide", "unhide", "delete"] {
      expect run_command("art {command} 10 30 20") == failure(1, "picture 30 isn't in the index")
    }

    expect output_of("search") == "10\n40\n" and output_of("search --count cat") == "1\n"
    expect output_of("add", "20 fox") == "added 1 picture\n"
    expect output_of("search fox") == "20\n" and output_of("search oil") == ""
    expect run_command("art add", input: "20") == failure(1, "picture 20 is already in the index")
    expect run_command("art delete").exit_code == 2
  })
}

test "stats counts an outdated entry neither as a picture nor as hidden" with scenarios {
  with_index(() => {
    expect output_of("hide 20 40") == "" and output_of("delete 20") == ""
    expect output_of("stats").lines() == [
      "1.segment: pictures 2, hidden 0, tags 3, bytes {contents("art/1.segment").size}",
      "2.segment: pictures 1, hidden 1, tags 4, bytes {contents("art/2.segment").size}, outdated 1",
    ]
  })
}

test "a merge drops its own segments' outdated entries, and the tags only they had" with scenarios {
  with_index(() => {
    _ = output_of("delete 10 20")
    report = output_of("merge --newest 1").lines()
    expect report.size == 5 and report[0] == "merged 1 segment with 1 picture"
    expect report[4] == "dropped 1 outdated entry"
    expect output_of("stats").lines() == [
      "1.segment: pictures 1, hidden 0, tags 3, bytes {contents("art/1.segment").size}, outdated 1",
      "3.segment: pictures 1, hidden 0, tags 3, bytes {contents("art/3.segment").size}",
    ]
  })
}

test "a merge of nothing but outdated entries leaves an empty index" with scenarios {
  with_index(() => {
    _ = output_of("delete 10 20 30 40")
    expect output_of("merge") == "merged 2 segments with 0 pictures\ndropped 4 outdated entries\n"
    expect segment_files() == [] and output_of("search") == "" and output_of("stats") == ""
    expect output_of("merge") == "there is nothing to merge\n"
    expect output_of("add", "10 fox") == "added 1 picture\n" and segment_files() == [3]
  })
}

test "pictures are retagged and deleted, and a merge drops what they left" with scenarios {
  with_empty_index(files: [("edits.txt", "30 ink\r\n\n010 dog dog\n")], () => {
    expect output_of("add", "10 cat ink\n20 dog ink\n30 cat oil\n40 fox ink\n")
      == "added 4 pictures\n"
    expect output_of("hide 30") == ""
    expect output_of("retag edits.txt") == "retagged 2 pictures\n"
    expect output_of("delete 20 20") == ""
    expect run_command("art retag", input: "40 cat\n20 dog\n")
      == failure(1, "picture 20 isn't in the index")
    expect output_of("search ink") == "40\n"
    expect output_of("merge").lines() == [
      "merged 2 segments with 3 pictures",
      "original order: 161 bytes (posting lists 12, number map 12)",
      "new order: 144 bytes (posting lists 13, number map 6)",
      "kept the new order, saving 17 bytes",
      "dropped 3 outdated entries",
    ]

    expect output_of("unhide 30") == "" and output_of("search ink") == "30\n40\n"
  })
}

test "a retag replaces all of a picture's tags, and leaves it hidden or visible" with scenarios {
  with_index(() => {
    (_, before) = (output_of("hide 40 10"), all_files()[1..].list())
    expect output_of("retag -", "40 fox\n20 cat oil\n30\n") == "retagged 3 pictures\n"
    expect all_files()[1..3] == before and segment_files() == [1, 2, 3]
    expect output_of("search") == "20\n30\n" and output_of("search cat") == "20\n"
    expect output_of("retag", "40 owl\n") == "retagged 1 picture\n"
    expect output_of("search --count") == "2\n" and output_of("unhide 40") == ""
    expect output_of("search owl") == "40\n" and output_of("search --count fox") == "0\n"
    expect output_of("search --without cat --without owl") == "30\n"
    expect run_command("art add", input: "40") == failure(1, "picture 40 is already in the index")
  })
}

test "a retag or an add --replace that's refused, or is empty, changes nothing" with scenarios {
  (command, if_empty) =
    each(("retag", "retagged 0 pictures\n"), ("add --replace", "added 0 pictures, replaced 0\n"))
  with_index(() => {
    before = all_files()
    for (lines, message) in [
      ("10 fox\nfox", "line 2 doesn't start with an ID"),
      ("5 fox\n10 fox\nfox", "line 3 doesn't start with an ID"),
      ("10 fox\r20 fox", "line 1 has a carriage return inside it"),
      ("5 fox\n10 fox\n010 owl\n", "picture 10 is in the input twice"),
      ("5 fox\n10 fox\n010 fox\n", "picture 10 is in the input twice"),
      ("5 fox\n10 fox\n5 owl\n", "picture 5 is in the input twice"),
    ] {
      expect run_command("art {command}", input: lines) == failure(1, message)
    }

    if command == "retag" {
      expect run_command("art retag", input: "10 fox\n50 fox\n25 fox\n")
        == failure(1, "picture 25 isn't in the index")
    }

    expect run_command("art {command}", input: [0xff]) == failure(1, "line 1 isn't UTF-8")
    expect run_command("art {command} lost") == failure(2, "lost: no such file or folder")
    expect output_of(command, "\n") == if_empty and all_files() == before
  })
}

test "new and edited pictures are loaded from one file" with scenarios {
  day = "50 cat ink\n20 fox ink\n40 owl ink\n30\n60 oil\n"
  with_empty_index(files: [("day.txt", day)], () => {
    expect output_of("add", "10 dog ink\n20 cat oil\n30 cat ink\n40 owl\n") == "added 4 pictures\n"
    expect output_of("delete 40") == ""
    expect output_of("add --replace day.txt") == "added 3 pictures, replaced 2\n"
    expect run_command("art add --replace", input: "70 ink\n10 cat\n10 oil\n")
      == failure(1, "picture 10 is in the input twice")
    expect output_of("search ink") == "10\n20\n40\n50\n"
    expect output_of("add --replace", "10 dog ink\n70 cat\n") == "added 1 picture, replaced 1\n"
    expect output_of("stats").lines() == [
      "1.segment: pictures 0, hidden 0, tags 5, bytes 184, outdated 4",
      "2.segment: pictures 5, hidden 0, tags 5, bytes 203",
      "3.segment: pictures 2, hidden 0, tags 3, bytes 143",
    ]

    expect output_of("search cat") == "50\n70\n"
    expect output_of("search --without cat --without ink --without oil") == "30\n"
  })
}

test "a replaced picture stays hidden, but a deleted one's ID comes back visible" with scenarios {
  with_index(() => {
    expect output_of("hide 10 20 40") == "" and output_of("delete 20") == ""
    expect output_of("add --replace -", "40 fox\n25 fox\n20 fox\n30 fox\n")
      == "added 2 pictures, replaced 2\n"
    expect output_of("search fox") == "20\n25\n30\n" and output_of("search --count") == "3\n"
    expect output_of("add --replace", "40 owl\n") == "added 0 pictures, replaced 1\n"
    expect output_of("search owl") == "" and output_of("unhide 10 40") == ""
    expect output_of("search owl") == "40\n" and output_of("search ink") == "10\n"
  })
}

test "hidden and replaced pictures are left out beside many rare tags" with scenarios {
  (highest, rare) = ("18446744073709551615", List.filled_by(17, n => "a{n + 1}"))
  with_empty_index(() => {
    lines =
      "{highest} cat -x\n0 cat\n5 cat {rare.join(" ")}\n7 cat\n9 cat -x\n11 cat a17\n13 cat a18\n"
    expect output_of("add", lines) == "added 7 pictures\n" and output_of("hide 9 0") == ""
    expect output_of("add --replace", "9 cat -x owl\n7 Cat -x\n")
      == "added 0 pictures, replaced 2\n"
    expect output_of("search --count cat {rare.map(tag => "--without={tag}").join(" ")}") == "2\n"
    expect output_of("search -- -x") == "7\n{highest}\n"
    expect output_of("delete 9 7") == ""
    expect output_of("merge --newest 1")
      == "merged 1 segment with 0 pictures\ndropped 2 outdated entries\n"
  })
}

test "both of add --replace's numbers have commas in thousands" with scenarios {
  lines = themed_lines(2001).lines()
  with_index(() => {
    expect output_of("add --replace", lines[..1000].join("\n") + "\n")
      == "added 1,000 pictures, replaced 0\n"
    expect output_of("add --replace", lines.join("\n") + "\n")
      == "added 1,001 pictures, replaced 1,000\n"
  })
}

test "a cut-off export doesn't wipe another picture's tags" with scenarios {
  with_empty_index(files: [("day.txt", "30 owl artist1\n12")], () => {
    pictures = "12 cat ink\n30 cat artist1\n40 cat artist2 artist3\n50 cat artist4\n1234 dog"
    expect output_of("add", pictures) == "added 5 pictures\n"
    expect run_command("art add --replace day.txt")
      == failure(1, "line 2 has no line feed at its end")
    expect run_command("art retag", input: "50 fox\r\n\r\n1234 fox oil\r")
      == failure(1, "line 3 has no line feed at its end")
    expect output_of("search cat") == "12\n30\n40\n50\n"
    expect output_of("add --replace", "1234 cat artist9\n12\n60 cat artist5\n \r")
      == "added 1 picture, replaced 2\n"
    expect output_of("retag", "50 cat artist7\n40 cat\n") == "retagged 2 pictures\n"
    artists = List.filled_by(49, n => n + 1).filter(n => n is not 7..=9)
    expect output_of("search cat {artists.map(n => "--without=artist{n}").join(" ")}")
      == "40\n50\n1234\n"
  })
}

// A cut ID or tag is another picture's, or another tag.
const export_ids: List<Int> = [1, 12, 123, 1234]
const export_tags: List<Text> = ["", " o", " oil", " 猫", " oil 猫"]
const export_ends: List<Text> = ["\n", "\r\n", " \n \r\n"]

test "wherever an export is cut, a picture gets all of its line's tags or keeps its own" (
  kinds: [u8; 4],
  has_byte_order_mark: Bool,
  cut: u8,
) with scenarios {
  command = each("add --replace", "retag")
  var export: Text = if has_byte_order_mark { "\u{feff}" } else { "" }
  var lines = List<(Int, Text, Int, Int)>()  // the ID, the tags, and where the line starts and ends
  for at, kind in kinds {
    (id, tags) = (export_ids[(at + kinds[0]) % 4], export_tags[kind % 5])
    start = export.size
    export.add("{id}{tags}{export_ends[kind % 3]}")
    lines.push((id, tags, start, start + export.bytes[start..].find_or_end('\n') + 1))
  }

  size = export.size - cut % (export.size + 1)
  is_in_line = lines.any(line => line.2 < size < line.3) or (has_byte_order_mark and 0 < size < 3)
  with_empty_index(() => {
    _ = output_of("add", export_ids.map(id => "{id} own\n").join(""))
    expect run_command("art {command}", input: export.bytes[..size]).exit_code == Int(is_in_line)
    for tag in ["own", "o", "oil", "猫"] {
      having = lines.filter(line => {
        if is_in_line or size < line.3 { tag == "own" } else { line.1.words().has(tag) }
      })

      expect output_of("search {tag}") == id_lines(having.map(line => line.0))
    }
  })
}

test "the help describes --replace, which only add takes" with scenarios {
  with_index(() => {
    expect output_of("--help").contains("add or --replace pictures")
    expect output_of("add --help").contains("--replace  if an ID is already in the index")
    expect run_command("art retag --replace edits").exit_code == 2
  })
}
