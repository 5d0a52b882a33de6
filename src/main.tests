// These tests run the real main on a simulated machine.

import sim
import tasks
import server/scenarios {
  CommandResult, HostProcess, check_all_or_nothing, check_concurrent, run_command, start_command,
}

// Runs a command on the index "art", and returns what it printed. It has to succeed.
fn output_of(command: Str, input: Str = "") -> Text {
  result = run_command("art {command}", input: input)
  expect result.exit_code == 0 and result.stderr == ""
  result.stdout
}

fn run_all(commands: [Text]) {
  for command in commands { _ = output_of(command) }
}

// What a search prints if it finds these pictures.
fn id_lines(ids: [Int]) -> Text { ids.sorted().map(id => "{id}\n").join("") }

fn failure(exit_code: Int, message: Str) -> CommandResult {
  CommandResult { exit_code, stderr: "pictag: {message}\n" }
}

fn damage_report(path: Str) -> CommandResult { failure(3, "{path} is damaged or missing") }

fn segment_files() -> List<Int> {
  List.filled_by(9, n => n).filter(n => scenarios.read_file_bytes("art/{n}.segment") is not none)
}

// Runs a scene on an index of two segments.
fn with_index(scene: fn()) {
  scenarios.run(
    main,
    autostart: false,
    files: [
      ("more", "50 cat oil\n"),
      ("edits", "40 theme1_0\n10 theme1_0 dog\n"),
      ("day", "55 theme1_0\n40 theme1_0\n20 theme1_0 dog\n"),
      ("themed", themed_lines(124)),
    ],
    () => {
      expect output_of("init") == ""
      expect output_of("add", "30 cat ink\n10 dog ink\n") == "added 2 pictures\n"
      expect output_of("add -", "20 cat oil\n40 cat dog ink\n") == "added 2 pictures\n"
      scene()
    },
  )
}

test "a search prints sorted IDs from every segment" with scenarios {
  with_index(() => {
    expect output_of("add more") == "added 1 picture\n"
    expect output_of("search cat") == "20\n30\n40\n50\n"
    expect output_of("search cat ink") == "30\n40\n"
    expect output_of("search cat --without dog --without oil") == "30\n"
    expect output_of("search Cat") == ""
    expect output_of("search --count") == "5\n"
    expect run_command("art search dog oil --explain")
      == CommandResult { stderr: "unpacked 1 of 2 blocks, skipped 1\n" }
  })
}

test "a repeated tag changes neither a search's output nor its work" with scenarios {
  (repeated, plain) = each(
    ("cat cat cat --without ink --without ink", "cat --without ink"),
    ("--count cat cat", "--count cat"),
    ("oil dog oil", "oil dog"),
    ("cat cat --without cat --without cat", "cat --without cat"),
  )

  with_index(() => {
    expect run_command("art search --explain {repeated}")
      == run_command("art search --explain {plain}")
    expect output_of("search cat cat --without cat") == ""
  })
}

test "results are in order however the segments' IDs overlap" with scenarios {
  with_index(() => {
    for lines in ["90 cat\n91 cat", "1 cat\n2 cat", "35 cat\n36 cat", "89 cat\n93 cat\n92 cat"] {
      _ = output_of("add", lines)
    }

    expect output_of("search cat").lines().join(" ") == "1 2 20 30 35 36 40 89 90 91 92 93"
  })
}

test "an add that's refused adds nothing" with scenarios {
  with_index(() => {
    expect run_command("art add", input: "5 cat\n20 cat")
      == failure(1, "picture 20 is already in the index")
    expect run_command("art add", input: "5 cat\n5 dog")
      == failure(1, "picture 5 is in the input twice")
    expect run_command("art add", input: "5 cat\ncat")
      == failure(1, "line 2 doesn't start with an ID")
    expect run_command("art add", input: [0xff]) == failure(1, "line 1 isn't UTF-8")
    expect run_command("art add lost") == failure(2, "lost: no such file or folder")
    expect output_of("add") == "added 0 pictures\n"
    expect output_of("search") == "10\n20\n30\n40\n"
  })
}

test "a carriage return is refused between words, but not around them" with scenarios {
  with_index(() => {
    expect run_command("art add", input: "1 cat\r2 dog\r3 cat\r")
      == failure(1, "line 1 has a carriage return inside it")
    expect run_command("art add", input: "7 fox\r\n1 cat \r 2 dog\r3 cat\r")
      == failure(1, "line 2 has a carriage return inside it")
    expect output_of("add", "1 cat ink\r\n\r2 dog ink \r\r\n7 cat\r") == "added 3 pictures\n"
    expect output_of("search cat --without ink") == "7\n20\n"
  })
}

test "a hidden picture is in no search until it's unhidden" with scenarios {
  with_index(() => {
    expect output_of("hide 30 20 30") == "" and output_of("hide 20") == ""
    expect output_of("search cat") == "40\n" and output_of("search") == "10\n40\n"
    expect run_command("art add", input: "20 cat")
      == failure(1, "picture 20 is already in the index")
    expect output_of("unhide 20 10") == ""
    expect output_of("search") == "10\n20\n40\n"
  })
}

test "an unknown ID stops a hide from changing anything" with scenarios {
  with_index(() => {
    expect run_command("art hide 10 25") == failure(1, "picture 25 isn't in the index")
    expect output_of("search") == "10\n20\n30\n40\n"
  })
}

test "the lowest and the highest ID can be found and hidden" with scenarios {
  with_index(() => {
    _ = output_of("add", "18446744073709551615 sky\n0 sky")
    expect output_of("search sky") == "0\n18446744073709551615\n"
    expect output_of("hide 0 18446744073709551615") == "" and output_of("search sky") == ""
  })
}

test "a merge leaves one segment, and the same results" with scenarios {
  with_index(() => {
    _ = output_of("hide 40")
    expect output_of("merge").starts_with("merged 2 segments with 4 pictures\n")
    expect output_of("search cat") == "20\n30\n"
    expect segment_files() == [3]
    expect output_of("unhide 40") == "" and output_of("search cat") == "20\n30\n40\n"
  })
}

test "--newest leaves the older segments alone" with scenarios {
  with_index(() => {
    _ = output_of("add more")
    expect output_of("merge --newest 2").starts_with("merged 2 segments with 3 pictures\n")
    expect segment_files() == [1, 4] and output_of("search cat") == "20\n30\n40\n50\n"
    expect run_command("art merge --newest 0").exit_code == 2
    expect run_command("empty init").exit_code == 0
    expect run_command("empty merge") == CommandResult { stdout: "there is nothing to merge\n" }
  })
}

fn contents(path: Str) -> List<u8> {
  scenarios.read_file_bytes(path) else panic("the file is there")
}

test "stats lists the segments" with scenarios {
  with_index(() => {
    _ = output_of("hide 40")
    expect output_of("stats").lines() == [
      "1.segment: pictures 2, hidden 0, tags 3, bytes {contents("art/1.segment").size}",
      "2.segment: pictures 2, hidden 1, tags 4, bytes {contents("art/2.segment").size}",
    ]
  })
}

test "a deleted picture is unknown, until its ID is added again" with scenarios {
  with_index(() => {
    expect output_of("hide 20") == "" and output_of("delete 20 30 020") == ""
    for command in ["hide", "unhide", "delete"] {
      expect run_command("art {command} 10 30 20") == failure(1, "picture 30 isn't in the index")
    }

    expect output_of("search") == "10\n40\n" and output_of("search --count cat") == "1\n"
    expect output_of("add", "20 fox") == "added 1 picture\n"
    expect output_of("search fox") == "20\n" and output_of("search oil") == ""
    expect run_command("art add", input: "20") == failure(1, "picture 20 is already in the index")
    expect run_command("art delete").exit_code == 2
  })
}

test "stats counts an outdated entry neither as a picture nor as hidden" with scenarios {
  with_index(() => {
    expect output_of("hide 20 40") == "" and output_of("delete 20") == ""
    expect output_of("stats").lines() == [
      "1.segment: pictures 2, hidden 0, tags 3, bytes {contents("art/1.segment").size}",
      "2.segment: pictures 1, hidden 1, tags 4, bytes {contents("art/2.segment").size}, outdated 1",
    ]
  })
}

test "a merge drops its own segments' outdated entries, and the tags only they had" with scenarios {
  with_index(() => {
    _ = output_of("delete 10 20")
    report = output_of("merge --newest 1").lines()
    expect report.size == 5 and report[0] == "merged 1 segment with 1 picture"
    expect report[4] == "dropped 1 outdated entry"
    expect output_of("stats").lines() == [
      "1.segment: pictures 1, hidden 0, tags 3, bytes {contents("art/1.segment").size}, outdated 1",
      "3.segment: pictures 1, hidden 0, tags 3, bytes {contents("art/3.segment").size}",
    ]
  })
}

test "a merge of nothing but outdated entries leaves an empty index" with scenarios {
  with_index(() => {
    _ = output_of("delete 10 20 30 40")
    expect output_of("merge") == "merged 2 segments with 0 pictures\ndropped 4 outdated entries\n"
    expect segment_files() == [] and output_of("search") == "" and output_of("stats") == ""
    expect output_of("merge") == "there is nothing to merge\n"
    expect output_of("add", "10 fox") == "added 1 picture\n" and segment_files() == [3]
  })
}

test "pictures are retagged and deleted, and a merge drops what they left" with scenarios {
  scenarios.run(main, autostart: false, files: [("edits.txt", "30 ink\r\n\n010 dog dog\n")], () => {
    expect output_of("init") == ""
    expect output_of("add", "10 cat ink\n20 dog ink\n30 cat oil\n40 fox ink\n")
      == "added 4 pictures\n"
    expect output_of("hide 30") == ""
    expect output_of("retag edits.txt") == "retagged 2 pictures\n"
    expect output_of("delete 20 20") == ""
    expect run_command("art retag", input: "40 cat\n20 dog\n")
      == failure(1, "picture 20 isn't in the index")
    expect output_of("search ink") == "40\n"
    expect output_of("merge").lines() == [
      "merged 2 segments with 3 pictures",
      "original order: 161 bytes (posting lists 12, number map 12)",
      "new order: 144 bytes (posting lists 13, number map 6)",
      "kept the new order, saving 17 bytes",
      "dropped 3 outdated entries",
    ]

    expect output_of("unhide 30") == "" and output_of("search ink") == "30\n40\n"
  })
}

test "a retag replaces all of a picture's tags, and leaves it hidden or visible" with scenarios {
  with_index(() => {
    (_, before) = (output_of("hide 40 10"), all_files()[1..].list())
    expect output_of("retag -", "40 fox\n20 cat oil\n30\n") == "retagged 3 pictures\n"
    expect all_files()[1..3] == before and segment_files() == [1, 2, 3]
    expect output_of("search") == "20\n30\n" and output_of("search cat") == "20\n"
    expect output_of("retag", "40 owl\n") == "retagged 1 picture\n"
    expect output_of("search --count") == "2\n" and output_of("unhide 40") == ""
    expect output_of("search owl") == "40\n" and output_of("search --count fox") == "0\n"
    expect output_of("search --without cat --without owl") == "30\n"
    expect run_command("art add", input: "40") == failure(1, "picture 40 is already in the index")
  })
}

test "a retag or an add --replace that's refused, or is empty, changes nothing" with scenarios {
  (command, if_empty) =
    each(("retag", "retagged 0 pictures\n"), ("add --replace", "added 0 pictures, replaced 0\n"))
  with_index(() => {
    before = all_files()
    for (lines, message) in [
      ("10 fox\nfox", "line 2 doesn't start with an ID"),
      ("5 fox\n10 fox\nfox", "line 3 doesn't start with an ID"),
      ("10 fox\r20 fox", "line 1 has a carriage return inside it"),
      ("5 fox\n10 fox\n010 owl\n", "picture 10 is in the input twice"),
      ("5 fox\n10 fox\n010 fox\n", "picture 10 is in the input twice"),
      ("5 fox\n10 fox\n5 owl\n", "picture 5 is in the input twice"),
    ] {
      expect run_command("art {command}", input: lines) == failure(1, message)
    }

    if command == "retag" {
      expect run_command("art retag", input: "10 fox\n50 fox\n25 fox\n")
        == failure(1, "picture 25 isn't in the index")
    }

    expect run_command("art {command}", input: [0xff]) == failure(1, "line 1 isn't UTF-8")
    expect run_command("art {command} lost") == failure(2, "lost: no such file or folder")
    expect output_of(command, "\n") == if_empty and all_files() == before
  })
}

test "new and edited pictures are loaded from one file" with scenarios {
  day = "50 cat ink\n20 fox ink\n40 owl ink\n30\n60 oil\n"
  scenarios.run(main, autostart: false, files: [("day.txt", day)], () => {
    expect output_of("init") == ""
    expect output_of("add", "10 dog ink\n20 cat oil\n30 cat ink\n40 owl\n") == "added 4 pictures\n"
    expect output_of("delete 40") == ""
    expect output_of("add --replace day.txt") == "added 3 pictures, replaced 2\n"
    expect run_command("art add --replace", input: "70 ink\n10 cat\n10 oil\n")
      == failure(1, "picture 10 is in the input twice")
    expect output_of("search ink") == "10\n20\n40\n50\n"
    expect output_of("add --replace", "10 dog ink\n70 cat\n") == "added 1 picture, replaced 1\n"
    expect output_of("stats").lines() == [
      "1.segment: pictures 0, hidden 0, tags 5, bytes 184, outdated 4",
      "2.segment: pictures 5, hidden 0, tags 5, bytes 203",
      "3.segment: pictures 2, hidden 0, tags 3, bytes 143",
    ]

    expect output_of("search cat") == "50\n70\n"
    expect output_of("search --without cat --without ink --without oil") == "30\n"
  })
}

test "a replaced picture stays hidden, but a deleted one's ID comes back visible" with scenarios {
  with_index(() => {
    expect output_of("hide 10 20 40") == "" and output_of("delete 20") == ""
    expect output_of("add --replace -", "40 fox\n25 fox\n20 fox\n30 fox\n")
      == "added 2 pictures, replaced 2\n"
    expect output_of("search fox") == "20\n25\n30\n" and output_of("search --count") == "3\n"
    expect output_of("add --replace", "40 owl\n") == "added 0 pictures, replaced 1\n"
    expect output_of("search owl") == "" and output_of("unhide 10 40") == ""
    expect output_of("search owl") == "40\n" and output_of("search ink") == "10\n"
  })
}

test "both of add --replace's numbers have commas in thousands" with scenarios {
  lines = themed_lines(2001).lines()
  with_index(() => {
    expect output_of("add --replace", lines[..1000].join("\n") + "\n")
      == "added 1,000 pictures, replaced 0\n"
    expect output_of("add --replace", lines.join("\n") + "\n")
      == "added 1,001 pictures, replaced 1,000\n"
  })
}

test "a cut-off export doesn't wipe another picture's tags" with scenarios {
  scenarios.run(main, autostart: false, files: [("day.txt", "30 owl artist1\n12")], () => {
    expect output_of("init") == ""
    pictures = "12 cat ink\n30 cat artist1\n40 cat artist2 artist3\n50 cat artist4\n1234 dog"
    expect output_of("add", pictures) == "added 5 pictures\n"
    expect run_command("art add --replace day.txt")
      == failure(1, "line 2 has no line feed at its end")
    expect run_command("art retag", input: "50 fox\r\n\r\n1234 fox oil\r")
      == failure(1, "line 3 has no line feed at its end")
    expect output_of("search cat") == "12\n30\n40\n50\n"
    expect output_of("add --replace", "1234 cat artist9\n12\n60 cat artist5\n \r")
      == "added 1 picture, replaced 2\n"
    expect output_of("retag", "50 cat artist7\n40 cat\n") == "retagged 2 pictures\n"
    artists = List.filled_by(49, n => n + 1).filter(n => n is not 7..=9)
    expect output_of("search cat {artists.map(n => "--without=artist{n}").join(" ")}")
      == "40\n50\n1234\n"
  })
}

// A cut ID or tag is another picture's, or another tag.
const export_ids: List<Int> = [1, 12, 123, 1234]
const export_tags: List<Text> = ["", " o", " oil", " 猫", " oil 猫"]
const export_ends: List<Text> = ["\n", "\r\n", " \n \r\n"]

test "wherever an export is cut, a picture gets all of its line's tags or keeps its own" (
  kinds: [u8; 4],
  has_byte_order_mark: Bool,
  cut: u8,
) with scenarios {
  command = each("add --replace", "retag")
  var export: Text = if has_byte_order_mark { "\u{feff}" } else { "" }
  var lines = List<(Int, Text, Int, Int)>()  // the ID, the tags, and where the line starts and ends
  for at, kind in kinds {
    (id, tags) = (export_ids[(at + kinds[0]) % 4], export_tags[kind % 5])
    start = export.size
    export.add("{id}{tags}{export_ends[kind % 3]}")
    lines.push((id, tags, start, start + export.bytes[start..].find_or_end('\n') + 1))
  }

  size = export.size - cut % (export.size + 1)
  is_in_line = lines.any(line => line.2 < size < line.3) or (has_byte_order_mark and 0 < size < 3)
  scenarios.run(main, autostart: false, () => {
    _ = output_of("init")
    _ = output_of("add", export_ids.map(id => "{id} own\n").join(""))
    expect run_command("art {command}", input: export.bytes[..size]).exit_code == Int(is_in_line)
    for tag in ["own", "o", "oil", "猫"] {
      having = lines.filter(line => {
        if is_in_line or size < line.3 { tag == "own" } else { line.1.words().has(tag) }
      })

      expect output_of("search {tag}") == id_lines(having.map(line => line.0))
    }
  })
}

test "the help describes --replace, which only add takes" with scenarios {
  with_index(() => {
    expect output_of("--help").contains("add or --replace pictures")
    expect output_of("add --help").contains("--replace  if an ID is already in the index")
    expect run_command("art retag --replace edits").exit_code == 2
  })
}

// Runs the check once for each of the file's bytes, with a bit of that byte flipped.
fn with_each_byte_damaged(path: Str, check: fn()) {
  intact = contents(path)
  for at in 0..intact.size {
    var changed = copy intact
    changed[at] ^= u8(1) << (at % 8)
    scenarios.write_file(path, changed)
    check()
  }
}

test "check and merge find damage even where only outdated entries are" with scenarios {
  deleted = each("20", "10 20 30 40")
  with_index(() => {
    _ = output_of("delete {deleted}")
    refusal = damage_report("art/2.segment")
    with_each_byte_damaged("art/2.segment", () => {
      expect run_command("art check") == refusal and run_command("art merge") == refusal
    })
  })
}

test "check finds damage to any byte, and a search is right or says so" with scenarios {
  path = each("art/manifest", "art/2.segment")
  with_index(() => {
    expect output_of("hide 20") == "" and output_of("check") == "no damage found\n"
    refusal = damage_report(path)
    with_each_byte_damaged(path, () => {
      expect run_command("art check") == refusal and run_command("art merge") == refusal

      // A search doesn't read other tags' lists.
      result = run_command("art search cat")
      expect result == refusal or result == CommandResult { stdout: "30\n40\n" }
    })
  })
}

// These work on the index that `with_index` makes.
table Change  | command: Str {
  add_nothing | "add"
  add         | "add more"
  add_replace | "add --replace day"
  hide        | "hide 10"
  unhide      | "unhide 10"
  unhide_new  | "unhide 60"
  retag       | "retag edits"
  delete_old  | "delete 10"
  delete      | "delete 20"
  merge       | "merge"
  merge_one   | "merge --newest 1"
  merge_two   | "merge --newest 2"
}

fn all_but_init() -> List<Text> {
  Change.all.map(change => "{change.command}") + ["search", "search cat", "stats", "check"]
}

test "a missing segment is reported" with scenarios {
  command = each(all_but_init())
  with_index(() => {
    scenarios.remove_file("art/1.segment")
    expect run_command("art {command}") == damage_report("art/1.segment")
  })
}

test "init never replaces an index, even one that has lost its manifest" with scenarios {
  with_index(() => {
    expect run_command("art init") == failure(1, "art already has an index")
    scenarios.remove_file("art/manifest")
    expect run_command("art init") == failure(1, "art already has an index")
  })
}

test "a lost manifest is damage, but a folder with no segments has no index" with scenarios {
  command = each(all_but_init())
  with_index(() => {
    scenarios.remove_file("art/manifest")
    expect run_command("art {command}") == damage_report("art/manifest")
    for file in segment_files() { scenarios.remove_file("art/{file}.segment") }
    expect run_command("art {command}") == failure(2, "art has no index")
  })
}

test "a merge leaves nothing in a folder that has no index" with scenarios {
  scenarios.run(main, autostart: false, files: [("art/notes", "")], () => {
    expect run_command("art merge") == failure(2, "art has no index")
    expect scenarios.read_file("art/lock") is none
  })
}

test "a manifest from before a merge doesn't cost the merged segment" with scenarios {
  change = each(Change.all)
  missing = if change is :merge_one { 2 } else { 1 }
  with_index(() => {
    earlier = contents("art/manifest")
    _ = output_of("merge")
    merged = contents("art/3.segment")
    scenarios.write_file("art/manifest", earlier)
    result = run_command("art {change.command}")
    expect scenarios.read_file_bytes("art/3.segment") == merged
    expect result == damage_report("art/{missing}.segment")
  })
}

fn all_files() -> List<List<u8>> {
  [contents("art/manifest")] + segment_files().map(file => contents("art/{file}.segment"))
}

fn older_than(file: Str) -> CommandResult {
  failure(3, "art/manifest is older than art/{file}.segment")
}

test "an old manifest is reported, and doesn't cost the newer segments" with scenarios {
  command = each(all_but_init())
  with_index(() => {
    earlier = contents("art/manifest")
    for id in 1..=3 { _ = output_of("add", "{id} fox") }
    latest = contents("art/manifest")
    scenarios.write_file("art/manifest", earlier)
    before = all_files()
    expect run_command("art {command}") == older_than("5") and all_files() == before
    expect run_command("art add", input: "no ID") == older_than("5")
    expect run_command("art add --replace", input: "no ID") == older_than("5")
    expect run_command("art retag", input: "no ID") == older_than("5")
    expect run_command("art init") == failure(1, "art already has an index")

    scenarios.write_file("art/manifest", latest)
    expect output_of("hide 2") == "" and output_of("search fox") == "1\n3\n"
  })
}

test "a manifest that lacks only deletes and one retag passes for a current one" with scenarios {
  with_index(() => {
    earlier = contents("art/manifest")
    run_all(["delete 20", "retag edits", "delete 30"])
    scenarios.write_file("art/manifest", earlier)
    expect output_of("check") == "no damage found\n" and output_of("search cat") == "20\n30\n40\n"
    for _ in 0..2 { _ = output_of("retag edits") }
    scenarios.write_file("art/manifest", earlier)
    expect run_command("art search cat") == older_than("4")
  })
}

test "the next segment is a leftover, and the highest above it is named" with scenarios {
  with_index(() => {
    for name in ["3.segment", "04.segment", "4.segment.bak", "+4.segment", ".segment"] {
      scenarios.write_file("art/{name}", "left behind")
    }

    expect output_of("search cat") == "20\n30\n40\n"
    expect output_of("hide 30") == "" and segment_files() == [1, 2]

    files = ["4", "9", "10", "72057594037927937", "99999999999999999999", "100000000000000000000"]
    for file in files {
      scenarios.write_file("art/{file}.segment", "")
      expect run_command("art unhide 30") == older_than(file)
      expect run_command("art search cat") == older_than(file)
    }

    for file in files { scenarios.remove_file("art/{file}.segment") }
    expect output_of("search cat") == "20\n40\n"
  })
}

// Has a test run once for each of `first`'s file operations, with `second` run in a pause just
// before it. There have to be fewer than `limit`. The second result is none in the runs that are
// past them.
fn overtaken<A, B>(
  limit: Int,
  first: concurrent fn() -> A,
  second: concurrent fn(Int) -> B,
) -> (A, B?) {
  operation = each(1..=limit)
  results = sim.pause_at_file_operation(operation, 1m, first, second)
  if operation == limit { expect results.1 is none }  // So no operation was left out.
  results
}

test "a reader that several changes overtake finds no damage" with scenarios {
  command = each("search dog", "stats", "check")
  with_index(() => {
    (result, _) = overtaken(
      120,
      () => run_command("art {command}"),
      _ => ["add more", "merge", "merge"].map(change => output_of(change)),
    )

    expect result.exit_code == 0 and result.stderr == ""
    if command == "search dog" { expect result.stdout == "10\n40\n" }
  })
}

test "a search sees all of a retag or none, whenever that and a merge overtake it" with scenarios {
  command = each("search", "search cat", "search --count cat")
  with_index(() => {
    _ = output_of("delete 20")
    (result, _) = overtaken(
      60,
      () => output_of(command),
      _ => [output_of("retag", "10 cat\n30 dog\n40 dog\n"), output_of("merge")],
    )

    match command {
      "search" => expect result == "10\n30\n40\n"
      "search cat" => expect result is "30\n40\n" | "10\n"
      else => expect result is "2\n" | "1\n"
    }
  })
}

test "a search sees all of an add --replace or none, whichever overtakes the other" with scenarios {
  (search, load) = ("search cat", "add --replace swap")
  (paused, other) = each((search, load), (load, search))
  with_index(() => {
    scenarios.write_file("swap", "50 cat\n10 cat\n30 dog\n40 cat\n")
    (first, second) = overtaken(60, () => output_of(paused), _ => output_of(other))
    if second is some(meanwhile) {
      found = if paused == search { first } else { meanwhile }
      expect found is "20\n30\n40\n" | "10\n20\n40\n50\n"
    }

    if second is not none or paused == load { expect output_of(search) == "10\n20\n40\n50\n" }
  })
}

test "no change touches a folder that lacks one of its manifest's segments" (
  history: List<Change>,
  restored: u8,
  lost: u8,
) with scenarios {
  with_index(() => {
    _ = output_of("add", "60 cat")
    var manifests: List<List<u8>> = [contents("art/manifest")]
    for change in history.first_items(4) {
      _ = run_command("art {change.command}")
      manifests.push(contents("art/manifest"))
    }

    scenarios.write_file("art/manifest", manifests[restored % manifests.size])
    stats = run_command("art stats")
    if stats.exit_code == 0 {
      listed = stats.stdout.lines()
      scenarios.remove_file("art/{listed[lost % listed.size].cut(':').0}")
    }

    before = all_files()
    for change in Change.all {
      expect run_command("art {change.command}").exit_code == 3 and all_files() == before
    }
  })
}

test "whichever manifest is put back, no command touches a segment above its next one" (
  history: List<Change>,
  restored: u8,
) with scenarios {
  with_index(() => {
    var copies: List<(List<u8>, Int)> = [(contents("art/manifest"), 2)], highest = 2
    for at, change in history.first_items(5) {
      scenarios.write_file("more", "{60 + at} cat")
      _ = run_command("art {change.command}")
      highest = segment_files().max() else panic("there are segments")
      copies.push((contents("art/manifest"), highest))
    }

    (manifest, highest_then) = copies[restored % copies.size]
    scenarios.write_file("art/manifest", manifest)
    if highest <= highest_then + 1 {
      expect not run_command("art check").stderr.contains("older")
      return
    }

    before = all_files()
    for command in all_but_init() {
      expect run_command("art {command}") == older_than("{highest}") and all_files() == before
    }
  })
}

// Lines for the pictures from 100 on. Even and odd IDs have different tags, so renumbering pays.
fn themed_lines(count: Int) -> Text {
  ids = List.filled_by(count, at => 100 + at)
  ids.map(id => "{id} {List.filled_by(20, n => "theme{id % 2}_{n}").join(" ")}\n").join("")
}

// After these commands, a merge of the index that `with_index` makes keeps the new order.
const worth_renumbering: List<Text> = ["add themed", "hide 40 103"]

fn with_index_worth_renumbering(scene: fn()) {
  with_index(() => {
    run_all(worth_renumbering)
    scene()
  })
}

const searches: List<Text> = ["art search", "art search theme1_0"]

test "a merge reports both orders, and what it saved" with scenarios {
  with_index_worth_renumbering(() => {
    before = searches.map(search => run_command(search))
    expect output_of("merge").lines() == [
      "merged 3 segments with 128 pictures",
      "original order: 1658 bytes (posting lists 618, number map 25)",
      "new order: 1386 bytes (posting lists 298, number map 73)",
      "kept the new order, saving 272 bytes",
    ]

    expect contents("art/4.segment").size == 1386

    expect searches.map(search => run_command(search)) == before
  })
}

// Runs a command on the index as `manifest` has it. Returns its result and the manifest it leaves.
fn run_from(manifest: [u8], command: Str) -> (CommandResult, List<u8>) {
  scenarios.write_file("art/manifest", manifest)
  (run_command("art {command}"), contents("art/manifest"))
}

test "with any byte of a renumbered segment damaged, a command is right or says so" with scenarios {
  set_time_limit(120s)
  command = each(
    "search theme1_0 --without cat",
    "search --count theme1_0",
    "search --count theme1_0 theme1_1 --without cat",
    "hide 20 101",
    "unhide 40",
    "retag edits",
    "delete 20 101",
    "add more",
    "add taken",
    "add --replace day",
    "stats",
  )

  with_index_worth_renumbering(() => {
    expect output_of("merge").contains("kept the new order")
    scenarios.write_file("taken", "101 cat\n")
    (path, manifest) = ("art/4.segment", contents("art/manifest"))
    right = run_from(manifest, command)
    refusal = (damage_report(path), manifest)
    expect right.0.exit_code == Int(command == "add taken")
    with_each_byte_damaged(path, () => {
      result = run_from(manifest, command)
      expect result == refusal or result == right
    })
  })
}

test "a copy of a segment from before it was renumbered is reported" with scenarios {
  command = each("search", "hide 100", "merge", "check")
  scenarios.run(main, autostart: false, () => {
    _ = output_of("init")
    _ = output_of("add", themed_lines(124))
    earlier = contents("art/1.segment")
    expect output_of("hide 103") == "" and output_of("merge").contains("kept the new order")
    scenarios.write_file("art/2.segment", earlier)
    expect run_command("art {command}") == damage_report("art/2.segment")
  })
}

test "whatever fails, a change is made whole or not at all" with scenarios {
  set_time_limit(120s)
  (has_outdated, command) = each(
    (false, "add more"),
    (false, "add --replace day"),
    (false, "hide 20 30 101"),
    (false, "unhide 40 103"),
    (false, "merge"),
    (true, "retag edits"),
    (true, "delete 20 101 103"),
    (true, "merge"),
    (true, "merge --newest 1"),
  )

  with_index_worth_renumbering(() => {
    if has_outdated {
      expect output_of("add more") == "added 1 picture\n" and output_of("delete 30 50 105") == ""
    }

    check_all_or_nothing("art {command}", reads: searches + ["art stats"])
  })
}

test "an init that's interrupted can be run again" with scenarios {
  with_index(() => check_all_or_nothing("new init", reads: ["new check"]))
}

// After the setup, each of the first commands is paused to let each of the second ones run.
data Race { setup: List<Text>, first: List<Text>, second: List<Text>, reads: List<Text> = searches }

const basics: List<Text> = ["add more", "hide 20 30 101", "unhide 40 103", "merge", "search"]
const outdating: List<Text> = ["retag edits", "delete 10 20 101"]
const beside_outdating: List<Text> = ["add taken", "unhide 40", "hide 10", "merge", "search"]

const beside_replace: List<Text> = [
  "add --replace new", "add new", "retag new", "delete 20", "hide 20", "merge",
]

const merges: List<Text> = ["merge", "merge --newest 1", "merge --newest 2"]

const races: List<Race> = [
  Race { setup: worth_renumbering, first: basics, second: basics },
  Race {
    setup: worth_renumbering + ["delete 30"],
    first: outdating,
    second: outdating + beside_outdating,
  },
  Race { setup: worth_renumbering, first: ["add --replace day"], second: beside_replace },
  Race { setup: worth_renumbering, first: beside_replace, second: ["add --replace day"] },
  Race {
    setup: ["add more", "delete 10 20"],
    first: merges,
    second: merges,
    reads: ["art search cat", "art stats"],
  },
]

test "two commands at once act as if one ran after the other" with scenarios {
  set_time_limit(120s)
  race = each(races)
  (first, second) = (each(race.first), each(race.second))
  with_index(() => {
    scenarios.write_file("taken", "20 theme1_0\n")
    scenarios.write_file("new", "55 fox\n")
    run_all(race.setup)
    check_concurrent("art {first}", "art {second}", reads: race.reads)
  })
}

// Starts a command on the index, and gives it time to finish, or to begin to wait.
fn started(command: Str) -> HostProcess {
  process = start_command("art {command}")
  _ = process.wait_for_exit(2s)
  process
}

fn output_at_end(process: HostProcess) -> Text {
  expect process.wait_for_exit(5s) == 0 and process.stderr() == ""
  process.stdout()
}

test "a full merge succeeds, wherever an upload's merge comes in it" with scenarios {
  set_time_limit(120s)
  with_index(() => {
    _ = output_of("delete 10")
    (report, small) = overtaken(300, () => output_of("merge"), _ => started("merge --newest 2"))

    if small is some(process) { _ = output_at_end(process) }
    expect report.starts_with("merged ") and not output_of("stats").contains("outdated")
  })
}

// Each of these merges has one more picture than the one before, which shows their order.
const merge_two = "merge --newest 2"

fn with_single_pictures(scene: fn()) {
  with_index(() => {
    for id in 1..=6 { _ = output_of("add", "{id} fox") }
    scene()
  })
}

fn pictures_merged(report: Str) -> Int { report.words().get(4)?.to_int() else panic("it merged") }

test "merges go in the order that they came, and a killed one holds nobody up" with scenarios {
  set_time_limit(120s)
  is_killed = each(false, true)
  with_single_pictures(() => {
    (first, later) = overtaken(
      300,
      () => run_command("art {merge_two}"),
      caller => {
        waiting = List.filled_by(4, _ => started(merge_two))
        waiting[1].signal(:kill)
        if is_killed { sim.kill(caller) }
        [waiting[0], waiting[2], waiting[3]].list()
      },
    )

    expect is_killed or first.exit_code == 0
    counts = (later else []).map(process => pictures_merged(output_at_end(process)))
    expect every at in 1..counts.size { counts[at - 1] < counts[at] }
  })
}

test "however merges that start together interleave, each has a turn of its own" with scenarios {
  with_single_pictures(() => {
    reports = simulate(only: [:slow], () => tasks.map_index(3, _ => output_of(merge_two)))
    expect reports.map(report => pictures_merged(report)).sorted() == [2, 3, 4]
  })
}

type Step =
  | add(count: u8)
  | add_again
  | add_or_replace(u16, count: u8, new: u8)
  | retag(u16, count: u8)
  | delete(u16, count: u8)
  | hide(u16)
  | unhide(u16)
  | merge
  | merge_newest

data Picture { id: Int, tags: List<Text>, is_hidden: Bool = false }

// The IDs are out of order. The themes have enough tags to make renumbering pay.
fn nth_picture(n: Int) -> Picture {
  tags = List.filled_by(30, tag => "theme{n % 3}_{tag}") + ["style{n % 2}", "subject{n % 7}"]
  Picture { id: n * 7919 % 100_003, tags }
}

fn expect_search(pictures: [Picture], wanted: [Text], unwanted: Str) {
  visible = pictures.filter(picture => not picture.is_hidden and not picture.tags.has(unwanted))
  ids = visible
    .filter(picture => wanted.all(tag => picture.tags.has(tag)))
    .map(picture => picture.id)
  expect output_of("search {wanted.join(" ")} --without {unwanted}") == id_lines(ids)
}

fn lines_of(pictures: [Picture]) -> Text {
  pictures.map(picture => "{picture.id} {picture.tags.join(" ")}\n").join("")
}

test "any commands agree with a plain list of pictures" (steps: List<Step>) with scenarios {
  set_time_limit(120s)
  scenarios.run(main, autostart: false, () => {
    _ = output_of("init")
    var pictures = List<Picture>(), deleted = List<Picture>(), made = 0
    for step in [Step.add(90)] + steps.first_items(8).list() + [Step.merge] {
      match step {
        :add(count) => {
          added = List.filled_by(count % 100, at => nth_picture(made + at))
          _ = output_of("add", lines_of(added))
          made += added.size
          pictures.append(added)
        }
        :add_again => {
          added =
            deleted.take().map(gone => Picture { id: gone.id, tags: nth_picture(gone.id).tags })
          _ = output_of("add", lines_of(added))
          pictures.append(added)
        }
        :add_or_replace(choice, count, new) => {
          // The lines are some new pictures, some that are there, and half of the deleted ones.
          start = choice % (pictures.size + 1)
          ids = List.filled_by(new % 20, at => nth_picture(made + at).id)
            + pictures[start..].first_items(count).map(picture => picture.id)
            + deleted.split_off(deleted.size / 2).map(gone => gone.id)
          lines =
            List.filled_by(ids.size, at => Picture { ..nth_picture(choice + at), id: ids[at] })
          made += new % 20
          var added = 0
          for line in lines {
            if pictures.find_where(picture => picture.id == line.id) is some(at) {
              pictures[at].tags = line.tags
            } else {
              pictures.push(line)
              added += 1
            }
          }

          expect output_of("add --replace", lines_of(lines))
            == "added {added.with_noun("picture", "pictures")}, replaced {lines.size - added}\n"
        }
        :retag(choice, count) => {
          start = choice % (pictures.size + 1)
          edit chosen = pictures[start..min(start + count, pictures.size)]
          for at, edit picture in chosen { picture.tags = nth_picture(choice + at).tags }
          _ = output_of("retag", lines_of(chosen))
        }
        :delete(choice, count) if not pictures.is_empty() => {
          start = choice % pictures.size
          chosen = copy pictures[start..].first_items(1 + count)
          _ = output_of("delete {chosen.map(picture => "{picture.id}").join(" ")}")
          pictures.remove_range(start, start + chosen.size)
          deleted.append(chosen)
        }
        :hide(choice) | :unhide(choice) if not pictures.is_empty() => {
          edit picture = pictures[choice % pictures.size]
          picture.is_hidden = step is :hide(_)
          _ = output_of("{if picture.is_hidden { "hide" } else { "unhide" }} {picture.id}")
        }
        :delete(_, _) | :hide(_) | :unhide(_) => {}
        :merge => _ = output_of("merge")
        :merge_newest => _ = output_of("merge --newest 2")
      }

      expect_search(pictures, [], "nothing")
      expect_search(pictures, ["theme1_0", "style0"], "subject3")
    }

    // The last merge has left just these pictures, and their tags.
    (hidden, tags) = (
      pictures.count(picture => picture.is_hidden),
      Set.of(pictures.flat_map(picture => picture.tags)),
    )
    stats = output_of("stats")
    expect stats.lines().size == min(pictures.size, 1) and not stats.contains("outdated")
    expect pictures.is_empty()
      or stats.contains("pictures {pictures.size}, hidden {hidden}, tags {tags.size},")
  })
}

// The first version of the program wrote this index. Picture 100 + 2n, for each n below 1,200, has
// the theme n % 2, and the tag by7 if 7 divides n. Those were renumbered. Then 31, 11 and 501 were
// added, and 102, 114 and 11 are hidden.
const version1 = embed "../test/version1/"

// The second version, which had no fingerprints, wrote this one in the same way.
const version2 = embed "../test/version2/"

// Some changes to that index, and what some searches have to print after them.
data Case { changes: List<CaseChange>, searches: List<(Text, Text)> }
data CaseChange { command: Text, input: Text = "", output: Text = "" }

fn by7_without(left_out: [Int]) -> (Text, Text) {
  ids = [31, 501] + List.filled_by(172, n => 100 + 14 * n)
  ("by7", id_lines(ids.filter(id => not left_out.has(id))))
}

fn cases() -> List<Case> {
  (hide, unhide) = (CaseChange { command: "hide 31 128" }, CaseChange { command: "unhide 114" })
  neither: (Text, Text) = ("--count --without theme0_0 --without by7", "513\n")
  retag = CaseChange {
    command: "retag",
    input: "100 fox\n114 fox\n501 fox\n",
    output: "retagged 3 pictures\n",
  }

  load = CaseChange {
    command: "add --replace",
    input: "100 fox\n101 fox\n114 fox\n501 fox\n9000 fox\n",
    output: "added 2 pictures, replaced 3\n",
  }

  [
    Case { changes: [], searches: [by7_without([114]), neither] },
    Case { changes: [hide], searches: [by7_without([31, 114, 128]), neither] },
    Case { changes: [hide, unhide], searches: [by7_without([31, 128]), neither] },
    Case {
      changes: [retag, CaseChange { command: "delete 31 128 102" }],
      searches: [
        ("fox", "100\n501\n"),
        by7_without([31, 100, 114, 128, 501]),
        ("--count", "1198\n"),
      ],
    },
    Case {
      changes: [load],
      searches: [("fox", "100\n101\n501\n9000\n"), ("fox by7", ""), ("--count", "1202\n")],
    },
  ]
}

test "an index from an earlier version can be searched, changed and merged" with scenarios {
  (files, case) = (each(version1, version2), each(cases()))
  scenarios.run(main, autostart: false, () => {
    _ = output_of("init")
    for (name, saved) in files { scenarios.write_file("art/{name}", saved) }
    for change in case.changes {
      expect output_of(change.command, change.input) == change.output
    }

    for command in ["check", "merge", "check"] {
      _ = output_of(command)
      for (arguments, output) in case.searches { expect output_of("search {arguments}") == output }
      expect run_command("art add", input: "2498 cat")
        == failure(1, "picture 2498 is already in the index")
      expect run_command("art hide 103") == failure(1, "picture 103 isn't in the index")
    }
  })
}
