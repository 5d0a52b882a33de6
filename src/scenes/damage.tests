// Damaged and missing files, and old manifests that have been put back.

import server/scenarios { CommandResult, run_command }
import ./helpers {
  all_files, contents, damage_report, failure, output_of, run_all, segment_files, themed_lines,
  with_empty_index, with_index, with_index_worth_renumbering,
}

// Runs the check once for each of the file's bytes, with a bit of that byte flipped.
fn with_each_byte_damaged(path: Str, check: fn()) {
  intact = contents(path)
  for at in 0..intact.size {
    var changed = copy intact
    changed[at] ^= u8(1) << (at % 8)
    scenarios.write_file(path, changed)
    check()
  }
}

test "check and merge find damage even where only outdated entries are" with scenarios {
  deleted = each("20", "10 20 30 40")
  with_index(() => {
    _ = output_of("delete {deleted}")
    refusal = damage_report("art/2.segment")
    with_each_byte_damaged("art/2.segment", () => {
      expect run_command("art check") == refusal and run_command("art merge") == refusal
    })
  })
}

test "check finds damage to any byte, and a search is right or says so" with scenarios {
  path = each("art/manifest", "art/2.segment")
  with_index(() => {
    expect output_of("hide 20") == "" and output_of("check") == "no damage found\n"
    refusal = damage_report(path)
    with_each_byte_damaged(path, () => {
      expect run_command("art check") == refusal and run_command("art merge") == refusal

      // A search doesn't read other tags' lists.
      result = run_command("art search cat")
      expect result == refusal or result == CommandResult { stdout: "30\n40\n" }
    })
  })
}

// Runs a command on the index as `manifest` has it. Returns its result and the manifest it leaves.
fn run_from(manifest: [u8], command: Str) -> (CommandResult, List<u8>) {
  scenarios.write_file("art/manifest", manifest)
  (run_command("art {command}"), contents("art/manifest"))
}

test "with any byte of a renumbered segment damaged, a command is right or says so" with scenarios {
  set_time_limit(120s)
  command = each(
    "search theme1_0 --without cat",
    "search --count theme1_0",
    "search --count theme1_0 theme1_1 --without cat",
    "hide 20 101",
    "unhide 40",
    "retag edits",
    "delete 20 101",
    "add more",
    "add taken",
    "add --replace day",
    "stats",
  )

  with_index_worth_renumbering(() => {
    expect output_of("merge").contains("kept the new order")
    scenarios.write_file("taken", "101 cat\n")
    (path, manifest) = ("art/4.segment", contents("art/manifest"))
    right = run_from(manifest, command)
    refusal = (damage_report(path), manifest)
    expect right.0.exit_code == Int(command == "add taken")
    with_each_byte_damaged(path, () => {
      result = run_from(manifest, command)
      expect result == refusal or result == right
    })
  })
}

test "a copy of a segment from before it was renumbered is reported" with scenarios {
  command = each("search", "hide 100", "merge", "check")
  with_empty_index(() => {
    _ = output_of("add", themed_lines(124))
    earlier = contents("art/1.segment")
    expect output_of("hide 103") == "" and output_of("merge").contains("kept the new order")
    scenarios.write_file("art/2.segment", earlier)
    expect run_command("art {command}") == damage_report("art/2.segment")
  })
}

// These work on the index that `with_index` makes.
table Change  | command: Str {
  add_nothing | "add"
  add         | "add more"
  add_replace | "add --replace day"
  hide        | "hide 10"
  unhide      | "unhide 10"
  unhide_new  | "unhide 60"
  retag       | "retag edits"
  delete_old  | "delete 10"
  delete      | "delete 20"
  merge       | "merge"
  merge_one   | "merge --newest 1"
  merge_two   | "merge --newest 2"
}

fn all_but_init() -> List<Text> {
  Change.all.map(change => "{change.command}") + ["search", "search cat", "stats", "check"]
}

test "a missing segment is reported" with scenarios {
  command = each(all_but_init())
  with_index(() => {
    scenarios.remove_file("art/1.segment")
    expect run_command("art {command}") == damage_report("art/1.segment")
  })
}

test "init never replaces an index, even one that has lost its manifest" with scenarios {
  with_index(() => {
    expect run_command("art init") == failure(1, "art already has an index")
    scenarios.remove_file("art/manifest")
    expect run_command("art init") == failure(1, "art already has an index")
  })
}

test "a lost manifest is damage, but a folder with no segments has no index" with scenarios {
  command = each(all_but_init())
  with_index(() => {
    scenarios.remove_file("art/manifest")
    expect run_command("art {command}") == damage_report("art/manifest")
    for file in segment_files() { scenarios.remove_file("art/{file}.segment") }
    expect run_command("art {command}") == failure(2, "art has no index")
  })
}

test "a manifest from before a merge doesn't cost the merged segment" with scenarios {
  change = each(Change.all)
  missing = if change is :merge_one { 2 } else { 1 }
  with_index(() => {
    earlier = contents("art/manifest")
    _ = output_of("merge")
    merged = contents("art/3.segment")
    scenarios.write_file("art/manifest", earlier)
    result = run_command("art {change.command}")
    expect scenarios.read_file_bytes("art/3.segment") == merged
    expect result == damage_report("art/{missing}.segment")
  })
}

fn older_than(file: Str) -> CommandResult {
  failure(3, "art/manifest is older than art/{file}.segment")
}

test "an old manifest is reported, and doesn't cost the newer segments" with scenarios {
  command = each(all_but_init())
  with_index(() => {
    earlier = contents("art/manifest")
    for id in 1..=3 { _ = output_of("add", "{id} fox") }
    latest = contents("art/manifest")
    scenarios.write_file("art/manifest", earlier)
    before = all_files()
    expect run_command("art {command}") == older_than("5") and all_files() == before
    expect run_command("art add", input: "no ID") == older_than("5")
    expect run_command("art add --replace", input: "no ID") == older_than("5")
    expect run_command("art retag", input: "no ID") == older_than("5")
    expect run_command("art init") == failure(1, "art already has an index")

    scenarios.write_file("art/manifest", latest)
    expect output_of("hide 2") == "" and output_of("search fox") == "1\n3\n"
  })
}

test "a manifest that lacks only deletes and one retag passes for a current one" with scenarios {
  with_index(() => {
    earlier = contents("art/manifest")
    run_all(["delete 20", "retag edits", "delete 30"])
    scenarios.write_file("art/manifest", earlier)
    expect output_of("check") == "no damage found\n" and output_of("search cat") == "20\n30\n40\n"
    for _ in 0..2 { _ = output_of("retag edits") }
    scenarios.write_file("art/manifest", earlier)
    expect run_command("art search cat") == older_than("4")
  })
}

test "the next segment is a leftover, and the highest above it is named" with scenarios {
  with_index(() => {
    for name in ["3.segment", "04.segment", "4.segment.bak", "+4.segment", ".segment"] {
      scenarios.write_file("art/{name}", "left behind")
    }

    expect output_of("search cat") == "20\n30\n40\n"
    expect output_of("hide 30") == "" and segment_files() == [1, 2]

    files = ["4", "9", "10", "72057594037927937", "99999999999999999999", "100000000000000000000"]
    for file in files {
      scenarios.write_file("art/{file}.segment", "")
      expect run_command("art unhide 30") == older_than(file)
      expect run_command("art search cat") == older_than(file)
    }

    for file in files { scenarios.remove_file("art/{file}.segment") }
    expect output_of("search cat") == "20\n40\n"
  })
}

test "no change touches a folder that lacks one of its manifest's segments" (
  history: List<Change>,
  restored: u8,
  lost: u8,
) with scenarios {
  with_index(() => {
    _ = output_of("add", "60 cat")
    var manifests: List<List<u8>> = [contents("art/manifest")]
    for change in history.first_items(4) {
      _ = run_command("art {change.command}")
      manifests.push(contents("art/manifest"))
    }

    scenarios.write_file("art/manifest", manifests[restored % manifests.size])
    stats = run_command("art stats")
    if stats.exit_code == 0 {
      listed = stats.stdout.lines()
      scenarios.remove_file("art/{listed[lost % listed.size].cut(':').0}")
    }

    before = all_files()
    for change in Change.all {
      expect run_command("art {change.command}").exit_code == 3 and all_files() == before
    }
  })
}

test "whichever manifest is put back, no command touches a segment above its next one" (
  history: List<Change>,
  restored: u8,
) with scenarios {
  with_index(() => {
    var copies: List<(List<u8>, Int)> = [(contents("art/manifest"), 2)], highest = 2
    for at, change in history.first_items(5) {
      scenarios.write_file("more", "{60 + at} cat")
      _ = run_command("art {change.command}")
      highest = segment_files().max() else panic("there are segments")
      copies.push((contents("art/manifest"), highest))
    }

    (manifest, highest_then) = copies[restored % copies.size]
    scenarios.write_file("art/manifest", manifest)
    if highest <= highest_then + 1 {
      expect not run_command("art check").stderr.contains("older")
      return
    }

    before = all_files()
    for command in all_but_init() {
      expect run_command("art {command}") == older_than("{highest}") and all_files() == before
    }
  })
}
