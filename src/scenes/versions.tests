// Indexes that earlier versions wrote.

import server/scenarios { run_command }
import ./helpers { failure, id_lines, output_of, with_empty_index }

// The first version of the program wrote this index. Picture 100 + 2n, for each n below 1,200, has
// the theme n % 2, and the tag by7 if 7 divides n. Those were renumbered. Then 31, 11 and 501 were
// added, and 102, 114 and 11 are hidden.
const version1 = embed "../../test/version1/"

// The second version, which had no fingerprints, wrote this one in the same way.
const version2 = embed "../../test/version2/"

// Some changes to that index, and what some searches have to print after them.
data Case { changes: List<CaseChange>, searches: List<(Text, Text)> }
data CaseChange { command: Text, input: Text = "", output: Text = "" }

fn by7_without(left_out: [Int]) -> (Text, Text) {
  ids = [31, 501] + List.filled_by(172, n => 100 + 14 * n)
  ("by7", id_lines(ids.filter(id => not left_out.has(id))))
}

fn cases() -> List<Case> {
  (hide, unhide) = (CaseChange { command: "hide 31 128" }, CaseChange { command: "unhide 114" })
  neither: (Text, Text) = ("--count --without theme0_0 --without by7", "513\n")
  retag = CaseChange {
    command: "retag",
    input: "100 fox\n114 fox\n501 fox\n",
    output: "retagged 3 pictures\n",
  }

  load = CaseChange {
    command: "add --replace",
    input: "100 fox\n101 fox\n114 fox\n501 fox\n9000 fox\n",
    output: "added 2 pictures, replaced 3\n",
  }

  [
    Case { changes: [], searches: [by7_without([114]), neither] },
    Case { changes: [hide], searches: [by7_without([31, 114, 128]), neither] },
    Case { changes: [hide, unhide], searches: [by7_without([31, 128]), neither] },
    Case {
      changes: [retag, CaseChange { command: "delete 31 128 102" }],
      searches: [
        ("fox", "100\n501\n"),
        by7_without([31, 100, 114, 128, 501]),
        ("--count", "1198\n"),
      ],
    },
    Case {
      changes: [load],
      searches: [("fox", "100\n101\n501\n9000\n"), ("fox by7", ""), ("--count", "1202\n")],
    },
  ]
}

test "an index from an earlier version can be searched, changed and merged" with scenarios {
  (files, case) = (each(version1, version2), each(cases()))
  with_empty_index(() => {
    for (name, saved) in files { scenarios.write_file("art/{name}", saved) }
    for change in case.changes {
      expect output_of(change.command, change.input) == change.output
    }

    for command in ["check", "merge", "check"] {
      _ = output_of(command)
      for (arguments, output) in case.searches { expect output_of("search {arguments}") == output }
      expect run_command("art add", input: "2498 cat")
        == failure(1, "picture 2498 is already in the index")
      expect run_command("art hide 103") == failure(1, "picture 103 isn't in the index")
    }
  })
}
