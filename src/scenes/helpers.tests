// Runs the real main on a simulated machine, for main.tests and the tests in this folder.

import server/scenarios { CommandResult, run_command }
import ../main

// Runs a command on the index "art", and returns what it printed. It has to succeed.
pub fn output_of(command: Str, input: Str = "") -> Text {
  result = run_command("art {command}", input: input)
  expect result.exit_code == 0 and result.stderr == ""
  result.stdout
}

pub fn run_all(commands: [Text]) {
  for command in commands { _ = output_of(command) }
}

// What a search prints if it finds these pictures.
pub fn id_lines(ids: [Int]) -> Text { ids.sorted().map(id => "{id}\n").join("") }

pub fn failure(exit_code: Int, message: Str) -> CommandResult {
  CommandResult { exit_code, stderr: "pictag: {message}\n" }
}

pub fn damage_report(path: Str) -> CommandResult { failure(3, "{path} is damaged or missing") }

pub fn contents(path: Str) -> List<u8> {
  scenarios.read_file_bytes(path) else panic("the file is there")
}

pub fn segment_files() -> List<Int> {
  List.filled_by(9, n => n).filter(n => scenarios.read_file_bytes("art/{n}.segment") is not none)
}

pub fn all_files() -> List<List<u8>> {
  [contents("art/manifest")] + segment_files().map(file => contents("art/{file}.segment"))
}

// Lines for the pictures from 100 on. Even and odd IDs have different tags, so renumbering pays.
pub fn themed_lines(count: Int) -> Text {
  ids = List.filled_by(count, at => 100 + at)
  ids.map(id => "{id} {List.filled_by(20, n => "theme{id % 2}_{n}").join(" ")}\n").join("")
}

// Runs a scene on a machine that has these files, once "art" is an empty index.
pub fn with_empty_index(files: [(Str, [u8])] = [], scene: fn()) {
  scenarios.run(main.main, autostart: false, files: files, () => {
    expect output_of("init") == ""
    scene()
  })
}

// Runs a scene on an index of two segments, with some inputs at hand.
pub fn with_index(scene: fn()) {
  with_empty_index(
    files: [
      ("more", "50 cat oil\n"),
      ("edits", "40 theme1_0\n10 theme1_0 dog\n"),
      ("day", "55 theme1_0\n40 theme1_0\n20 theme1_0 dog\n"),
      ("themed", themed_lines(124)),
    ],
    () => {
      expect output_of("add", "30 cat ink\n10 dog ink\n") == "added 2 pictures\n"
      expect output_of("add -", "20 cat oil\n40 cat dog ink\n") == "added 2 pictures\n"
      scene()
    },
  )
}

// After these commands, a merge of the index that `with_index` makes keeps the new order.
pub const worth_renumbering: List<Text> = ["add themed", "hide 40 103"]

pub fn with_index_worth_renumbering(scene: fn()) {
  with_index(() => {
    run_all(worth_renumbering)
    scene()
  })
}

pub const searches: List<Text> = ["art search", "art search theme1_0"]
