// Commands that are interrupted, or that run at the same time.

import sim
import tasks
import server/scenarios {
  HostProcess, check_all_or_nothing, check_concurrent, run_command, start_command,
}
import ./helpers {
  output_of, run_all, searches, with_index, with_index_worth_renumbering, worth_renumbering,
}

test "whatever fails, a change is made whole or not at all" with scenarios {
  set_time_limit(120s)
  (has_outdated, command) = each(
    (false, "add more"),
    (false, "add --replace day"),
    (false, "hide 20 30 101"),
    (false, "unhide 40 103"),
    (false, "merge"),
    (true, "retag edits"),
    (true, "delete 20 101 103"),
    (true, "merge"),
    (true, "merge --newest 1"),
  )

  with_index_worth_renumbering(() => {
    if has_outdated {
      expect output_of("add more") == "added 1 picture\n" and output_of("delete 30 50 105") == ""
    }

    check_all_or_nothing("art {command}", reads: searches + ["art stats"])
  })
}

test "an init that's interrupted can be run again" with scenarios {
  with_index(() => check_all_or_nothing("new init", reads: ["new check"]))
}

// After the setup, each of the first commands is paused to let each of the second ones run.
data Race { setup: List<Text>, first: List<Text>, second: List<Text>, reads: List<Text> = searches }

const basics: List<Text> = ["add more", "hide 20 30 101", "unhide 40 103", "merge", "search"]
const outdating: List<Text> = ["retag edits", "delete 10 20 101"]
const beside_outdating: List<Text> = ["add taken", "unhide 40", "hide 10", "merge", "search"]

const beside_replace: List<Text> = [
  "add --replace new", "add new", "retag new", "delete 20", "hide 20", "merge",
]

const merges: List<Text> = ["merge", "merge --newest 1", "merge --newest 2"]

const races: List<Race> = [
  Race { setup: worth_renumbering, first: basics, second: basics },
  Race {
    setup: worth_renumbering + ["delete 30"],
    first: outdating,
    second: outdating + beside_outdating,
  },
  Race { setup: worth_renumbering, first: ["add --replace day"], second: beside_replace },
  Race { setup: worth_renumbering, first: beside_replace, second: ["add --replace day"] },
  Race {
    setup: ["add more", "delete 10 20"],
    first: merges,
    second: merges,
    reads: ["art search cat", "art stats"],
  },
]

test "two commands at once act as if one ran after the other" with scenarios {
  set_time_limit(120s)
  race = each(races)
  (first, second) = (each(race.first), each(race.second))
  with_index(() => {
    scenarios.write_file("taken", "20 theme1_0\n")
    scenarios.write_file("new", "55 fox\n")
    run_all(race.setup)
    check_concurrent("art {first}", "art {second}", reads: race.reads)
  })
}

// Has a test run once for each of `first`'s file operations, with `second` run in a pause just
// before it. There have to be fewer than `limit`. The second result is none in the runs that are
// past them.
fn overtaken<A, B>(
  limit: Int,
  first: concurrent fn() -> A,
  second: concurrent fn(Int) -> B,
) -> (A, B?) {
  operation = each(1..=limit)
  results = sim.pause_at_file_operation(operation, 1m, first, second)
  if operation == limit { expect results.1 is none }  // So no operation was left out.
  results
}

test "a reader that several changes overtake finds no damage" with scenarios {
  command = each("search dog", "stats", "check")
  with_index(() => {
    (result, _) = overtaken(
      120,
      () => run_command("art {command}"),
      _ => ["add more", "merge", "merge"].map(change => output_of(change)),
    )

    expect result.exit_code == 0 and result.stderr == ""
    if command == "search dog" { expect result.stdout == "10\n40\n" }
  })
}

test "a search sees all of a retag or none, whenever that and a merge overtake it" with scenarios {
  command = each("search", "search cat", "search --count cat")
  with_index(() => {
    _ = output_of("delete 20")
    (result, _) = overtaken(
      60,
      () => output_of(command),
      _ => [output_of("retag", "10 cat\n30 dog\n40 dog\n"), output_of("merge")],
    )

    match command {
      "search" => expect result == "10\n30\n40\n"
      "search cat" => expect result is "30\n40\n" | "10\n"
      else => expect result is "2\n" | "1\n"
    }
  })
}

test "a search sees all of an add --replace or none, whichever overtakes the other" with scenarios {
  (search, load) = ("search cat", "add --replace swap")
  (paused, other) = each((search, load), (load, search))
  with_index(() => {
    scenarios.write_file("swap", "50 cat\n10 cat\n30 dog\n40 cat\n")
    (first, second) = overtaken(60, () => output_of(paused), _ => output_of(other))
    if second is some(meanwhile) {
      found = if paused == search { first } else { meanwhile }
      expect found is "20\n30\n40\n" | "10\n20\n40\n50\n"
    }

    if second is not none or paused == load { expect output_of(search) == "10\n20\n40\n50\n" }
  })
}

// Starts a command on the index, and gives it time to finish, or to begin to wait.
fn started(command: Str) -> HostProcess {
  process = start_command("art {command}")
  _ = process.wait_for_exit(2s)
  process
}

fn output_at_end(process: HostProcess) -> Text {
  expect process.wait_for_exit(5s) == 0 and process.stderr() == ""
  process.stdout()
}

test "a full merge succeeds, wherever an upload's merge comes in it" with scenarios {
  set_time_limit(120s)
  with_index(() => {
    _ = output_of("delete 10")
    (report, small) = overtaken(300, () => output_of("merge"), _ => started("merge --newest 2"))

    if small is some(process) { _ = output_at_end(process) }
    expect report.starts_with("merged ") and not output_of("stats").contains("outdated")
  })
}

// Each of these merges has one more picture than the one before, which shows their order.
const merge_two = "merge --newest 2"

fn with_single_pictures(scene: fn()) {
  with_index(() => {
    for id in 1..=6 { _ = output_of("add", "{id} fox") }
    scene()
  })
}

fn pictures_merged(report: Str) -> Int { report.words().get(4)?.to_int() else panic("it merged") }

test "merges go in the order that they came, and a killed one holds nobody up" with scenarios {
  set_time_limit(120s)
  is_killed = each(false, true)
  with_single_pictures(() => {
    (first, later) = overtaken(
      300,
      () => run_command("art {merge_two}"),
      caller => {
        waiting = List.filled_by(4, _ => started(merge_two))
        waiting[1].signal(:kill)
        if is_killed { sim.kill(caller) }
        [waiting[0], waiting[2], waiting[3]].list()
      },
    )

    expect is_killed or first.exit_code == 0
    counts = (later else []).map(process => pictures_merged(output_at_end(process)))
    expect every at in 1..counts.size { counts[at - 1] < counts[at] }
  })
}

test "however merges that start together interleave, each has a turn of its own" with scenarios {
  with_single_pictures(() => {
    reports = simulate(only: [:slow], () => tasks.map_index(3, _ => output_of(merge_two)))
    expect reports.map(report => pictures_merged(report)).sorted() == [2, 3, 4]
  })
}
