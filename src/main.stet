// pictag INDEX COMMAND
//
// Reads the command line, runs one command on the index, and prints its result.

import cli
import cores
import io
import system
import ./changes
import ./found
import ./index_search
import ./input
import ./inspect
import ./locating
import ./merge
import ./number_map { Id }
import ./postings { Work }
import ./record_file
import ./search { Query }
import ./segment_file { Encoded }
import ./store

// No command removes or overwrites a segment whose number is above the manifest's next one.
claim before io.Folder.remove(_, name, _) {
  last store.Store.load returned manifest and store.is_segment_up_to(name, manifest.next_file)
}

claim before io.Folder.save_with(_, name, _, _, _) {
  last store.Store.load returned manifest and name == store.segment_name(manifest.next_file)
}

claim before io.Folder.save(_, name, _, _, _) { name == "manifest" }
claim before io.Folder.open_to_write(_, name, _, _, _) { name == "lock" }

claim never uses files except [
  files.read,
  system.Disk.lock,
  io.Folder.open_or_create,
  io.Folder.open_to_edit,
  io.Folder.open_to_write,
  io.Folder.lock,
  io.Folder.remove,
  io.Folder.save,
  io.Folder.save_with,
  io.Folder.sync,
]

// Keeps an index of pictures' tags in a folder.
data Options { folder: cli.File, command: Command }

type Command =
  | init                              // make an empty index
  | add(file: cli.FileOrDash?, Add)   // add or --replace pictures, from lines of "ID TAG..."
  | retag(file: cli.FileOrDash?)      // replace pictures' tags, from the same kind of lines
  | search(tags: List<Text>, Search)  // print the IDs of the pictures that have all these tags
  | hide(ids: Ids)                    // leave these pictures out of every search
  | unhide(ids: Ids)                  // show these pictures again
  | delete(ids: Ids)                  // remove these pictures for good
  | merge(Merge)                      // merge segments, and renumber them if that saves space
  | stats                             // list the segments, oldest first
  | check                             // read every file, to look for damage

type Ids = List<u64> where it.size > 0

data Add {
  replace: Bool,  // if an ID is already in the index, replace all of that picture's tags
}

data Search {
  without: List<Text>,  // leave out the pictures that have this tag
  count: Bool,          // print only how many pictures match
  explain: Bool,        // say on standard error how many blocks were skipped
}

data Merge {
  newest: SegmentCount?,  // merge only the newest N segments
}

type SegmentCount = Size where it > 0

Options is cli.Cli { folder as "INDEX", command as "COMMAND" }
Search is cli.Cli { without as "--without TAG" }
Merge is cli.Cli { newest as "--newest N" }

fn run(folder: Path, command: Command) {
  claim if succeeds and command is :hide(ids) { changes.set_hidden(_, ids, true) returned _ }
  claim if succeeds and command is :unhide(ids) { changes.set_hidden(_, ids, false) returned _ }
  claim if succeeds and command is :delete(ids) { changes.delete(_, ids) returned _ }
  claim if succeeds and command is :add(_, options) and options.replace {
    changes.put_pictures(_, _, _, :add) returned _
  }

  // Only `add --replace` may both add pictures and replace them.
  claim before changes.put_pictures(_, _, _, if_unknown) {
    match if_unknown {
      :add => command is :add(_, options) and options.replace
      :refuse => command is :retag(_)
    }
  }

  // Tags are only overwritten from an input whose last line had to be whole.
  claim before changes.put_pictures(_, _, _, _) {
    last input.Parser.finish(_, :required) returned _
  }

  match command {
    :init => store.create(folder)
    :add(file, options) if options.replace => load(folder, file?.path(), :add_or_replace)
    :add(file, _) => load(folder, file?.path(), :add)
    :retag(file) => load(folder, file?.path(), :retag)
    :search(tags, options) => print_search(folder, tags, options)
    :hide(ids) => changes.set_hidden(store.open_to_edit(folder), ids, true)
    :unhide(ids) => changes.set_hidden(store.open_to_edit(folder), ids, false)
    :delete(ids) => changes.delete(store.open_to_edit(folder), ids)
    :merge(options) => print_merge(folder, options)
    :stats => print_stats(folder)
    :check => {
      inspect.check(store.open_to_read(folder))
      Console.print("no damage found")
    }
  }
}

// The commands that read lines of pictures. Those that overwrite tags refuse a line that may have
// been cut off.
table Load       | line_feed: input.LineFeed {
  add            | :optional
  add_or_replace | :required
  retag          | :required
}

fn load(folder: Path, file: Path?, kind: Load) {
  opened = store.open_to_edit(folder)
  (encoded, ids) = read_pictures(opened, file, kind.line_feed)
  match kind {
    :add => {
      changes.add(opened, encoded, ids)
      Console.print("added {pictures_text(ids.size)}")
    }
    :add_or_replace => {
      added = changes.put_pictures(opened, encoded, ids, :add)
      Console.print("added {pictures_text(added)}, replaced {(ids.size - added).with_commas()}")
    }
    :retag => {
      _ = changes.put_pictures(opened, encoded, ids, :refuse)
      Console.print("retagged {pictures_text(ids.size)}")
    }
  }
}

fn pictures_text(count: Int) -> Text { count.with_noun("picture", "pictures") }

// Returns the pictures' segment, and their IDs in ascending order.
fn read_pictures(
  opened: store.Store,
  file: Path?,
  line_feed: input.LineFeed,
) -> (Encoded, List<Id>) {
  cores.use_huge_pages()
  pictures = {
    var parser = input.Parser.new(), reader = io.reader_or_stdin(file)
    while reader.next() is some(bytes) { parser.add(bytes) }
    parser.finish(line_feed)
  } catch problem {
    opened.refuse_old_manifest()  // Every command reports that, whatever its input.
    fail problem
  }

  pictures
}

fn print_search(folder: Path, tags: List<Text>, options: Search) {
  claim if succeeds and options.count {
    any print_count(_, asked, _) returned _ { asked.asks_for(tags, options.without) }
  }

  claim if succeeds and not options.count {
    any print_ids(_, asked, _) returned _ { asked.asks_for(tags, options.without) }
  }

  (opened, query) = (store.open_to_read(folder), Query(tags, options.without))

  // Cores that share a search may unpack the same block, so one that's explained isn't shared.
  limit = if options.explain { Int.max_value() } else { search.worth_sharing }
  work = if options.count {
    print_count(opened, query, limit)
  } else {
    print_ids(opened, query, limit)
  }

  if options.explain {
    skipped = work.blocks - work.unpacked
    io.print_error("unpacked {work.unpacked} of {work.blocks} blocks, skipped {skipped}")
  }
}

fn print_count(opened: store.Store, query: Query, limit: Int) -> Work {
  claim if succeeds {
    any index_search.count(_, asked, _) returned counted {
      asked == query and io.printed() == "{counted.0}\n".bytes
    }
  }

  (count, work) = index_search.count(opened, query, limit)
  Console.print("{count}")
  work
}

fn print_ids(opened: store.Store, query: Query, limit: Int) -> Work {
  claim if succeeds { found.print returned _ }
  claim before found.print(printed, _) {
    any index_search.find(_, asked, _) returned results { asked == query and results.0 == printed }
  }

  (parts, work) = index_search.find(opened, query, limit)
  io.with_stdout(write => found.print(parts, write))
  work
}

fn print_merge(folder: Path, options: Merge) {
  cores.use_huge_pages()
  merged = merge.run(store.open_to_edit(folder), options.newest) else {
    Console.print("there is nothing to merge")
    return
  }

  segment_count = merged.segments.with_noun("segment", "segments")
  Console.print("merged {segment_count} with {pictures_text(merged.pictures)}")
  if merged.outcome is some(outcome) { print_outcome(outcome) }
  if merged.dropped > 0 {
    Console.print("dropped {merged.dropped.with_noun("outdated entry", "outdated entries")}")
  }
}

fn print_outcome(outcome: merge.Outcome) {
  print_sizes("original order", outcome.original)
  print_sizes("new order", outcome.reordered)
  kept = if outcome.is_renumbered { "new" } else { "original" }
  Console.print("kept the {kept} order, saving {outcome.saved} bytes")
}

fn print_sizes(label: Str, sizes: merge.Sizes) {
  Console.print(
    "{label}: {sizes.total} bytes (posting lists {sizes.lists}, number map {sizes.map})"
  )
}

fn print_stats(folder: Path) {
  for segment in inspect.stats(store.open_to_read(folder)) {
    counts = "pictures {segment.pictures}, hidden {segment.hidden}, tags {segment.tags}"
    outdated = if segment.outdated > 0 { ", outdated {segment.outdated}" } else { "" }
    Console.print("{segment.name}: {counts}, bytes {segment.bytes}{outdated}")
  }
}

// The exit codes. 2 is also for a wrong command line.
const refused = 1
const unusable = 2
const damaged = 3

fn report(exit_code: u8, message: Str) -> u8 {
  io.report(exit_code, "pictag: {system.unquoted_line(message)}")
}

fn main() -> u8 {
  options = cli.read<Options>("pictag") catch e { return cli.report(e) }
  run(options.folder.path(), options.command) catch failure {
    return match failure {
      input.BadInput(:not_utf8(line)) => report(refused, "line {line} isn't UTF-8")
      input.BadInput(:bad_id(line)) => report(refused, "line {line} doesn't start with an ID")
      input.BadInput(:inner_return(line)) =>
        report(refused, "line {line} has a carriage return inside it")
      input.BadInput(:no_line_feed(line)) =>
        report(refused, "line {line} has no line feed at its end")
      input.BadInput(:repeated(id)) => report(refused, "picture {id} is in the input twice")
      locating.IdProblem(:already_added(id)) =>
        report(refused, "picture {id} is already in the index")
      locating.IdProblem(:unknown(id)) => report(refused, "picture {id} isn't in the index")
      merge.Overtaken(_) => report(refused, "another merge finished first")
      segment_file.TooManyPictures(_) => report(refused, "a segment can't hold over 2^32 pictures")
      store.FolderProblem(:has_index(folder)) => report(refused, "{folder} already has an index")
      store.FolderProblem(:no_index(folder)) => report(unusable, "{folder} has no index")
      io.Error(error) => report(unusable, error.unquoted())
      record_file.Damaged(damage) => report(damaged, "{damage.file} is damaged or missing")
      store.OldManifest(files) => report(damaged, "{files.manifest} is older than {files.segment}")
    }
  }

  0
}
