// The folder that holds an index. Only this module writes to it.
//
// A segment's file never changes. A writer holds the folder's lock, saves any new segment, saves
// the manifest, and only then removes the segments that it no longer lists. Readers never wait,
// but one that a merge has overtaken asks writers to put off that last step.
//
// So no segment's number is ever above the manifest's next one, unless an old manifest is put back.

import bytes
import io
import ./flags { Flags }
import ./handle { Handle }
import ./manifest { Manifest, SegmentInfo }
import ./record_file { Damaged }
import ./segment_file { Encoded, Stored, TooManyPictures }

const manifest_name = "manifest"

// An empty file, in which commands put up flags for each other.
const flags_name = "lock"

// While a reader has this flag up, no segment that it could need is removed.
const reading = 0

// Merges queue at the flags from this one on.
const first_merge = 1

// A reader keeps this many of the newest segments open, since most merges only replace those. There
// may be thousands in all, and a process can't open that many files.
const max_kept_open = 4

pub type Store {
  handle: Handle<io.Folder>,
  kept_open: List<io.File> = [],  // which can be read even once they've been removed
}

fn Store.folder(self) -> read io.Folder { @handle.get() }

pub type FolderProblem = no_index(folder: Text) | has_index(folder: Text)

// A segment's number is above the manifest's next one. This names the highest such segment.
pub data OldManifest { manifest: Text, segment: Text }

// Makes an empty index, and its folder if that's missing.
pub fn create(path: Path) {
  store = Store { handle: :owned(io.Folder.open_or_create(path)) }
  _lock = store.folder().lock()

  // Segments whose manifest was lost would be removed by the new index's first change.
  if store.folder().list_names().any(name => name == manifest_name or is_segment(name)) {
    fail FolderProblem.has_index(store.folder().name)
  }

  store.save(Manifest {})
}

pub fn open_to_read(path: Path) -> Store { open(() => io.Folder.open_to_read(path)) }

pub fn open_to_edit(path: Path) -> Store {
  from constants

  open(() => io.Folder.open_to_edit(path))
}

// A missing folder is reported like an empty one, which an interrupted `create` can leave.
fn open(open_folder: fn() -> io.Folder fails io.Error) -> Store {
  from constants

  folder = open_folder() catch io.Error { reason: :missing, path, .. } {
    fail FolderProblem.no_index(path)
  }

  Store { handle: :owned(folder) }
}

pub fn segment_name(file: Size) -> Text { "{file}.segment" }

// Its number may be too large for `file_of`.
fn is_segment(name: Str) -> Bool {
  digits = name.strip_suffix(".segment") else return false
  digits == "0" or (digits.get(0) is some('1'..='9') and digits.bytes.all(byte => byte.is_digit()))
}

fn file_of(name: Str) -> Size? {
  file = try Size.of(try (try name.strip_suffix(".segment")).parse_digits(10))
  if segment_name(file) == name { file } else { none }
}

pub fn is_segment_up_to(name: Str, highest: Size) -> Bool {
  file_of(name) is some(file) and file <= highest
}

// Takes the folder's names, which have to be listed first. The next number never falls, so a
// command that's running can't put one of them above that of a manifest that's read afterward.
fn Store.load(self, names: [Text]) -> Manifest {
  claim if succeeds {
    every name in names {
      not is_segment(name) or is_segment_up_to(name, result.next_file)
    }
  }

  manifest_path = @folder().name_of(manifest_name)
  file = @folder().open(manifest_name) catch io.Error { reason: :missing, .. } {
    if names.any(name => is_segment(name)) { fail Damaged { file: manifest_path } }
    fail FolderProblem.no_index(@folder().name)
  }

  records = record_file.Reader.of(:owned(file))
  manifest = bytes.try_decode<Manifest>(records.read(0)) else fail records.damaged()
  newer = names.filter(name => is_segment(name) and not is_segment_up_to(name, manifest.next_file))
  if newer.max_by(name => (name.size, name[..])) is some(highest) {
    fail OldManifest { manifest: manifest_path, segment: @folder().name_of(highest) }
  }

  manifest
}

// Fails if the manifest is an old one, but not for any other problem with the index.
pub fn Store.refuse_old_manifest(self) {
  _ = @load(@folder().list_names()) catch problem {
    if problem is OldManifest(files) { fail files }
  }
}

fn Store.save(self, manifest: Manifest) {
  @folder().save(manifest_name, record_file.encode([bytes.encode(manifest)]))
}

// The segment's file is well formed, and every read of it so far has agreed with `file`.
pub spec fn Store.holds(self, segment: SegmentInfo, file: Stored) -> Bool {
  file.header == segment.header
    and file.is_well_formed()
    and io.holds(@name_of(segment), file.bytes)
}

pub spec fn Store.holds_all(self, segments: [SegmentInfo], files: [Stored]) -> Bool {
  files.size == segments.size and every at, segment in segments { @holds(segment, files[at]) }
}

pub fn Store.name_of(self, segment: SegmentInfo) -> Text {
  @folder().name_of(segment_name(segment.file))
}

pub fn Store.open_segment(self, segment: SegmentInfo) -> segment_file.Reader {
  claim if succeeds {
    result.name() == @name_of(segment) and result.header == segment.header
  }

  claim every stored: Stored {
    if succeeds and @holds(segment, stored) { result.is_of(stored) }
  }

  name = @name_of(segment)
  if @kept_open.first_where(file => file.name == name) is some(file) {
    return segment_file.Reader.of(:borrowed(file), segment.header)
  }

  file = @folder().open(segment_name(segment.file)) catch io.Error { reason: :missing, .. } {
    fail @damaged(segment)
  }

  segment_file.Reader.of(:owned(file), segment.header)
}

pub fn Store.damaged(self, segment: SegmentInfo) -> Damaged { Damaged { file: @name_of(segment) } }

// Reads the index as it was at one moment, through the store that `look` is given. If a merge
// removes a segment that it needs, this raises the `reading` flag, and starts again with the new
// manifest. It doesn't do that at first, or on a busy index nothing would ever be removed.
pub fn Store.view<T: Owned>(
  self,
  look: fn(Store, Manifest) -> T fails io.Error | Damaged | TooManyPictures,
) -> T {
  var manifest = @load(@folder().list_names()), flags: Flags? = none
  loop {
    return look(@with_newest_open(manifest), manifest) catch Damaged(damage) {
      if flags is none { flags = @open_flags() }
      if flags is some(own) { own.raise(reading) }
      latest = @load(@folder().list_names())
      if not @is_replaced(damage.file, manifest, latest) { fail damage }
      manifest = latest
      continue
    }
  }
}

fn Store.with_newest_open(self, manifest: Manifest) -> Store {
  var kept_open = List<io.File>()
  for segment in manifest.segments.last_items(max_kept_open) {
    // `open_segment` will report the problem, if this segment is needed.
    file = @folder().open(segment_name(segment.file)) catch io.Error(_) { continue }
    kept_open.push(file)
  }

  Store { handle: :borrowed(@folder()), kept_open }
}

// Whether the file with this name held a segment that the latest manifest no longer lists.
fn Store.is_replaced(self, name: Str, manifest: Manifest, latest: Manifest) -> Bool {
  segment = manifest.segments.first_where(segment => @name_of(segment) == name) else return false
  not latest.segments.any(other => other.file == segment.file and other.header == segment.header)
}

// Returns none if no command has made the file yet, which it does before it removes a segment.
fn Store.open_flags(self) -> Flags? {
  Flags.of(@folder().open(flags_name) catch io.Error { reason: :missing, .. } { return none })
}

// If another user made the file, this one may only be able to read it. That's enough.
fn Store.open_or_make_flags(self) -> Flags {
  @open_flags() else Flags.of(@folder().open_to_write(flags_name, durable: false))
}

// Waits for the merges that came earlier. Later ones wait until the result is dropped.
pub fn Store.take_merge_turn(self) -> Flags {
  _ = @load(@folder().list_names())  // A folder with no index doesn't get the file.
  flags = @open_or_make_flags()
  flags.queue(first_merge)
  flags
}

// Changes the manifest, while other writers wait. If `apply` fails, the index stays as it was.
pub fn Store.change<E>(self, apply: fn(edit Manifest) fails E) {
  // The old segments stay until the manifest that replaces them is safely saved.
  claim before Store.remove_unlisted(_, kept, _) { Store.save(_, kept) returned _ }

  // It takes its turn before it reads the manifest, and only succeeds once it has saved it.
  claim before Store.load(_, _) { io.Folder.lock returned _ }
  claim if succeeds { Store.save returned _ }

  _lock = @folder().lock()
  names = @folder().list_names()
  var manifest = @load(names)
  @refuse_missing(manifest, names)
  apply(edit manifest)
  @save(manifest)

  // The change is made, so this can't fail the command. The next change will try again.
  @remove_unlisted(manifest, names) catch e { Log.line("pictag: an unused file is left over: {e}") }
}

// A manifest that lists a missing segment may have been restored from before a merge. A change
// would then take the merged segment for a leftover, and remove or overwrite it.
fn Store.refuse_missing(self, manifest: Manifest, names: [Text]) {
  present = Set.of(names)
  for segment in manifest.segments {
    if not present.has(segment_name(segment.file)) { fail @damaged(segment) }
  }
}

// Removes the segments that were merged, and any whose command was interrupted. If a reader may
// still need them, they're left for a later change.
fn Store.remove_unlisted(self, manifest: Manifest, names: [Text]) {
  claim before io.Folder.remove(_, name, _) {
    file_of(name) is some(file) and every segment in manifest.segments { segment.file != file }
  }

  listed = Set.of(manifest.files())
  unlisted = names.filter(name => file_of(name) is some(file) and not listed.has(file))

  // A reader that raises its flag after this test will go by the manifest that's been saved.
  if unlisted.is_empty() or @open_or_make_flags().has_any(reading, reading + 1) { return }
  for name in unlisted { @folder().remove(name) }
}

// Saves a segment's file during a change, and returns its number.
pub fn Store.save_segment(self, edit manifest: Manifest, encoded: Encoded) -> Size {
  // Each number is used once, so that a segment is never saved over another.
  claim if succeeds {
    result == old manifest.next_file and manifest.next_file > result
  }

  claim if succeeds {
    io.Folder.save_with(path: segment_name(result), durable: true) returned _
  }

  // A change that was killed may have left its manifest unsynced. A power cut could then undo that
  // and keep this segment, whose number would be above the next one.
  @folder().sync()

  file = manifest.next_file
  @folder().save_with(segment_name(file), fill: add => record_file.write(encoded.parts, add))
  manifest.next_file += 1
  file
}
