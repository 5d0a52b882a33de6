import system { FakeDisk }
import ./changes
import ./inspect
import ./joined
import ./merge
import ./number_map { Id }
import ./samples { index_of, themed }

with Fs, Disk, FileInfo, FileControl = FakeDisk.new()

type Change = add | add_and_delete | merge_newest(u8) | merge_all

// A merge is refused if one of its segments is damaged.
fn make(store: Store, steps: [Change], edit next_id: Id) {
  for change in steps {
    {
      match change {
        :add | :add_and_delete => {
          changes.add(store, segment_file.encode(themed([next_id])), [next_id])
          if change is :add_and_delete { changes.delete(store, [next_id]) }
          next_id += 1
        }
        :merge_newest(count) => _ = merge.run(store, 1 + count % 8)
        :merge_all => _ = merge.run(store, none)
      }
    } catch problem {
      expect problem is Damaged(_)
    }
  }
}

fn index_with_segments(count: Int) -> Store {
  index_of(List.filled_by(count, at => themed([Id(at)])))
}

fn listed(store: Store) -> List<Text> { inspect.stats(store).map(segment => segment.name) }

// Searches, stats and check all read through `view`. Here the changes come again on every try.
test "whatever overtakes a reader, two tries show it one moment's index, or the damage" (
  steps: List<Change>,
  segments: u8,
  is_damaged: Bool,
) {
  store = index_with_segments(1 + segments % 8)
  if is_damaged { io.save("art/1.segment", "damaged") }
  var tries = 0, next_id: Id = 100, latest = List<u8>()
  answer = store.view((seen, manifest) => {
    tries += 1
    expect tries <= 2
    latest = io.read("art/manifest")
    make(store, steps.first_items(4), edit next_id)
    for segment in manifest.segments { _ = joined.digest_of(seen, segment) }
    record_file.encode([bytes.encode(manifest)])
  }) catch Damaged(damage) {
    expect is_damaged and damage.file == "./art/1.segment"
    return
  }

  expect not is_damaged and answer == latest

  // The reader holds nothing back once it has finished.
  make(store, [:add], edit next_id)
  expect io.list_names("art").filter(name => is_segment(name)) == listed(store).sorted()
}

test "a merge leaves its segments for a reader that it has overtaken before, but for no other" {
  (extra, expected) = each((0, "0"), (1, "0 {max_kept_open + 1}"))
  store = index_with_segments(max_kept_open + extra)
  var left = List<Int>(), next_id: Id = 100
  store.view((seen, manifest) => {
    make(store, [:merge_all], edit next_id)
    left.push(io.list_names("art").count(name => is_segment(name)) - 1)
    make(store, List.filled(max_kept_open, Change.add), edit next_id)
    for segment in manifest.segments { _ = joined.digest_of(seen, segment) }
  })

  expect left.map(count => "{count}").join(" ") == expected
}
