import system { FakeDisk }
import ./inspect
import ./locating { IdProblem }
import ./locating
import ./samples { ids_found, index_of, themed }

with Fs, Disk, FileInfo, FileControl = FakeDisk.new()

test "a deleted picture is in no search, and can't be shown again" {
  store = index_of([themed([3, 1, 2]), themed([5, 4])])
  set_hidden(store, [2, 3], true)
  delete(store, [2, 5, 5])
  expect ids_found(store) == [1, 4] and ids_found(store, ["theme1_0"]) == [1]
  expect set_hidden(store, [3, 2], false) fails IdProblem.unknown(2)
  expect delete(store, [1, 5]) fails IdProblem.unknown(5)
  expect ids_found(store) == [1, 4]
  expect inspect.stats(store).map(line => (line.pictures, line.hidden, line.outdated))
    == [(2, 1, 1), (1, 0, 1)]
}

test "a deleted picture's ID is free for a visible one" {
  store = index_of([themed([1, 2])])
  set_hidden(store, [2], true)
  delete(store, [2])
  add(store, segment_file.encode(themed([2])), [2])
  expect ids_found(store) == [1, 2]
  set_hidden(store, [2], true)
  expect ids_found(store) == [1]
  set_hidden(store, [2], false)
  expect ids_found(store) == [1, 2]
}
