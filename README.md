# pictag

A tag index for millions of pictures, kept in a folder. Each tag has a posting list of internal
picture numbers, stored as gaps in bit-packed blocks. A merge renumbers the pictures by recursive
bisection, so that those with the same tags sit together. The lists shrink, and intersections skip
more blocks. Searches only ever show permanent IDs.

## Running it
Build it with `stet build -o tmp/pictag`, and put tmp/ on your PATH.

    $ pictag art init
    $ printf '30 cat ink\n10 dog ink\n20 cat oil\n' | pictag art add
    added 3 pictures
    $ pictag art search cat
    20
    30
    $ pictag art hide 30
    $ pictag art search ink
    10

| Command | What it does |
|-|-|
| `pictag INDEX init` | Makes an empty index in the folder INDEX. |
| `pictag INDEX add [FILE]` | Adds a segment, from lines of `ID TAG...` in FILE or on standard input. |
| `pictag INDEX search [TAG...]` | Prints the IDs of the visible pictures that have every tag, in ascending order. `--without TAG` leaves some out, `--count` only counts them, and `--explain` says how many blocks were skipped. |
| `pictag INDEX hide ID...` | Leaves pictures out of every search, until `unhide ID...`. |
| `pictag INDEX merge` | Merges all the segments, or the `--newest N`, and reports what reordering saved. |
| `pictag INDEX stats` | Lists the segments. |
| `pictag INDEX check` | Reads every file, to look for damage. |

Commands can run at the same time. The exit code is 1 if a request is refused, 2 for a wrong command
line or a file that can't be used, and 3 if the index is damaged.

Renumbering needs more pictures than that to pay for its number map:

    $ pictag big init
    $ python3 demo/pictures.py 100000 | pictag big add
    added 100,000 pictures
    $ pictag big merge
    merged 1 segment with 100,000 pictures
    original order: 2126746 bytes (posting lists 1549728, number map 2037)
    new order: 1773458 bytes (posting lists 971998, number map 225219)
    kept the new order, saving 353288 bytes

With five million of those invented pictures, on four cores, adding them takes 1 s. A merge takes
1.3 s and 220 MB of memory, and shrinks the segment from 82 MB to 63 MB. A search for
`character30_1 portrait` then takes under 2 ms, and unpacks 116 blocks where it unpacked 4,103.
`python3 demo/load.py tmp/pictag tmp/load` times a whole load of adds, hides, searches and merges.

## What's proved
These hold for any order that bisection might propose.
- An order that passes the merge's check has each picture exactly once.
- Given the merged segments' hidden marks, each picture is hidden under its new number exactly if it
  was under its old one. That a merge uses the latest marks, joins the marks and the segments in the
  same order, and saves the marks in the manifest unchanged, is only tested.
- Given each picture's rank, which is its place among the sorted IDs, it has the same rank under its
  new number. Reading and writing the IDs and ranks is only tested.
- Given the sizes of the file in both orders, the report says that the new order is kept exactly
  when it's smaller, and the saving is the difference. That those sizes are right, that the chosen
  file is the one written, and that the folder shrinks by that much, are only tested.

These are proved of the plain model in src/segments.stet, which holds a segment in memory. The
commands work from the files, and that they agree with the model is only tested.
- Renumbering keeps each picture's ID and tags, so the same IDs match every query.
- Joining two segments keeps every ID and tag, and adds none.

It's also proved that a change only starts removing old segments once its manifest has been saved.

## What's checked at run time
- Every merge checks that its order has each picture once, and reads its new file back before it
  gives up the old ones. It compares a 64-bit digest of the IDs, ranks, tags and lists.
- Every record's checksum is checked as it's read.

## What's only tested
- The file formats, and how much bisection gains. That includes reading an index that the first
  version wrote (test/version1).
- That a search of a file finds exactly the pictures that match, and prints them in order.
- That `add` and `merge` write the same files as the plain model, and that each posting list is
  renumbered as the model renumbers it.
- Whole commands, against a plain list of pictures.
- A kill, a power cut or a failing disk at each file operation, pairs of commands at once, and
  damage to each byte of a file.
- The built program on half a million pictures, hiding and searching during a merge
  (test/large.py). `PROGRAM=$PWD/tmp/pictag slow/millions.sh` does the same with five million.

## Where things are
In src/, main reads the command line, and index and merge do the work.
- **Adding:** input parses the lines, and dictionary numbers their tags.
- **Searching:** search intersects the lists, and found sorts and prints the results.
- **Merging:** joined reads the segments as one, rows and bisection propose the order, order checks
  it, and digest checks the new file.
- **Files:** store, manifest and hidden keep the folder. segment_file, record_file, postings, gaps,
  number_map, ranks, shortcuts and blocks each describe their part of the format at the top.

src/main.counts is a profile that speeds up the build's code by about 4%. After a large change, take
it again with `stet build --profile -- python3 demo/load.py tmp/main tmp/load`.
