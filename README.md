# pictag

A tag index for millions of pictures, kept in a folder. Each tag has a posting list of internal
picture numbers, stored as gaps in bit-packed blocks. A merge renumbers the pictures by recursive
bisection, so that those with the same tags sit together. The lists shrink, and intersections skip
more blocks. Searches only ever show permanent IDs.

## Running it
Build it with `stet build -o tmp/pictag`, and put tmp/ on your PATH.

    $ pictag art init
    $ printf '30 cat ink\n10 dog ink\n20 cat oil\n' | pictag art add
    added 3 pictures
    $ pictag art search cat
    20
    30
    $ pictag art hide 30
    $ pictag art search ink
    10

| Command | What it does |
|-|-|
| `pictag INDEX init` | Makes an empty index in the folder INDEX. |
| `pictag INDEX add [FILE]` | Adds a segment, from lines of `ID TAG...` in FILE or on standard input. |
| `pictag INDEX search [TAG...]` | Prints the IDs of the visible pictures that have every tag, in ascending order. `--without TAG` leaves some out, `--count` only counts them, and `--explain` says how many blocks were skipped. |
| `pictag INDEX hide ID...` | Leaves pictures out of every search, until `unhide ID...`. |
| `pictag INDEX merge` | Merges all the segments, or the `--newest N`, and reports what reordering saved. |
| `pictag INDEX stats` | Lists the segments. |
| `pictag INDEX check` | Reads every file, to look for damage. |

Commands can run at the same time. The exit code is 1 if a request is refused, 2 for a wrong command
line or a file that can't be used, and 3 if the index is damaged.

Renumbering needs more pictures than that to pay for its number map:

    $ pictag big init
    $ python3 demo/pictures.py 100000 | pictag big add
    added 100,000 pictures
    $ pictag big merge
    merged 1 segment with 100,000 pictures
    original order: 2130638 bytes (posting lists 1553620, number map 2037)
    new order: 1848368 bytes (posting lists 1093232, number map 180155)
    kept the new order, saving 282270 bytes

With five million of those invented pictures, on four cores, `add` takes 6 s. A merge takes 30 s and
1 GB of memory, and shrinks the segment from 82 MB to 65 MB. A search for `character30_1 portrait`
then takes 6 ms, and unpacks 126 blocks where it used to unpack 4,291.

## What's proved
These are about segments in memory, and hold for any order that bisection might propose.
- Renumbering keeps each picture's ID and tags, so the same IDs match every query. That the search
  of a file finds exactly the pictures that match is only tested.
- Joining two segments keeps every ID and tag, and adds none.
- Given the merged segments' hidden marks, each picture is hidden under its new number exactly if it
  was under its old one. That a merge uses the latest marks, and joins the marks and the segments in
  the same order, is only tested.
- A merge chooses the new order exactly when its encoded file, with the number map, is smaller, and
  the saving is the difference. That the folder on disk shrinks by that much, and the printed
  report, are only tested.

It's also proved that a change only starts removing old segments once its manifest has been saved.

## What's checked at run time
- Every merge checks that its order has each picture once, and reads its new file back before it
  gives up the old ones.
- Every record's checksum is checked as it's read.

## What's only tested
- The file formats, and how much bisection gains.
- Whole commands, against a plain list of pictures.
- A kill, a power cut or a failing disk at each file operation, pairs of commands at once, and
  damage to each byte of a file.
- The built program on half a million pictures, hiding and searching during a merge
  (test/large.py). `PROGRAM=$PWD/tmp/pictag slow/millions.sh` does the same with five million.

## Where things are
In src/, main reads the command line, and index and merge do the work. bisection proposes the order.
store and manifest keep the folder. segment_file, record_file, postings, number_map and blocks each
describe their part of the format at the top.
