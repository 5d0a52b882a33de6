# pictag

A tag index for millions of pictures, kept in a folder. Each tag has a posting list of internal
picture numbers, stored as gaps in bit-packed blocks. A merge renumbers the pictures by recursive
bisection, so that those with the same tags sit together. The lists shrink, and intersections skip
more blocks. Searches only ever show permanent IDs.

## Running it
Build it with `stet build -o tmp/pictag`, and put tmp/ on your PATH.

    $ pictag art init
    $ printf '30 cat ink\n10 dog ink\n20 cat oil\n' | pictag art add
    added 3 pictures
    $ pictag art search cat
    20
    30
    $ pictag art hide 30
    $ pictag art search ink
    10
    $ echo '20 fox ink' | pictag art retag
    retagged 1 picture
    $ pictag art delete 10
    $ pictag art search ink
    20
    $ printf '20 fox oil\n40 owl oil\n' | pictag art add --replace
    added 1 picture, replaced 1

| Command | What it does |
|-|-|
| `pictag INDEX init` | Makes an empty index in the folder INDEX. |
| `pictag INDEX add [FILE]` | Adds a segment, from lines of `ID TAG...` in FILE or on standard input. |
| `pictag INDEX add --replace [FILE]` | The same, but a line whose ID is already in the index replaces all of that picture's tags. A hidden picture stays hidden. |
| `pictag INDEX retag [FILE]` | Replaces all of some pictures' tags, from the same kind of lines. A hidden picture stays hidden. |
| `pictag INDEX search [TAG...]` | Prints the IDs of the visible pictures that have every tag, in ascending order. `--without TAG` leaves some out, `--count` only counts them, and `--explain` says how many blocks were skipped. |
| `pictag INDEX hide ID...` | Leaves pictures out of every search, until `unhide ID...`. |
| `pictag INDEX delete ID...` | Removes pictures for good. Their IDs can be added again at once. |
| `pictag INDEX merge` | Merges all the segments, or the `--newest N`, drops their outdated entries, and reports what reordering saved. |
| `pictag INDEX stats` | Lists the segments. |
| `pictag INDEX check` | Reads every file, to look for damage. |

Commands can run at the same time. The exit code is 1 if a request is refused, 2 for a wrong command
line or a file that can't be used, and 3 if the index is damaged. If the output can't be written,
it's 101 (2 for a list of IDs), or 141 for a closed pipe. An `add`, a `retag` or a `merge` has
then already made its change.

Merges take turns, in the order that they came, and each only picks its segments once it's its turn.
So a `merge --newest 2` that waited for a full merge may take in the large segment that it made. One
that's killed holds nobody up, but one that's only stopped does, even if it was still waiting.

A search, `stats` or `check` never waits, and answers for the index as it was at one moment. A merge
of up to four segments seldom disturbs it, and a larger one may make it start again, once. Until
that second try ends, merged segments' files stay in the folder, and the next change after that
removes them. Commands signal to each other through an empty file, INDEX/lock, which is made when
it's first needed. Don't remove it while any are running.

`add --replace` loads new and edited pictures as one change, so a search sees all of them or none.
An ID alone leaves its picture with no tags. A picture counts as replaced even if its tags stay the
same, and a deleted one's ID counts as added. A bad line or a repeated ID changes nothing.

For `add --replace` and `retag`, a last line that has any word and no line feed is a bad line, since
the file may have been cut off. A cut just after a line feed can't be seen: the lines before it are
loaded, and the other pictures stay as they were. A plain `add` needs no line feed at the end.

Retagging, replacing or deleting a picture rewrites no segment. It leaves an outdated entry in its
old one, which no search sees and `stats` counts. Its old tags stay in that file until a merge drops
them.

Renumbering needs more pictures than that to pay for its number map:

    $ pictag big init
    $ python3 demo/pictures.py 100000 | pictag big add
    added 100,000 pictures
    $ pictag big merge
    merged 1 segment with 100,000 pictures
    original order: 2126757 bytes (posting lists 1549728, number map 2037)
    new order: 1773469 bytes (posting lists 971998, number map 225219)
    kept the new order, saving 353288 bytes

With five million of those invented pictures, on four cores, adding them takes 1 s. A merge takes
1.3 s and 220 MB of memory, and shrinks the segment from 82 MB to 63 MB. A search for
`character30_1 portrait` then takes under 2 ms, and unpacks 116 blocks where it unpacked 4,103.
`python3 demo/load.py tmp/pictag tmp/load` times a whole load of adds, hides, searches and merges.

Retagging or deleting one of those pictures takes about as long as adding or hiding one. With one in
a hundred retagged, a merge or a list of IDs takes no longer than if those had been added late. A
`--count` takes about 1 ms more, or 3 ms for one common tag, whose list then has to be unpacked.
`add --replace` takes about as long as retagging as many pictures: 0.15 s for 50,000.
Replacing all five million takes 2 to 3 s, even among thousands of segments. A search that leaves
out 40,000 artists takes 0.2 s, or a second or two if they're spread over 2,000 segments.

## If an old manifest is put back
A segment whose number is above the manifest's next one makes the index damaged. Every command but
`init` then exits with 3, changes nothing, and names the highest such file:

    pictag: art/manifest is older than art/4.segment

Put the right manifest back, and the index works again. If that's lost, copy the whole folder
somewhere safe, and then move out each file that's named until the report stops. The index is then
as it was when the old manifest was saved, and the later changes have to be made again. The copy
matters, since the segment with the next number is taken for a leftover, and the next change removes
it. If a merge has since replaced the old manifest's segments, you need those from a backup too.

A manifest that lacks only hides, unhides, deletes and at most one add or retag can't be told from a
current one. Those changes are lost, so deleted pictures and old tags come back. Further adds and
retags go unnoticed too, if a merge in which no picture remained has removed their segments. An
`add --replace` counts as one add here.

## What's proved
The rules are numbered as in NOTES.md. The proofs have these limits:
- They cover the commands that succeed, and not whether a valid one does.
- They suppose that the segments' files are well formed (src/segment_file/stored.stet) and don't change as
  they're read. That the commands write such files is only tested.
- They start once the input has been read. That a new segment has just the input's IDs, each with
  its line's tags, is only tested, for both kinds of `add` and for `retag`.

An *entry* is a picture's ID and tags in one segment. The manifest lists the segments, and marks the
entries that are hidden or outdated.

**Merging (parts of rules 1 and 9).** A merge drops only outdated entries. Each of the others
keeps its ID and tags, whatever order bisection proposes, and the new file has nothing else. So
every search matches the same IDs just after a merge as just before it finishes, whatever was
hidden, retagged or deleted while it ran.

**Searching (part of rule 2).** A search finds the ID of each entry that matches the tags
given and is neither hidden nor outdated. It finds no other, they're in ascending order, and
`--count` prints how many there are. That's proved from the files' bytes and one manifest, for any
number of segments, on one core or several. That no ID is found twice is only tested, and so is
printing the IDs.

**Adding.** A plain `add` saves a segment, and lists it with all its pictures visible. It saves
nothing if one of its IDs already belongs to a picture.

**Hiding, retagging, replacing and deleting (parts of rules 2, 3 and 9 to 11).** These compare the
manifest that a command saves with the last one it read.
- `hide` hides the pictures with the IDs named, and `unhide` shows them. Neither changes any other,
  or what's outdated.
- `delete`, `retag` and `add --replace` make the old entries with their IDs outdated, and change no
  other mark.
- A `retag` or an `add --replace` saves just one manifest, which also lists its new segment. Nothing
  there is outdated, and each of its pictures is hidden exactly if it was before, so a new one is
  visible.
- `add --replace` counts as added just the IDs that no picture had. Printing its two numbers is only
  tested. A `retag` only succeeds if every ID had a picture.
- After a merge, each entry that it keeps is hidden or outdated under its new number exactly if it
  was under its old one.
- A plain `add` and a `merge` leave the other segments' marks alone.

**The saving (rule 4).** A merge only keeps the new order if that file is smaller than the one that
it would write in the original order. Its report gives the real size of the original order's file,
says which order it saved, and gives the real saving. Both sizes leave out the dropped entries. If
it turns the new order down, the size that it reports for that order is only tested. So it isn't
proved that a smaller order is always kept.

**The formats.** Gaps, posting lists, ranks and IDs always decode to what was encoded. A segment's
file holds the IDs, ranks, tags and lists that it was made from, and is well formed if those were.

**The order of a change (part of rule 5).** It takes the lock before it reads the manifest, and has
saved the new one before it succeeds or starts to remove old segments. That cleanup only removes
segments that the new manifest doesn't list. Saving a segment uses up the manifest's next number.

**Newer segments (rule 7).** In any run, even one that fails, each file that's removed is a segment
whose number is at most the next one of the manifest that was last read. The only files that are
saved are the manifest and the segment with that next number. Besides those, only INDEX/lock is
opened for writing, and nothing is written to it.

The tests' plain model, src/plain_segment.stet, is also proved to keep IDs and tags as it joins and
renumbers.

## What's checked at run time
- Every `add` and `retag` checks that no ID is in its input twice.
- Every merge checks that its order has each picture once, and that it has matched up its sources'
  tags correctly. So bisection and the dictionary of tags need no proof there.
- Once it holds the lock, a merge checks that each entry that it drops is still outdated.
- A merge reads its new file back before it gives up the old ones. It compares a 64-bit digest of
  the IDs, ranks, tags and lists, which shows a fault in writing them, but not in renumbering.
- A header takes the same room whatever its fingerprint. The proof of the original order's size
  relies on that, since a merge doesn't work out that order's fingerprint unless it keeps it.
- Whenever a segment is opened, its header is compared with the manifest's copy. That has a
  fingerprint of the segment's records, unless an earlier version wrote it.
- Whenever the manifest is read, no segment's number may be above its next one.
- Before a change, every segment that the manifest lists has to be in the folder.
- Every record's checksum is checked as it's read, and so is the form of a manifest's hidden marks.

## What's only tested
- That valid commands succeed, and how much bisection gains.
- Reading the command line and the input of `add` and `retag`, and printing the IDs that were found,
  `stats` and a merge's report.
- That `add`, `retag` and `merge` make well-formed files, which are the same as the plain model's,
  and that the first version did. That earlier versions' indexes still work (test/version1,
  test/version2), and that the last version can't read a manifest with outdated entries.
- That a merge drops all that was outdated when it began, and the tags that only those entries had.
  It writes the same file as if they had never been added.
- That an ID never has two entries that aren't outdated, whatever commands follow each other, and
  that a search which a retag or an `add --replace` overtakes sees all of it or none (rule 10).
- That the folder shrinks by the saving.
- That the files and the manifest reach the disk as they were made, and that the lock keeps other
  changes out. The tests try a kill, a power cut and a failing disk at each file operation, and
  pairs of commands at once (rule 5).
- Damage (rule 6). The tests flip a bit in each byte of a manifest and of two small segments, and
  run searches, hides, both kinds of `add`, `retag`, `delete` and `stats` on the one that's
  renumbered. test/damage.py damages every seventh byte of a segment with shortcuts, and
  slow/damage.sh every byte. Others lose a file, restore an old manifest, or put one segment in
  another's place.
- That an old manifest is reported, and that a sound index never is (rule 8). The tests run three
  changes at each file operation of a reader, and cut the power in an `add` after a killed one.
- That a reader finishes by its second try, whatever overtakes it (rule 10). test/uploads.py also
  runs uploads and merges beside the built program, with more segments than it may open.
- That a last line with no line feed is noticed, wherever an input is cut (rule 12).
- That merges take turns in the order that they came, and none waits for a killed one (rule 13).
- That many segments whose IDs interleave don't slow a large change (test/interleaved.py).
- That repeating a tag costs a search next to no time or memory (test/repeats.py), and that leaving
  out thousands costs about as much as a `check` at most (test/many_tags.py).
- That chosen tags can't crowd the dictionary, and so slow an `add` or a `merge`.
- Whole commands, against a plain list of pictures.
- The built program on half a million pictures, with hides, retags, deletes, an `add --replace` and
  searches during a merge (test/large.py). `PROGRAM=$PWD/tmp/pictag slow/millions.sh` does the same
  with five million.

## Where things are
In src/, main reads the command line, and index and merge do the work.
- **Adding and retagging:** input parses the lines, and dictionary numbers their tags.
- **Searching:** search intersects the lists, and found sorts and prints the results.
- **Merging:** joined reads the segments as one, kept and remaining leave out what's outdated, rows
  and bisection propose the order, order checks it, and digest checks the new file.
- **Files:** store, manifest and number_set keep the folder, and flags and handle help to share it.
  segment_file, record_file, postings, gaps, number_map, ranks, shortcuts and blocks each describe
  their part of the format at the top.
- **Proofs:** stored, layout and packing say what the bytes mean, terms has the words that claims
  share, and src/proofs/ has each module's lemmas. `stet doc FILE --code` prints a file without
  them.

src/main.counts is a profile that speeds up the build's code by about 4%. After a large change, take
it again with `stet build --profile -- python3 demo/load.py tmp/main tmp/load`, in about 12 minutes.
