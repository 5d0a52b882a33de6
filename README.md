# pictag

pictag finds pictures by their tags, for a site that has millions of them. You give it each
picture's ID and tags, and a search prints the IDs of the pictures that have the tags you ask for.
It keeps its index in a folder.

Each `add` writes one file, called a *segment*, which has a list of internal picture numbers for
every tag. A `merge` joins the segments into one, and renumbers the pictures so that those with the
same tags sit together. That makes the lists smaller, and lets a search skip more of their blocks.
It never changes what a search finds, since searches only show your own IDs.

## Trying it
Run `stet build -o tmp/pictag`, put tmp/ on your PATH, and go into that folder. This example adds
100,000 invented pictures in two segments, merges them, and searches before and after. Each line of
the input has an ID and then that picture's tags.

    $ python3 ../demo/pictures.py 100000 > pictures.txt
    $ pictag art init
    $ head -n 50000 pictures.txt | pictag art add
    added 50,000 pictures
    $ tail -n 50000 pictures.txt | pictag art add
    added 50,000 pictures
    $ pictag art search --count --explain fandom30 portrait
    166
    unpacked 239 of 354 blocks, skipped 115
    $ pictag art merge
    merged 2 segments with 100,000 pictures
    original order: 2126757 bytes (posting lists 1549728, number map 2037)
    new order: 1773469 bytes (posting lists 971998, number map 225219)
    kept the new order, saving 353288 bytes
    $ pictag art search --count --explain fandom30 portrait
    166
    unpacked 11 of 354 blocks, skipped 343
    $ pictag art search character30_1 dragon ink
    6602
    6644

The *number map* says which ID each internal number stands for. A merge only keeps its new order if
the whole file is smaller, map and all, so a small index often stays in its original order.

You can also hide, retag, delete and replace pictures:

    $ pictag art hide 6602
    $ echo '6644 fox ink' | pictag art retag
    retagged 1 picture
    $ pictag art delete 507
    $ printf '6644 fox oil\n100001 character30_1 dragon ink\n' | pictag art add --replace
    added 1 picture, replaced 1
    $ pictag art search character30_1 dragon ink
    100001

## The commands
| Command | What it does |
|-|-|
| `pictag INDEX init` | Makes an empty index in the folder INDEX. |
| `pictag INDEX add [FILE]` | Adds a segment, from lines of `ID TAG...` in FILE or on standard input. |
| `pictag INDEX add --replace [FILE]` | Does the same, but a line whose ID is already in the index replaces all of that picture's tags. A hidden picture stays hidden. |
| `pictag INDEX retag [FILE]` | Replaces all of some pictures' tags, from the same kind of lines. A hidden picture stays hidden. |
| `pictag INDEX search [TAG...]` | Prints the IDs of the visible pictures that have every tag, in ascending order. `--without TAG` leaves some out, `--count` only counts them, and `--explain` says how many blocks were skipped. |
| `pictag INDEX hide ID...` | Leaves pictures out of every search, until `unhide ID...`. |
| `pictag INDEX delete ID...` | Removes pictures for good. Their IDs can be added again at once. |
| `pictag INDEX merge` | Merges all the segments, or the `--newest N`, drops their outdated entries, and reports what reordering saved. Segments never merge by themselves. |
| `pictag INDEX stats` | Lists the segments. |
| `pictag INDEX check` | Reads every file, to look for damage. |

### Exit codes
The exit code is 1 if a request is refused, 2 for a wrong command line or a file that can't be used,
and 3 if the index is damaged. If the output can't be written, it's 101 (2 for a list of IDs), or
141 for a closed pipe.

A command can fail after it has made its change. That's so if an `add`, a `retag` or a `merge` can't
write its output. Exit code 2 can also follow a change that was made, if the last sync of the folder
fails.

### Changing pictures
`add --replace` loads new and edited pictures as one change, so a search sees all of them or none.
An ID alone leaves its picture with no tags. A picture counts as replaced even if its tags stay the
same, and a deleted one's ID counts as added. A bad line or a repeated ID changes nothing.

For `add --replace` and `retag`, a last line that has any word and no line feed is a bad line, since
the file may have been cut off. A cut just after a line feed can't be seen: the lines before it are
loaded, and the other pictures stay as they were. A plain `add` needs no line feed at the end.

An *entry* is one picture's ID and tags in one segment. Retagging, replacing or deleting a picture
rewrites no segment. It leaves an outdated entry in the old one, which no search sees and `stats`
counts. The old tags stay in that file until a merge drops them. A file called the *manifest* lists
the segments, and marks the entries that are hidden or outdated.

### Running several commands at once
Any commands can run at the same time. They signal to each other through an empty file, INDEX/lock,
which is made when it's first needed. Don't remove it while any are running.

A search, `stats` or `check` never waits, and answers for the index as it was at one moment. A merge
of up to four segments seldom disturbs it, and a larger one may make it start again, once. Until
that second try ends, merged segments' files stay in the folder, and the next change after that
removes them.

Merges take turns, in the order that they came, and each only picks its segments once it's its turn.
One that's killed holds nobody up, but one that's only stopped does, even if it was still waiting.

You may want to run `add` and then `merge --newest 2` for each upload. After a full merge, the large
segment is one of the newest two, so that loop rewrites it every time, until it skips one merge.

A running command follows its folder if that's moved. So if you swap a rebuilt index in, a change
that had already started is made to the one that you moved away.

## How fast it is
These figures are for the five million pictures that `demo/pictures.py 5000000` prints, on four
cores. `python3 demo/load.py tmp/pictag tmp/load` times a whole load of adds, hides, searches and
merges.

One `add` of them all takes 1 s. A merge then takes 1.3 s and 220 MB of memory, and shrinks the
segment from 82 MB to 63 MB. After it, a search for `character30_1 portrait` takes under 2 ms, and
unpacks 132 blocks where it unpacked 4,291.

The search times here are for IDs with no gap. After one `delete` and a `merge`, listing IDs takes
over three times as long.

Retagging or deleting one picture takes about as long as adding or hiding one. With one in a hundred
retagged, a merge or a list of IDs takes no longer than if those had been added late. A `--count`
takes about 1 ms more, or 3 ms for one common tag, whose list then has to be unpacked.
`add --replace` takes about as long as retagging as many pictures, which is 0.15 s for 50,000.
Replacing all five million takes 2 to 3 s, even among thousands of segments.

A search that leaves out 40,000 artists takes 0.2 s, or a second or two if they're spread over 2,000
segments. Wanting tens of thousands of tags is costly, though. A search for 40,000 artists took
2.6 GB of memory.

## If an old manifest is put back
A segment whose number is above the manifest's next one makes the index damaged. Every command but
`init` then exits with 3, changes nothing, and names the highest such file:

    pictag: art/manifest is older than art/4.segment

Put the right manifest back, and the index works again. If that's lost, copy the whole folder
somewhere safe, and then move out each file that's named until the report stops. The index is then
as it was when the old manifest was saved, and the later changes have to be made again. The copy
matters, since the segment with the next number is taken for a leftover, and the next change removes
it. If a merge has since replaced the old manifest's segments, you need those from a backup too.

A manifest that lacks only hides, unhides, deletes and at most one add or retag can't be told from a
current one. Those changes are lost, so deleted pictures and old tags come back. Further adds and
retags go unnoticed too, if a merge in which no picture remained has removed their segments. An
`add --replace` counts as one add here.

## What's proved
`stet prove` checks the proofs, and `stet test --scripts` runs the tests. The rules below are
numbered as in NOTES.md. The proofs have these limits:
- They cover the commands that succeed, and not whether a valid one does.
- They suppose that the segments' files are well formed (src/segment_file/stored.stet) and don't
  change as they're read. That the commands write such files is only tested.
- They start once the input has been read. That a new segment has just the input's IDs, each with
  its line's tags, is only tested, for both kinds of `add` and for `retag`.

**Merging (parts of rules 1 and 9).** A merge drops only outdated entries. Each of the others
keeps its ID and tags, whatever order bisection proposes, and the new file has nothing else. So
every search matches the same IDs just after a merge as just before it finishes, whatever was
hidden, retagged or deleted while it ran.

**Searching (part of rule 2).** A search finds the ID of each entry that matches the tags
given and is neither hidden nor outdated. It finds no other, they're in ascending order, and
`--count` prints how many there are. That's proved from the files' bytes and one manifest, for any
number of segments, on one core or several. That no ID is found twice is only tested, and so is
printing the IDs.

**Adding.** A plain `add` saves a segment, and lists it with all its pictures visible. It saves
nothing if one of its IDs already belongs to a picture.

**Hiding, retagging, replacing and deleting (parts of rules 2, 3 and 9 to 11).** These proofs
compare the manifest that a command saves with the last one it read.
- `hide` hides the pictures with the IDs named, and `unhide` shows them. Neither changes any other,
  or what's outdated.
- `delete`, `retag` and `add --replace` make the old entries with their IDs outdated, and change no
  other mark.
- A `retag` or an `add --replace` saves just one manifest, which also lists its new segment. Nothing
  there is outdated, and each of its pictures is hidden exactly if it was before, so a new one is
  visible.
- `add --replace` counts as added just the IDs that no picture had. Printing its two numbers is only
  tested. A `retag` only succeeds if every ID had a picture.
- After a merge, each entry that it keeps is hidden or outdated under its new number exactly if it
  was under its old one.
- A plain `add` and a `merge` leave the other segments' marks alone.

**The saving (rule 4).** A merge only keeps the new order if that file is smaller than the one that
it would write in the original order. Its report gives the real size of the original order's file,
says which order it saved, and gives the real saving. Both sizes leave out the dropped entries. If
it turns the new order down, the size that it reports for that order is only tested. So it isn't
proved that a smaller order is always kept.

**The formats.** Gaps, posting lists, ranks and IDs always decode to what was encoded. A segment's
file holds the IDs, ranks, tags and lists that it was made from, and is well formed if those were.

**The order of a change (part of rule 5).** It takes the lock before it reads the manifest, and has
saved the new one before it succeeds or starts to remove old segments. That cleanup only removes
segments that the new manifest doesn't list. Saving a segment uses up the manifest's next number.

**Newer segments (rule 7).** In any run, even one that fails, each file that's removed is a segment
whose number is at most the next one of the manifest that was last read. The only files that are
saved are the manifest and the segment with that next number. Besides those, only INDEX/lock is
opened for writing, and nothing is written to it.

The tests' plain model, src/plain_segment.stet, is also proved to keep IDs and tags as it joins
and renumbers.

## What's checked at run time
- Every `add` and `retag` checks that no ID is in its input twice.
- Every merge checks that its order has each picture once, and that it has matched up its sources'
  tags correctly. So bisection and the dictionary of tags need no proof there.
- Once it holds the lock, a merge checks that each entry that it drops is still outdated.
- A merge reads its new file back before it gives up the old ones. It compares a 64-bit digest of
  the IDs, ranks, tags and lists, which shows a fault in writing them, but not in renumbering.
- A header takes the same room whatever its fingerprint. The proof of the original order's size
  relies on that, since a merge doesn't work out that order's fingerprint unless it keeps it.
- Whenever a segment is opened, its header is compared with the manifest's copy. That has a
  fingerprint of the segment's records, unless an earlier version wrote it.
- Whenever the manifest is read, no segment's number may be above its next one.
- Before a change, every segment that the manifest lists has to be in the folder.
- Every record's checksum is checked as it's read, and so is the form of a manifest's hidden marks.

## What's only tested
The tests check these things, and no proof does.
- Valid commands succeed, and give the same answers as a plain list of pictures.
- Bisection, which proposes a merge's new order, makes the lists smaller. The folder shrinks by the
  saving that's reported.
- The command line and the input of `add` and `retag` are read correctly. The IDs that were found,
  `stats` and a merge's report are printed correctly.
- `add`, `retag` and `merge` make well-formed files, which are the same as the plain model's. The
  first version's files are well formed too.
- Earlier versions' indexes work (test/version1, test/version2), and a version from before outdated
  entries can't read a manifest that has them.
- A merge drops all that was outdated when it began, and the tags that only those entries had. It
  writes the same file as if they had never been added.
- An ID never has two entries that aren't outdated, whatever commands follow each other. A search
  that a retag or an `add --replace` overtakes sees all of it or none (rule 10).
- The files and the manifest reach the disk as they were made, and the lock keeps other changes out
  (rule 5). The tests try a kill, a power cut and a failing disk at each file operation, and pairs
  of commands at once.
- Damage is reported, and gives no wrong answer (rule 6). The tests flip a bit in each byte of a
  manifest and of two small segments, and run searches, hides, both kinds of `add`, `retag`,
  `delete` and `stats` on the one that's renumbered. test/damage.py damages every seventh byte of a
  larger segment, and slow/damage.sh every byte. Other tests lose a file, restore an old manifest,
  or put one segment in another's place.
- An old manifest is reported, and a sound index never is (rule 8). The tests run three changes at
  each file operation of a reader, and cut the power in an `add` after a killed one.
- A reader finishes by its second try, whatever overtakes it (rule 10). test/uploads.py also runs
  uploads and merges beside the built program, with more segments than it may open.
- A last line with no line feed is noticed, wherever an input is cut (rule 12).
- Merges take turns in the order that they came, and none waits for a killed one (rule 13).
- Many segments whose IDs interleave don't slow a large change (test/interleaved.py).
- Repeating a tag costs a search next to no time or memory (test/repeats.py), and leaving out
  thousands costs about as much as a `check` at most (test/many_tags.py).
- Chosen tags can't crowd the dictionary of tags, and so slow an `add` or a `merge`.
- The built program handles half a million pictures, with hides, retags, deletes, an `add --replace`
  and searches during a merge (test/large.py). `PROGRAM=$PWD/tmp/pictag slow/millions.sh` does the
  same with five million.

## Where things are
In src/, main reads the command line, and passes it to changes, index_search, merge or inspect.
- **Changing pictures:** input parses the lines, dictionary numbers their tags, and locating finds
  the segments that have some IDs.
- **Searching:** search intersects one segment's lists, index_search puts the segments' results
  together, and found sorts and prints them.
- **Merging:** joined reads the segments as one, kept and remaining leave out what's outdated, rows
  and bisection propose the order, order checks it, and digest checks the new file.
- **Files:** store, manifest and number_set keep the folder, and flags and handle help to share it.
  segment_file, record_file, postings, gaps, number_map, ranks, shortcuts and blocks each describe
  their part of the format at the top.
- **Proofs:** segment_file/stored, layout and packing say what the bytes mean, terms has the words
  that claims share, and proofs/ has each module's lemmas. `stet doc FILE --code` prints a file
  without them.
- **Tests:** each module's tests are beside it, and samples.tests makes their segments and indexes.
  main.tests and scenes/ run whole commands on a simulated machine.

The scripts in test/ run the built program, through test/pictag.py.

src/main.counts is a profile that speeds up the build's code by about 4%. After a large change, take
it again with `stet build --profile -- python3 demo/load.py tmp/main tmp/load`, in about 10 minutes.
