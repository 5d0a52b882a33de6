# Reviews

## 2027-01-08, at 179b347
I found one bug, which is about speed. I saw no wrong answer, lost change or panic, apart from the
cases under "For the owner to decide".

### What I tried
- 359 random histories of 22 changes, against a plain list of pictures, with IDs up to 2^64 - 1 and
  tags of many lengths. After each change I compared searches, counts and `stats`, and after each
  merge the file's size with the report.
- Two minutes of three writers, two mergers and a reader at once, with some 1,700 commands killed.
  Also kills while a segment was being saved.
- Some 600 files that were cut short, lengthened or overwritten in a block. `check` and `merge`
  reported each, and no search gave a wrong answer.
- Odd tags and IDs, bad lines deep in a large input, links, an index inside another, a search piped
  into `retag`, a full or closed output, and both earlier versions' indexes.
- Five million pictures, three million tags on one line, a tag of 200 MB, millions of rare tags, and
  thousands of segments.

### Bugs
**1. After many small retags, a large `add --replace` or `retag` takes minutes instead of seconds.**

    python3 demo/pictures.py 5000000 > all.txt
    pictag art init
    pictag art add all.txt
    for n in $(seq 5000); do
      printf '%d cat\n%d cat\n' $n $((5000000 - n)) | pictag art retag
    done
    time pictag art add --replace all.txt

This is a site that sends its edits as they come, each time for an old picture and a new one, and
then loads a full export without merging first. Nothing says that it has to merge.

- **Right:** a few seconds. The small segments hold only 10,000 entries in all. Without them the
  last command takes 1.7 s, and on a copy of this index, a `merge` and then the same command take
  7 s together.
- **Seen:** 105 s, though the result is right. After 2,000 small retags it takes 48 s, and
  `retag all.txt` takes 51 s. With two million pictures, added as 2,000 segments whose IDs
  interleave, replacing them all takes 55 s.

### For the owner to decide
1. **An old manifest can undo hides and deletes with no warning.** README.md names this gap. I added
   pictures 1 to 3, copied the manifest, ran `hide 1`, `delete 2` and an `add` of 4, and put the
   copy back. A search then printed 1, 2 and 3, and `check` printed "no damage found". The next
   `hide` removed the only file that had picture 4.
2. **An export that's cut short can wipe another picture's tags.** A last line needs no line feed,
   and an ID alone is a valid line. So if `1234 fox oil` is cut to `12`, `add --replace` succeeds
   and leaves picture 12 with no tags. Should it refuse a last line that has no line feed?
3. **A change follows a folder that's moved while it runs.** While an `add` waited for its input, I
   moved the index aside and made a new one under its name. The `add` printed "added 1 picture", and
   the picture was only in the folder that had been moved. This could lose a change when a rebuilt
   index is swapped in.
4. **An `add` can succeed on a damaged index.** With 1.segment cut short, an `add` of a higher ID
   and a `merge --newest 1` both succeeded, while searches exited with 3. Nothing was lost, but a
   job that only adds wouldn't learn of the damage.

## 2027-01-08, a second review, at 653dd62
I found two more bugs, both about time. I saw no wrong answer, lost change or panic. The code is the
same as in the review above, so its bug and its questions still stand.

### What I tried
- 289 random histories that start from 1,023 to 262,145 pictures, against a plain list of pictures.
  The sizes sat at the edges of chunks, shortcuts and sampling, and the IDs crossed powers of ten,
  2^32 and 2^63, or reached the top of their range. They ran on one, three and four cores.
- 87 more such histories, each begun by a build of an earlier version and finished by this one.
- 4,955 runs of the built program with one system call made to fail, or a signal sent at it. Each
  left all of its change or none. A killed merge's unfinished file was removed by the next merge.
- Shuffled groups of like pictures, whose best order is known, up to 3.2 million pictures and two
  million tags. Merges came close to it for large groups, and gained less for groups of ten or four.
- Tags and folder names that look like options or commands, pipes that don't block or that give a
  byte or a line at a time, 300 hides at once, and a limit of 24 open files.
- Long reads beside a stream of small changes, and searches with thousands of different tags.

### Bugs
Both start from this index:

    python3 demo/pictures.py 5000000 > all.txt
    pictag art init
    pictag art add all.txt
    pictag art merge

**1. A `check` or a slow search doesn't finish while small merges keep coming.**

    echo '6000000 cat' | pictag art add
    for n in $(seq 6000001 6000130); do
      echo "$n cat" | pictag art add
      pictag art merge --newest 2
      sleep 1
    done > /dev/null &
    time timeout 120 pictag art search --count $(seq -f '--without=artist%g' 10000 10999)

This is a site that adds each upload as it comes, and keeps its segments few by merging the newest
two. Those merges never touch the large segment.

- **Right:** a count in a few seconds. NOTES.md says that searches never wait, and README.md that
  commands can run at the same time. The search takes about 2 s alone, and took 5 s beside the same
  loop without its `merge`.
- **Seen:** it printed nothing, and had used 225 s of processor time when I stopped it after 120 s.
  Quicker commands do the same if uploads come faster, in a longer loop:
  - With `sleep 0.1`, a search without just 100 artists, which takes 0.3 s alone, was still running
    after 30 s. So was `pictag art check` in three tries out of five, though it also takes 0.3 s.
  - With `sleep 0.05`, `check` was still running after 120 s. Another, which had run for 5 s, ended
    with "no damage found" as soon as the loop stopped.
  - Searches of one to three tags stayed quick, even with no `sleep`.

**2. A search that leaves out many rare tags can take a minute.**

    time pictag art search --count $(seq -f '--without=artist%g' 10000 49999)

This is a long list of artists who are muted, or have opted out. It matters less than the first bug,
since few lists are this long, but nothing limits them.

- **Right:** a few seconds at most. Those tags' lists hold 2.8 million numbers in all. `check` reads
  every list in the index in 0.3 s, and a merge rewrites them all in 2 s.
- **Seen:** 56 to 73 s. With 10,000 artists it takes 16 to 23 s, which is longer than running a
  separate `search` for each of them and putting the results together (11 s). The counts agree.

### For the owner to decide
1. **Frequent small merges keep a full merge from ever succeeding.** NOTES.md says that the second
   of two merges that share a segment is refused. Beside the loop in bug 1, five tries out of five
   at `pictag art merge` ended with "another merge finished first". So such a site has to pause its
   small merges to renumber the large segment, or to drop deleted pictures' tags from it.
2. **Exit code 2 doesn't always mean that nothing changed.** When I made the last sync of the folder
   fail, `add --replace` and `merge` exited with 2, and their change was in the index. That keeps
   rule 5, but README.md only warns of a change already made when the output can't be written.
