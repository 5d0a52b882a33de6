# Reviews

## 2027-01-08, at 179b347
I found one bug, which is about speed. I saw no wrong answer, lost change or panic, apart from the
cases under "For the owner to decide".

### What I tried
- 359 random histories of 22 changes, against a plain list of pictures, with IDs up to 2^64 - 1 and
  tags of many lengths. After each change I compared searches, counts and `stats`, and after each
  merge the file's size with the report.
- Two minutes of three writers, two mergers and a reader at once, with some 1,700 commands killed.
  Also kills while a segment was being saved.
- Some 600 files that were cut short, lengthened or overwritten in a block. `check` and `merge`
  reported each, and no search gave a wrong answer.
- Odd tags and IDs, bad lines deep in a large input, links, an index inside another, a search piped
  into `retag`, a full or closed output, and both earlier versions' indexes.
- Five million pictures, three million tags on one line, a tag of 200 MB, millions of rare tags, and
  thousands of segments.

### Bugs
**1. After many small retags, a large `add --replace` or `retag` takes minutes instead of seconds.**

    python3 demo/pictures.py 5000000 > all.txt
    pictag art init
    pictag art add all.txt
    for n in $(seq 5000); do
      printf '%d cat\n%d cat\n' $n $((5000000 - n)) | pictag art retag
    done
    time pictag art add --replace all.txt

This is a site that sends its edits as they come, each time for an old picture and a new one, and
then loads a full export without merging first. Nothing says that it has to merge.

- **Right:** a few seconds. The small segments hold only 10,000 entries in all. Without them the
  last command takes 1.7 s, and on a copy of this index, a `merge` and then the same command take
  7 s together.
- **Seen:** 105 s, though the result is right. After 2,000 small retags it takes 48 s, and
  `retag all.txt` takes 51 s. With two million pictures, added as 2,000 segments whose IDs
  interleave, replacing them all takes 55 s.

### For the owner to decide
1. **An old manifest can undo hides and deletes with no warning.** README.md names this gap. I added
   pictures 1 to 3, copied the manifest, ran `hide 1`, `delete 2` and an `add` of 4, and put the
   copy back. A search then printed 1, 2 and 3, and `check` printed "no damage found". The next
   `hide` removed the only file that had picture 4.
2. **An export that's cut short can wipe another picture's tags.** A last line needs no line feed,
   and an ID alone is a valid line. So if `1234 fox oil` is cut to `12`, `add --replace` succeeds
   and leaves picture 12 with no tags. Should it refuse a last line that has no line feed?
3. **A change follows a folder that's moved while it runs.** While an `add` waited for its input, I
   moved the index aside and made a new one under its name. The `add` printed "added 1 picture", and
   the picture was only in the folder that had been moved. This could lose a change when a rebuilt
   index is swapped in.
4. **An `add` can succeed on a damaged index.** With 1.segment cut short, an `add` of a higher ID
   and a `merge --newest 1` both succeeded, while searches exited with 3. Nothing was lost, but a
   job that only adds wouldn't learn of the damage.
