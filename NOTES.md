# Notes

## Open questions about the spec
None.

## Rules that must always hold
1. Renumbering never changes what a search prints.
2. A search goes by each picture's latest tags alone. It prints the permanent ID of every visible
   picture that matches, once, and no other.
3. A picture that I hide stays hidden until I unhide or delete it, even if I hide it during a merge,
   or `add --replace` replaces it. A retag never changes whether a picture is hidden.
4. A merge keeps the new order only if its files, with the number map, are smaller than with the
   original order, and the saving that it reports is the real one.
5. Once a command has succeeded, no crash, power cut or other command loses its change. A command
   that's interrupted makes all of its change or none.
6. A damaged file is reported, and never gives a wrong answer.
7. No command removes or overwrites a segment whose number is above the manifest's next one.
8. A sound index is never reported as damaged, whatever was interrupted or is running.
9. Only `delete` takes a picture out of the index. No merge, even one that was already running,
   brings back a deleted picture or old tags.
10. However many changes and merges keep coming, a search, `stats` or `check` finishes, waits for
    none of them, and sees the index as it was at one moment. So it sees all of a retag or an
    `add --replace` or none, and never a picture twice.
11. After `add --replace`, every ID in the input has exactly the tags on its line, and no other
    picture has changed.
12. `add --replace` and `retag` never take tags from a line that has no line feed.
13. No merge is refused or kept waiting for ever because other merges are running.

## Other rules
**Input**
- An ID is a whole number from 0 to 2^64 - 1, in digits. `007` and `7` are the same picture.
- A tag is any UTF-8 text without ASCII whitespace, and is compared byte for byte, so `Cat` isn't
  `cat`.
- Only a line feed ends a line. A carriage return between two of a line's words, of which the ID is
  one, makes it a bad line. Elsewhere it counts as a space, and a vertical tab never does.
- Blank lines are skipped, and a tag that's repeated on a line counts once.
- An `add` reports its first bad line, and any one of that line's faults.

**Changes**
- `init` refuses a folder that has a manifest or a segment. No other command makes an index.
- A plain `add` changes nothing if it has a bad line, or an ID that's repeated or already in the
  index. A hidden picture's ID stays taken. A deleted one's is unknown, and comes back visible.
- A `retag` changes nothing if it has a bad line, or an ID that's repeated or unknown. It reports
  them in that order, and names the lowest such ID. It counts a picture even if its tags stay the
  same.
- `add --replace` counts a hidden picture as replaced.
- All the lines of an `add` or a `retag` go into one segment, and no pictures make none.
- A `hide`, `unhide` or `delete` with an unknown ID changes nothing, and names the first. A repeated
  ID counts once, and hiding a hidden picture succeeds.
- Changes take turns, but a merge only holds up the other kinds while it writes its result.

**Searches and `stats`**
- A search with no tags matches every visible picture. To search for a tag that starts with a dash,
  put it after `--`, or write `--without=-tag`.
- A tag that's repeated among a search's wanted tags, or among its unwanted ones, counts once, even
  in `--explain`'s line, and costs no more than reading it. A tag that's among both matches nothing.
- `--explain` keeps a search on one core. A `--count` of one tag only unpacks the blocks that hidden
  pictures or outdated entries fall in. A search that leaves out over 16 rare tags unpacks all their
  blocks.
- In `stats`, "pictures" and "hidden" leave out the outdated entries, while "tags" and "bytes"
  describe the file.

**Merges**
- A merge leaves out the segments that are added after it has begun.
- A merge drops the entries that were outdated in its segments when it began, and the tags that only
  they had. Those that become outdated while it runs stay so, until a later merge. If no picture
  remains, it writes no segment, but reports any damage in those that it would remove.
- The original order is the one that a merge would write if it didn't reorder: its segments end to
  end, oldest first, each in the order that it has now. Both orders leave out the dropped entries.
- From 131,072 pictures up, a part's rounds of swaps are tried on a sample, and one round then swaps
  all its pictures.
- A merge of one segment tries to renumber it again.
- A merge is refused, with "another merge finished first", if its segments were replaced by
  something that took no turn, such as an earlier version. So is one that would drop an entry that's
  no longer outdated, because an old manifest was put back. Neither changes anything.
- A segment holds at most 2^32 pictures, and a merge reads at most that many entries. A segment has
  to fit in memory to be added or merged, and its number map has to fit to be checked.

**Files and damage**
- A file counts as a segment if its name is a number of any size, with no leading zero, and then
  `.segment`.
- A folder with segments and no manifest is a damaged index. An old manifest is reported ahead of a
  missing segment or a fault in the input.
- While a segment that the manifest lists is missing, every change is refused as damage.
- Another segment's file under a segment's name counts as damaged, even if it's intact.
- A search only notices damage in the records that it reads.
- Until they've been merged, an earlier version's segments are known only by their counts and their
  range of IDs, and the first version's are slower. An earlier version reports an index that this
  one has changed as damaged.
