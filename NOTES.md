# Notes

## Open questions about the spec
None.

## Rules that must always hold
1. Renumbering never changes what a search prints.
2. A search prints the permanent ID of every visible picture that matches, once, and no other.
3. A picture that I hide stays hidden until I unhide it, even if I hide it during a merge.
4. A merge keeps the new order only if its files, with the number map, are smaller than with the
   original order, and the saving that it reports is the real one.
5. Once a command has succeeded, no crash, power cut or other command loses its change. A command
   that's interrupted makes all of its change or none.
6. A damaged file is reported, and never gives a wrong answer.
7. No command removes or overwrites a segment whose number is above the manifest's next one.
8. A sound index is never reported as damaged, whatever was interrupted or is running.

## Other rules
- An ID is a whole number from 0 to 2^64 - 1, in digits. `007` and `7` are the same picture.
- A tag is any UTF-8 text without ASCII whitespace, and is compared byte for byte, so `Cat` isn't
  `cat`. To search for one that starts with a dash, put it after `--`, or write `--without=-tag`.
- Only a line feed ends a line. A carriage return between two of a line's words, of which the ID is
  one, makes it a bad line. Elsewhere it counts as a space, and a vertical tab never does.
- An `add` reports its first bad line, and any one of that line's faults.
- Blank lines are skipped, a tag that's repeated on a line counts once, and a picture may have no
  tags. A search with no tags matches every visible picture.
- A tag that's repeated among a search's wanted tags, or among its unwanted ones, counts once, even
  in `--explain`'s line, and costs no more than reading it. A tag that's among both matches nothing.
- An `add` with a bad line, or an ID that's repeated or already in the index, adds nothing. A hidden
  picture's ID stays taken.
- A `hide` or `unhide` with an unknown ID changes nothing. Hiding a hidden picture succeeds.
- `init` refuses a folder that has a manifest or a segment. No other command makes an index. A
  folder with segments and no manifest is a damaged index.
- Hiding can be undone, so a merge keeps hidden pictures and their tags. Nothing deletes a picture
  or changes its tags.
- Segments only merge when the `merge` command is run.
- The original order is the one that a merge would write if it didn't reorder: its segments end to
  end, oldest first, each in the order that it has now.
- From 131,072 pictures up, a part's rounds of swaps are tried on a sample, and one round then swaps
  all its pictures.
- A merge of one segment tries to renumber it again. If both orders are the same size, the original
  is kept.
- Searches never wait. Changes take turns, but a merge only takes its turn to write its result, and
  leaves out the segments that were added after it began.
- If two merges share a segment, the one that finishes second is refused and changes nothing.
- A segment holds at most 2^32 pictures. It has to fit in memory to be added or merged, and its
  number map has to fit to be checked.
- A file counts as a segment if its name is a number of any size, with no leading zero, and then
  `.segment`. One with the manifest's next number is a leftover, which the next change removes or
  replaces. An old manifest is reported ahead of a missing segment or a fault in `add`'s input.
- While a segment that the manifest lists is missing, every change is refused as damage.
- Another segment's file under a segment's name counts as damaged, even if it's intact.
- An index that an earlier version wrote still works. Until they've been merged, its segments are
  known only by their counts and their range of IDs, and the first version's are slower. An earlier
  version reports an index that this one has changed as damaged.
- `--explain` keeps a search on one core. A `--count` of one tag only unpacks the blocks that hidden
  pictures fall in.
- A search only notices damage in the records that it reads.
