# Notes

## Open questions about the spec
- **Is hiding permanent?** The spec doesn't say. Here it can be undone, so a merge keeps hidden
  pictures and their tags. Nothing deletes a picture or changes its tags.
- **What is the "original order"?** Here it's the order that the merge would write if it didn't
  reorder: its segments end to end, oldest first, each in the order that it has now.
- **When do segments merge?** Only when the `merge` command is run.

## Rules that must always hold
1. Renumbering never changes what a search prints.
2. A search prints the permanent ID of every visible picture that matches, once, and no other.
3. A picture that I hide stays hidden until I unhide it, even if I hide it during a merge.
4. A merge keeps the new order only if its files, with the number map, are smaller than with the
   original order, and the saving that it reports is the real one.
5. Once a command has succeeded, no crash, power cut or other command loses its change. A command
   that's interrupted makes all of its change or none.
6. A damaged file is reported, and never gives a wrong answer.
