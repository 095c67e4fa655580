# Notes

## Open questions about the spec
- **What is "displaced"?** Here it's a source file that lost a conflict, because the manager preferred
  the target. A source file that wins is "moved". The spec doesn't say what becomes of a loser, so
  no loser is deleted, from either side: it goes into a folder in the target.
- **Does "skip" cover files that don't clash?** Here it does, so a skipped branch stays whole in the
  source. The other choices only matter where there's a conflict.
- **Where does the old path of a displaced file lead?** Here, to that same file, and not to the one
  that beat it.
- **Who may see what?** The spec names only members and a manager. Here managers add the members,
  and every member can read and write every tree.

## Rules that must always hold
1. Every source file is accounted for exactly once, as moved, identical, renamed, displaced or skipped.
2. The choice made closest to an item governs it.
3. A preview can't be applied if either tree has changed since it was made.
4. Applying a preview does just what it showed, all at once or not at all.
5. A merge never loses a file, from either tree.
6. An old path leads to where its item is now, however many merges later.
7. Only a manager can merge, and only members can see or change a tree.
