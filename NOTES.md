# Notes

## Open questions about the spec
- Should deleting a file get 409 `just_merged` too? Only uploads were asked for. But a deletion that
  waits for a large merge would destroy a file that the merge had put at its path, so it's refused in
  the same way.

## Rules that must always hold
1. Every source file is accounted for exactly once, as moved, identical, renamed, displaced or skipped.
2. The choice made closest to an item governs it.
3. A preview can't be applied if either tree has changed since it was made.
4. Applying a preview does just what it showed, all at once or not at all.
5. A merge never loses a file, from either tree.
6. An old path leads to where its item is now, however many merges later, unless a merge has landed an
   item there, or made a folder there to hold a landing path. A name that a merge makes up never takes
   one. While an old path leads to a file, a merge puts another file there only if `prefer_source`
   governs that other file.
7. Only a manager can merge, and only members can see or change a tree.
8. Paging through a folder that isn't changing ends, and shows each item exactly once, by an old path
   as by the present one.
9. A preview's id always stands for the same plan, of the same trees, choices and destinations.
10. A download that overlaps a change gets the answer from before it, or the one from after.
11. An upload or a deletion whose condition fails changes nothing, and makes no preview stale.
12. A large merge can be applied while others write.
13. An item that's moved or identical ends at the path that its closest destination gives, and its old
    path then leads there, unless it's a folder that stays behind.
14. Whatever the destinations, a merge overwrites no file and loses none.
15. A merge with no destinations lands every item at its own path, and never has a collision.
16. Only a manager can delete a tree.
17. Deleting a tree never takes a file with it. If an upload overlaps the deletion, at most one of the
    two succeeds, even if a new tree has taken the name by the time that the upload ends.
18. A deletion of a tree that's refused changes nothing, and makes no preview stale.
19. An upload never replaces a file that a merge put at its path while the upload was under way.
20. A manager can't remove one who was added later, and one who's been removed can't see or change
    anything.
21. Deleting a folder that stayed behind breaks no link to it, so long as the folder that it was merged
    into still exists. Roots are left out, and so are merges that an earlier release applied.

## Other rules
- Managers add the members, and every member can read and write every tree.
- A merge is of two whole trees. To merge one branch, skip the root and make a choice on the branch.
- A source file is identical if the target's file at its landing path has the same SHA-256. Names are
  compared byte by byte, so case and accents matter.
- A name can't be empty, `.` or `..`, or hold an ASCII control character. Names that could be read
  as `.` or `..`, such as `..;` or `a\..\b`, get 400 too, in a destination's `to` as in an address.
  A tree's name is up to 64 lower-case letters, digits, hyphens or underscores.
- A source file is "displaced" if it lost a conflict, because the manager preferred the target. One
  that wins is "moved". No loser is deleted, from either side: it goes into a folder in the target.
- The old path of a displaced file leads to that same file, and not to the one that beat it.
- `skip` covers files that don't clash too, so a skipped branch stays whole in the source. The other
  choices only matter where there's a conflict.
- Choices are made on the source's items, and each follows its own closest one. So where a folder
  meets a file, the target's file is set aside if anything in the folder prefers the source, even if
  the folder's own choice prefers the target.
- A source file at an old link that's below one of the target's files is listed as an `old_link`, and
  its folder as a `folder_meets_file`. `keep_both` renames the folder, and the file goes along.
- Changes in a third tree don't make a preview stale, even if they end a link that it steers around.
- A preview that an earlier release saved gets 409 when it's applied, if it would break rule 6.
- A choice or a destination at a path that the source doesn't have gets 404. If its item is deleted
  later, it stays listed and can be cleared, and does nothing unless that path is used again.
- Folders merge too, even empty ones. A folder stays in the source if anything in it is skipped.
- If a folder stayed behind, and so did the one that it was merged into in a later merge, deleting both
  sends their links on to the third, whichever is deleted first.
- If two folders were merged into each other and both stayed behind, the first to be deleted leads to
  the other, as rule 21 asks.
- A folder that stayed behind, and that a later merge takes away whole, is like any other that has moved.
- Where a folder meets a file, `keep_both` renames the source's item, and what's in it goes along,
  unless that has a destination of its own. Folders that land at one file's path share one new name.
- A name that a merge makes up gets a number if it's taken, as in `Displaced 2`. It's taken too while
  an old path of the target's, at or below it, still leads to an item, or a landing path is at or
  below it. What's in `Displaced` is ordinary files, which members can delete.
- A made-up name avoids a source path even if its item has been sent elsewhere. If the source's
  `Displaced` is sent to `Old`, the losers still go to `Displaced 2`.
- Any upload, deletion, new folder or applied merge changes a tree, even if it's then undone. Setting
  or clearing a choice or a destination makes a preview stale too.
- Only a merge's latest preview is kept. Once that's applied, it stays as the merge's record.
- Applying a preview of over 10,000 items first holds back other writes for 2 s, so that those under
  way can finish. The folders above each destination count as items, whether or not they exist yet.
- A preview is refused if a new path would be too long, or the target would have too many items. So a
  destination that makes a path too long is accepted, and it's the preview that's refused.
- An old path follows its item through later uploads and merges. Once the item is deleted, the path
  is free again, and gets 404 unless it's a root. Until then, a file's old path takes no file, and a
  folder's takes no folder and nothing below it. So a tree that has been merged whole takes no uploads.
  It can still be the target of a merge.
- An old path is closed only to its own kind of item. So a file may take a moved folder's name, and a
  folder a moved file's, and both links work.
- There's no quota on folders, since a manager chooses the members.
- A listing's redirect has the request's whole query if `limit` or `from` differs from its default,
  and otherwise has none. A download's never has one.
- An upload's condition is judged before its body is read too, so a 412 then comes before a refusal
  for the member's quota. If-Unmodified-Since is ignored.
- An upload gets `just_merged` even if the merged file has since been replaced or deleted, or is the one
  that was there at first and has come back. It's refused only once its whole body has arrived. It then
  stores nothing, so it isn't also judged by what's left of the member's quota.
- A tag without its quotes names no file.
- The root's old path keeps a tree in use as any other does. So a tree that was merged whole stays for
  as long as the folder that its root became, even if it was empty.
- Deleting a tree deletes its root, so an old path that led to that root is free again, as for any
  folder. A new tree of that name doesn't bring it back.
- A root whose old path leads nowhere answers as a new tree's does: making it gets 204, deleting it gets
  409 `root`, and it takes a choice or a destination. But until something is put in it, a merge from it
  has no items, and leaves no link.
- A new tree's version starts at 0, even if its name has been used before. The record of an applied
  merge keeps its trees' names, whatever has become of them.
- Trees can't be renamed. A removed member's files stay.
- Two managers who were both added by an earlier release rank by the times at which they were added,
  so the later of those can remove the other too.
