# Notes

## Rules that must always hold
1. Every source file is accounted for exactly once, as moved, identical, renamed, displaced or skipped.
2. The choice made closest to an item governs it.
3. A preview can't be applied if either tree has changed since it was made.
4. A preview's id always stands for the same plan, of the same trees, choices and destinations. Applying
   it does just what it showed, all at once or not at all.
5. Whatever the choices and destinations, a merge overwrites no file and loses none, from either tree.
6. An item that's moved or identical ends at the path that its closest destination gives, and an old path
   leads to where its item is now, however many merges later. There are two exceptions:
   - A merge may land an item at an old path, or make a folder there to hold a landing path. But a name
     that it makes up never takes one, and while an old path leads to a file, it puts another file there
     only if `prefer_source` governs that other file.
   - A folder that stays behind keeps its path. Deleting it breaks no link to it, so long as the folder
     that it was merged into still exists. Roots are left out of that, and so are merges that an earlier
     release applied.
7. Only a manager can merge or delete a tree, and only members can see or change one.
8. A manager can't remove one who was added later, and one who's been removed can't see or change
   anything.
9. Paging through a folder that isn't changing ends, and shows each item exactly once, by an old path
   as by the present one.
10. A download that overlaps a change gets the answer from before it, or the one from after.
11. An upload or a file's deletion whose condition fails, or a tree's deletion that's refused, changes
    nothing and makes no preview stale.
12. Neither an upload nor a deletion destroys a file that a merge put at its path while the request was
    under way.
13. Deleting a tree never takes a file with it. If an upload overlaps the deletion, at most one of the
    two succeeds, even if a new tree has taken the name by the time that the upload ends.
14. A large merge can be applied while others write.

## Other rules

### Names
- Names are compared byte by byte, so case and accents matter.
- A name can't be empty, `.` or `..`, or hold an ASCII control character. Names that could be read
  as `.` or `..`, such as `..;` or `a\..\b`, get 400 too, in a destination's `to` as in an address.
- A tree's name is up to 64 lower-case letters, digits, hyphens or underscores, and can't be changed.
- A name that a merge makes up gets a number if it's taken, as in `Displaced 2`. It's taken if either tree
  has it, even for an item that's been sent elsewhere, or if a landing path or a working old path of the
  target's is at or below it.

### Choices and destinations
- A source file is identical if the target's file at its landing path has the same SHA-256.
- Where a folder meets a file, the target's file is set aside if anything in the folder prefers the source,
  even if the folder's own choice prefers the target. `keep_both` renames the source's item, and what's in
  it goes along, unless that has a destination of its own. Folders that land at one file's path share one
  new name.
- A source file at an old link that's below one of the target's files is listed as an `old_link`, and
  its folder as a `folder_meets_file`. `keep_both` renames the folder, and the file goes along.
- A choice or a destination at a path that the source doesn't have gets 404. If its item is deleted
  later, it stays listed and can be cleared, and does nothing unless that path is used again.
- Folders merge too, even empty ones. What's in `Displaced` is ordinary files, which members can delete.

### Previews
- Any upload, deletion, new folder or applied merge changes a tree, even if it's then undone. Setting
  or clearing a choice or a destination makes a preview stale too. Changes in a third tree don't, even if
  they end a link that it steers around.
- Only a merge's latest preview is kept. Once that's applied, it stays as the merge's record, which keeps
  its trees' names, whatever has become of them.
- A preview is refused if a new path would be too long, or the target would have too many items. So a
  destination that makes a path too long is accepted, and it's the preview that's refused.
- A preview that an earlier release saved gets 409 when it's applied, if it would break rule 6.
- Applying a preview of over 10,000 items first holds back other writes for 2 s, so that those under
  way can finish. The folders above each destination count as items, whether or not they exist yet.

### Old paths
- An old path follows its item through later uploads too. A displaced file's leads to that same file, and
  not to the one that beat it. Once the item is deleted, the path is free again, and gets 404 unless it's
  a root.
- Until then, an old path is closed to its own kind of item, and a folder's to anything below it. So a
  file may take a moved folder's name, and a folder a moved file's, and both links work. A tree that has
  been merged whole takes no uploads, but can still be the target of a merge.
- A listing's redirect has the request's whole query if `limit` or `from` differs from its default,
  and otherwise has none. A download's never has one.
- If a folder stayed behind, and so did the one that it was merged into in a later merge, deleting both
  sends their links on to the third, whichever is deleted first.
- If two folders were merged into each other and both stayed behind, the first to be deleted leads to
  the other.
- A folder that stayed behind, and that a later merge takes away whole, is like any other that has moved.

### Trees and their roots
- The root's old path keeps a tree in use as any other does. So a tree that was merged whole stays for
  as long as the folder that its root became, even if it was empty.
- Deleting a tree deletes its root, so an old path that led to that root is free again. A new tree of that
  name doesn't bring it back, and its version starts at 0.
- A root whose old path leads nowhere answers as a new tree's does: making it gets 204, deleting it gets
  409 `root`, and it takes a choice or a destination. But until something is put in it, a merge from it
  has no items, and leaves no link.

### Uploads and members
- An upload's condition is judged before its body is read too, so a 412 then comes before a refusal
  for the member's quota. A tag without its quotes names no file, and If-Unmodified-Since is ignored.
- An upload or a deletion gets `just_merged` even if the merged file has since been replaced, or is the one
  that was there at first and has come back. An upload gets it even if that file has been deleted, and only
  once its whole body has arrived. It then stores nothing, so it isn't also judged by what's left of the
  member's quota.
- There's no quota on folders, since a manager chooses the members.
- Two managers who were both added by an earlier release rank by the times at which they were added,
  so the later of those can remove the other too.
