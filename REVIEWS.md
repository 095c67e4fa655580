# Reviews

## 2027-01-07, at a399fa3

Two small bugs. Neither loses data or gives a wrong file.

### Bugs
1. **An upload at the root gets 500, once the root's old path has been freed.**
   - Input: add the trees `a` and `b`, and upload `f` to `a`. Merge `a` into `b` with the root sent to
     `Archive`. Delete `Archive/f` and `Archive` from `b`. Then `PUT /trees/a/files/`, with any body.
     It also happens if an empty `a` is merged into an empty `b`, and `b` is then deleted.
   - Right answer: a 4xx refusal, since a file can't be a tree's root. The same request gets 409
     `in_the_way` before the merge, and 409 `moved` after it, until `Archive` is deleted.
   - What it did: 500 `internal`, and the log said "State.rules rejected a change: every item but the
     root is in a folder". Nothing was saved.
2. **A merge with very many long destinations can't list its clashes or copies.**
   - Input: a source of 99,930 files, each at a path of about 985 bytes. Give 60,000 of them a
     destination of that length. Then `GET /merges/ID/clashes?limit=1`, or `copies?limit=1`.
   - Right answer: 200 and a page. The paths and the tree are within the limits, README.md says that
     there's no limit on destinations, and every one was accepted.
   - What it did: 507 `over_memory`, with "ask for less at a time", though the page was of one item.
     50,000 worked, except that the clashes failed there too when every file had its own choice.
     Few managers would get near this size.

### For the owner to decide
README.md or NOTES.md gives most of these, and each was seen.
- **A tree that was merged away can't be deleted, or used.** Merge the empty, mistyped `oops` into `ops`.
  Deleting `oops` then gets 409 `in_use`, with no proposal to withdraw, and it stays in every list. The
  ticket would delete it. This is the open question in NOTES.md.
- **A manager can't be shut out.** Another manager who removes them gets 403 `outranked`. After a restart
  with a new `MANAGER_PASSWORD`, the old password still works and the new one doesn't. So a manager who
  has left, or whose password has leaked, can still read every tree and apply merges.
- **The usual ways to guard a save don't work.** A download's `ETag` gets 412 in `If-Match`, though the
  file hasn't changed. `If-Unmodified-Since` with a date in 2001 is ignored, and the file is replaced.
- **A folder's old link can be taken with no clash.** After `a`'s `HR` has moved to `b`, a merge that
  lands a file at `HR/x.txt` in `a` needs no choice. The old link to `HR` then lists just `x.txt`.
- **Identical files become one, even empty ones.** When one department then replaces its file, the other's
  old link gives the new contents.
- **A listing that's under way when a merge is applied starts again, with no warning.** Its next page
  gets 200, and repeats items.
- **A tree can be listed while its root gets 404.** That's `a` in bug 1, until something is put in it.

### What else was tried, and held
- 35,000 random merges through the built server, among three trees at a time, with choices, destinations,
  deletions of items and trees, and 150 kills. Each was checked against its preview, and every old path
  was followed after each.
- 3,400 odd names, through uploads, destinations, renaming, paging and redirects.
- Strangers and members on managers' routes, a member removed during an upload, and repeated
  idempotency keys. Uploads that were cut short, partial or compressed were refused.
- Races: 400 guarded saves by 8 callers, and 300 each of an upload against a tree's deletion and against
  two applies of one preview.
- Full trees of the longest paths, applied while slow uploads kept arriving. Each took 11 to 12 s, or
  26 s on a loaded machine, and none got the 503 that README.md warns of. A kill partway changed nothing.
- Damaged or shortened contents on disk get 503. A journal that's cut short opens at its last whole
  change, and logs that. A second server on the same data is refused, and data behind a link opens.

Not tried: a 4 GiB file, the members' quotas, a full disk, and data from an earlier release.
