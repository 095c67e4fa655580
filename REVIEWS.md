# Reviews

## 2027-01-07, at a399fa3

Two small bugs. Neither loses data or gives a wrong file.

### Bugs
1. **An upload at the root gets 500, once the root's old path has been freed.**
   - Input: add the trees `a` and `b`, and upload `f` to `a`. Merge `a` into `b` with the root sent to
     `Archive`. Delete `Archive/f` and `Archive` from `b`. Then `PUT /trees/a/files/`, with any body.
     It also happens if an empty `a` is merged into an empty `b`, and `b` is then deleted.
   - Right answer: a 4xx refusal, since a file can't be a tree's root. The same request gets 409
     `in_the_way` before the merge, and 409 `moved` after it, until `Archive` is deleted.
   - What it did: 500 `internal`, and the log said "State.rules rejected a change: every item but the
     root is in a folder". Nothing was saved.
2. **A merge with very many long destinations can't list its clashes or copies.**
   - Input: a source of 99,930 files, each at a path of about 985 bytes. Give 60,000 of them a
     destination of that length. Then `GET /merges/ID/clashes?limit=1`, or `copies?limit=1`.
   - Right answer: 200 and a page. The paths and the tree are within the limits, README.md says that
     there's no limit on destinations, and every one was accepted.
   - What it did: 507 `over_memory`, with "ask for less at a time", though the page was of one item.
     50,000 worked, except that the clashes failed there too when every file had its own choice.
     Few managers would get near this size.

### For the owner to decide
README.md or NOTES.md gives most of these, and each was seen.
- **A tree that was merged away can't be deleted, or used.** Merge the empty, mistyped `oops` into `ops`.
  Deleting `oops` then gets 409 `in_use`, with no proposal to withdraw, and it stays in every list. The
  ticket would delete it. This is the open question in NOTES.md.
- **A manager can't be shut out.** Another manager who removes them gets 403 `outranked`. After a restart
  with a new `MANAGER_PASSWORD`, the old password still works and the new one doesn't. So a manager who
  has left, or whose password has leaked, can still read every tree and apply merges.
- **The usual ways to guard a save don't work.** A download's `ETag` gets 412 in `If-Match`, though the
  file hasn't changed. `If-Unmodified-Since` with a date in 2001 is ignored, and the file is replaced.
- **A folder's old link can be taken with no clash.** After `a`'s `HR` has moved to `b`, a merge that
  lands a file at `HR/x.txt` in `a` needs no choice. The old link to `HR` then lists just `x.txt`.
- **Identical files become one, even empty ones.** When one department then replaces its file, the other's
  old link gives the new contents.
- **A listing that's under way when a merge is applied starts again, with no warning.** Its next page
  gets 200, and repeats items.
- **A tree can be listed while its root gets 404.** That's `a` in bug 1, until something is put in it.

### What else was tried, and held
- 35,000 random merges through the built server, among three trees at a time, with choices, destinations,
  deletions of items and trees, and 150 kills. Each was checked against its preview, and every old path
  was followed after each.
- 3,400 odd names, through uploads, destinations, renaming, paging and redirects.
- Strangers and members on managers' routes, a member removed during an upload, and repeated
  idempotency keys. Uploads that were cut short, partial or compressed were refused.
- Races: 400 guarded saves by 8 callers, and 300 each of an upload against a tree's deletion and against
  two applies of one preview.
- Full trees of the longest paths, applied while slow uploads kept arriving. Each took 11 to 12 s, or
  26 s on a loaded machine, and none got the 503 that README.md warns of. A kill partway changed nothing.
- Damaged or shortened contents on disk get 503. A journal that's cut short opens at its last whole
  change, and logs that. A second server on the same data is refused, and data behind a link opens.

Not tried: a 4 GiB file, the members' quotas, a full disk, and data from an earlier release.

## 2027-01-07, at e6b9b50

No new bug. This looked where the review above didn't. The code hasn't changed since, so its two bugs stand.

### For the owner to decide
Each was seen.
- **After a merge of many identical files, whoever uploaded the source's copies can't upload for a while.**
  With 99,000 of them, that member's next upload, to a third tree, waited 9 to 13 s. After three such
  merges in a row, on a server with a million files, four uploads each got 503 after 20 s, and one worked
  after 95 s in all. Other members weren't held up. The server's library holds off a member until their
  freed files are gone from the disk, so it isn't counted as a bug.
- **Merging branch by branch fills memory, and nothing frees it.** Each merge's record lists the whole
  source, skipped items too, and can't be deleted. With 99,000 files, taken 500 at a time by skipping the
  root, each took about 9 MB. Under `STET_MEMORY=1G`, the 80th preview got 503, though the server had
  needed only 73 MB before the first. A full tree of the longest paths takes 235 MB a merge.
- **An upload that's under way can replace a file that a merge has just moved.** Begin uploading `plan` to
  `d`, which has none. Merge `c`, which has a `plan`, into `d`: no clash. The upload then ends with 200, and
  `c`'s contents are gone. With `If-None-Match: *` it gets 412, and the file is kept.
- **One skipped file costs its folder the old link.** Skip just `docs/.DS_Store`. The preview shows `docs`
  as moved, but its old path lists only that file, and still takes uploads. Once it's emptied and deleted,
  that path gets 404. The links to what was in it work. Rule 13 allows this.
- **Names that differ only in case, or in how an accent is encoded, don't clash.** `Docs` and `docs`, or two
  spellings of `café.txt`, end up side by side. Many desktops can't hold both.
- **`curl -C -` can't resume a download,** and fails with error 33. A download says `Accept-Ranges: bytes`,
  but a `Range` gets the whole file unless `If-Range` comes with it.

### What else was tried, and held
- Data from three earlier releases (f17d150, ffb2fd6, 397464a), opened after a kill. Over 14,000 addresses
  from each answered as before. Their open previews did what they showed, or got the 409 that NOTES.md
  gives, and could be made again. Going back to the earlier release is refused, and harms nothing.
- A 4 GiB file, with a length and in chunks. One byte more gets 413. A slow download of it was whole, though
  the file was merged and deleted meanwhile. A removed member's download was cut off within 30 s.
- A member's million files: one more gets 507, replacing one works, and deleting one makes room. Their
  files outlast their removal and a restart.
- A disk that refuses writes, by a limit on file size: uploads and applying get 507, and reads go on. Once
  the limit was lifted, the same preview applied, with no restart.
- Full trees of the longest paths while a member writes: four previews at once, 40 readers, a manager who
  hangs up during an apply, and five merges back and forth. No write failed.
- Paging by old and present paths of over 1,000 bytes that need escaping, 30,000 damaged or misplaced
  cursors, odd ids and JSON, and a download resumed after its file was replaced.

Not tried: the 1 TiB quota, a disk that's really full, and backups.
