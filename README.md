# Merging two folder trees

This is a file server for two departments that are combining their shared drives. Each drive is a *tree*
of folders and files, which is read and written over HTTP. Managers add the trees and the members, and
every member can upload, download and delete files in every tree.

A manager can merge one tree, the *source*, into another, the *target*. The server shows where the two
clash, and the manager chooses what happens there, for whole branches or for single items. The manager
previews the result before applying it. No file is lost, and a link to a file's old path still works.

## Starting the server

Build it, and start it with a name and a password for the first manager.

```sh
stet build
MANAGER_NAME=meg MANAGER_PASSWORD='a long password' tmp/main
```

It listens on 127.0.0.1:8080 and keeps its data in the folder data/, unless you set `HOST`, `PORT` or
`DATA`. If clients call it by a name, such as files.example.com, list that name in `HOSTS`.

## Running a merge

Run these in a second shell, against a server that has no trees yet. They need Python 3, and curl 7.82 or
later. The first lines log in, and give the trees sales and ops a different file at the same path.

```sh
url=http://127.0.0.1:8080
field() { python3 -c "import json, sys; print(json.load(sys.stdin)$1)"; }
token=$(curl -s $url/login --json '{"name":"meg","password":"a long password"}' | field '["token"]')
api() { route=$1; shift; curl -sL -w '\n' -H "Authorization: Bearer $token" "$url$route" "$@"; }

for tree in sales ops; do
  api /trees --json "{\"name\":\"$tree\"}"
  api /trees/$tree/files/docs/plan.txt -X PUT --data-binary "the $tree plan"
done
```

Propose the merge, and list its clashes. There's one, which says that `docs/plan.txt` is `differing`.

```sh
merge=$(api /merges --json '{"source":"sales","target":"ops"}' | field '["id"]')
api /merges/$merge/clashes
```

Choose to keep both sides of any conflict in `docs`, and make a preview. It shows that the source's file
will be renamed to `docs/plan (from sales).txt`. Nothing has moved yet.

```sh
api /merges/$merge/choices/docs -X PUT --json '{"choice":"keep_both"}'
preview=$(api /merges/$merge/previews -X POST | field '["preview"]["id"]')
api /merges/$merge/previews/$preview/items
```

Apply the preview. That would be refused if a tree, a choice or a destination had changed since it was
made. The file's old path is then redirected to its new one, so the last line prints `the sales plan`.

```sh
api /merges/$merge/previews/$preview/apply -X POST
api /trees/sales/files/docs/plan.txt
```

A merge is always of two whole trees. To merge just one branch, choose `skip` for the root, and make
another choice for that branch.

### Sending a branch to another place

Suppose that the folder which hr calls `Finance` is the one that ops calls `Accounts`. Nothing clashes, so
a merge would leave two copies of each file. The list of copies shows where the branch belongs, which is
that `Finance/1.pdf` has a copy at `Accounts/1.pdf`.

```sh
api /trees --json '{"name":"hr"}'
api /trees/hr/files/Finance/1.pdf -X PUT --data-binary one
api /trees/ops/files/Accounts/1.pdf -X PUT --data-binary one
merge=$(api /merges --json '{"source":"hr","target":"ops"}' | field '["id"]')
api /merges/$merge/copies
```

Give the branch a *destination*. The list of copies is then empty, and the file is listed as `identical`
to the one where it lands.

```sh
api /merges/$merge/destinations/Finance -X PUT --json '{"to":"Accounts"}'
api /merges/$merge/copies
api /merges/$merge/clashes
```

## What a merge does with a source file

An item's *landing path* is the `to` of the closest destination at or above it, followed by the rest of
its own path. With no destination, it's the item's own path. Either path of a destination may be the
root's, and `to` needn't exist. Choices are made on the source's paths, and an item follows its closest
choice and its closest destination independently.

| Closest choice | Its landing path is free | The target has the same file | It conflicts |
|-|-|-|-|
| none | moved | identical | no preview is made |
| `keep_both` | moved | identical | renamed, as in `plan (from sales).txt` |
| `prefer_source` | moved | identical | moved, and the target's item goes to `Displaced/TARGET/PATH` |
| `prefer_target` | moved | identical | displaced, to `Displaced/SOURCE/PATH` in the target |
| `skip` | skipped | skipped | skipped |

Skipped files stay in the source, whether or not they clash, and can be merged later. All the others leave
it. A moved or identical file ends at its landing path, and a renamed one's name is made from that. A file
that loses a conflict is never deleted, but goes to the folder `Displaced` in the target. Its PATH there is
the one that it had in its own tree. Missing folders are made, and folders that land at one path combine.

Leaving skipped items aside, it's a `collision` if a file would land at the root, or at or above another
item's landing path, or if an item's closest destination is below one of the target's files. Change the
destination, or `skip` an item that's involved. No other choice settles it.

A source file also conflicts if the target has no item at its landing path, but that's an old path which
still leads to another file, whatever the two hold. The clash is an `old_link`, and its `leads_to` has
the `tree` and `path` where the link leads now. With `prefer_source`, the file takes the link over and
nothing is set aside. Any other choice leaves the link as it was. Folders still combine, so a folder
that lands at a folder's old path, or is made there to hold a landing path, takes it with no choice.

## Routes

`PATH` may have slashes. The root's path is empty, as in `/trees/ops/folders/`. A list takes `limit`
(up to 1,000) and `from`, which is the `next` of the page before. An error is
`{"error": code, "message": …}`, with a `tree` and a `path` if it's about one item.

| Route | Who | What it does |
|-|-|-|
| `POST /login` | anyone | Takes `name` and `password`, and returns a bearer `token` |
| `POST /logout`, `PUT /password` | member | The second takes `password` and `new_password` |
| `POST`, `GET /members`, `DELETE /members/ID` | manager | Adds a member by `name` and `password`, lists them, or removes one |
| `POST /trees` | manager | Adds a tree by `name` |
| `GET /trees` | member | Lists the trees |
| `DELETE /trees/TREE` | manager | Deletes an empty tree, or fails with 409 `not_empty`, or else `in_use` |
| `PUT`, `GET`, `DELETE /trees/TREE/files/PATH` | member | Uploads the body, making any folders above it, downloads or deletes |
| `PUT`, `GET`, `DELETE /trees/TREE/folders/PATH` | member | Makes a folder, lists it, or deletes an empty one |
| `POST /merges`, `DELETE /merges/ID` | manager | Proposes to merge `source` into `target`, or withdraws that |
| `GET /merges`, `GET /merges/ID` | member | Shows merges, each with its latest preview's counts, and whether that `is_stale` |
| `GET /merges/ID/clashes` | member | Lists what's `identical`, `differing`, `file_meets_folder`, `folder_meets_file` or `old_link`, each with the source's `path` and where it `lands_at`. Filter by `kind`, or `undecided=true` |
| `GET /merges/ID/copies` | member | Lists each source file whose contents the target has, but not at its landing path. `copy_at` is the first path that has them. Empty files are left out |
| `PUT`, `DELETE /merges/ID/destinations/PATH` | manager | Sends a source item and all below it `to` another path in the target, or clears that |
| `GET /merges/ID/destinations` | member | Lists the destinations |
| `PUT`, `DELETE /merges/ID/choices/PATH` | manager | Sets or clears the `choice` for a source item and all below it |
| `GET /merges/ID/choices` | member | Lists the choices |
| `POST /merges/ID/previews` | manager | Makes a preview, or fails with 409 `collision`, or else `undecided` if a conflict has no choice |
| `GET /merges/ID/previews/ID/items` | member | Lists each source item's outcome, new path and governing choice. Filter by `outcome` |
| `GET /merges/ID/previews/ID/set-aside` | member | Lists the target's items that give way |
| `POST /merges/ID/previews/ID/apply` | manager | Applies it, or fails with 409 `stale_preview` |

## Old paths

Once a merge has moved an item, a `GET` of its old path gets a 307 redirect to wherever the item is now.
A write to that path gets 409 `moved`. Once a root's old path leads nowhere, it's an empty root again, as
in a new tree.

A listing's redirect keeps its `limit` and `from`, so a folder can be paged through by its old path. If a
listing was under way when a merge was applied, begin it again, since its `from` may repeat or miss items.

A folder that's given a new path also *stays behind* if something in it is skipped, and is still an ordinary
folder. Once it's deleted, its path and the old paths that led to it lead to the folder that the latest
such merge showed, wherever that is now. If that one has been deleted, or merged back into this one, they
get 404 and are free. This doesn't go for a root, or for a merge that an earlier release applied.

## Saving without overwriting someone else's work

Uploading and deleting a file honor `If-Match` and `If-None-Match`, so a save needn't overwrite someone
else's. A condition is judged as the change is saved, and gets 412 `bad_condition` if it fails. The
other refusals come first, such as 409 `moved`. Folders and trees ignore those headers.

A file's tag is its SHA-256 in quotes, so take it from a listing or an upload's reply, or hash what you
downloaded. **A download's `ETag` isn't that tag, and gets 412 in `If-Match`.** The server's library
chooses it, and it only works for downloading again.

If a merge puts a file at an upload's path while the upload is under way, or is waiting for a large
merge, the upload gets 409 `just_merged` and changes nothing. Look at that file, and send the upload again
if it should still replace it. The other refusals come first, 412 included. Where the target's own file
stays, as with an identical one, the upload goes ahead. Deleting a file follows the same rule.

## Deleting a tree

A manager can delete a tree that's empty, if nothing needs it. The deletion gets 409 `not_empty` if the
tree has any file or folder but its root. Otherwise it gets 409 `in_use` if a merge that hasn't been applied
has the tree as its source or target, so withdraw that first. **A tree is also `in_use` while one of its
old paths leads to another tree,** as after it has been merged away, and the error then has that `path`.

A deleted tree answers as one that never existed, and its name is free. An upload to it that was under
way gets 404, even if a new tree has the name by then.

## Replacing a manager

Managers come only from `MANAGER_NAME` and `MANAGER_PASSWORD`, and starting with a new name adds another.
**`MANAGER_PASSWORD` counts only when a name is first used.** Starting with that name again doesn't change
its password, or bring back a manager who's been removed.

A manager can remove any manager who was added earlier, and gets 403 `outranked` for a later one or for
themselves. So if one has left, or their password is lost or has leaked:

1. Restart with a `MANAGER_NAME` that no manager has had and no member has, and a `MANAGER_PASSWORD`.
2. Log in as the new manager, and find the old one's `id` in `GET /members`.
3. Send `DELETE /members/ID`. As for any member, that ends their access, and their files and merges stay.

A manager chooses each member's first password, so also remove any member whose password they may know.

## Limits

- A file may have 4 GiB, a path 1,024 bytes and 64 names, and a tree 100,000 files and folders. One
  member's uploads may come to 1 TiB and a million files.
- Applying a merge of a full tree took 8 to 9 s, or 21 to 28 s with the longest paths. Other writes and
  logins wait for it, and reads don't. The store drops a change that keeps another waiting for 10 s, so a
  large merge holds new writes back until it's done. If one slips past, the merge may get 503 and change
  nothing, and can be applied again.
- There's no limit on destinations. With one, and a choice, on every item of a full tree of the longest
  paths, a page of clashes or copies took up to 1 s, a preview 7 to 10 s, and applying it 28 s.
- An applied merge's record is never freed. It lists the whole source, even what was skipped, and takes
  about 9 MB of memory for a source of 99,000 files. So merging a large tree a branch at a time adds up.
- After a merge of that many identical files, whoever uploaded the source's copies may wait or get 503 on
  uploads for a while, until those copies are gone from the disk. Waits of 7 to 24 s have been seen. Other
  members aren't held up.
- A request with `Range` gets the whole file unless `If-Range` comes with it, so `curl -C -` can't resume
  a download.

## What's proved

These statements are proved for every input. The proofs are about calls that don't panic, and take the
server's and the store's libraries on trust. The statements about every route, and the one on versions, are
proved of the routes themselves. The others are proved of the functions that the routes call.

### Plans

A *plan* is what a preview shows: each source item's outcome and new path, and what's set aside.

- Each source item has exactly one outcome: the one in the table above, for its closest choice. Each of
  the five counts is the number of files with that outcome.
- A moved or identical item is given its landing path.
- A plan is refused for a collision just if there is one, and the refusal names an item that's involved.
  With no destinations, there's none.
- Otherwise it's refused just if a conflict has no choice, which is just when a clash is undecided.
- A source file takes over a link to another file only if `prefer_source` governs it.
- A target's item is set aside just if it, or a folder above it, is in the way of something that's moved.
- Nothing is put on or below a file that stays, except an identical file on its twin. That twin is never
  set aside.
- No two items get the same path, except folders that land together, and nothing is put below a file.
- The path that's made up for a renamed, displaced or set-aside item is free. It's in neither tree, isn't
  a working old path or below one of the target's files, and has no landing path at or below it. A folder
  that's made for it takes no working old path either, unless that folder holds a landing path.
- An item that has the same outcome as its folder keeps its place inside it. That's the folder that it
  lands in, or if they're displaced, the one that it was in.

Some of those take it that the source and the target are two different trees with no slash in their
names, that every item but the root is in a folder, and that no path begins with a slash. The server
checks those things as it runs.

### Previewing and applying

- A preview is planned from just the stored items, links, choices and destinations. Saving it stores the
  whole plan, with nothing left of the one before.
- Applying goes ahead just if the preview that's named is the merge's latest, isn't stale, and hasn't
  been applied.
- Any change to a tree, or to a merge's choices or destinations, raises its version, and no version falls
  while its tree or merge exists. No route can mark a merge as applied unless the versions of its source,
  its target and its choices and destinations are still the preview's. Nor can one give it another source
  or target.
- Applying takes every file that isn't skipped out of the source, and puts each moved, renamed,
  displaced or set-aside file where the preview showed. What the preview doesn't move stays as it is.

### Uploading and deleting

- A tree's deletion goes ahead just if the tree exists, has nothing but its root, is in no open merge,
  and has no old path that leads to another tree. It removes no file, and leaves other trees' items and
  versions as they were.
- A file is uploaded or deleted only if its conditions are judged to hold at that moment, and no merge that
  the request hadn't seen has noted a file at its path.
- An upload that's refused changes nothing, and nor does a refused deletion of a file, a folder or a tree.

### Every route

- All routes but `POST /login` and `GET /healthz` need a signed-in caller, and those under `/members` need a
  manager.
- A manager removes another only if they outrank them. A higher rank does that, nobody outranks themselves,
  and no two outrank each other.
- Only a manager can delete a tree, or change a merge, its choices, its destinations or its preview.
  Nobody can change a merge once it's applied.
- Each route that writes first waits for its turn, or pauses the others to apply a large merge. An upload
  waits only before its body is read, so one that's already under way isn't held back.

## What's checked on every change

These aren't proved. The server checks them as it runs, and refuses a change that would break one.

- Applying a merge puts every file and folder where its preview showed, with the same contents, and
  records its old path, or for a folder that stays behind, what it's to join. It touches nothing else,
  and adds only the folders that hold what it moved. It puts no file over another, and notes each path
  at which it puts one.
- Deleting a folder that stayed behind sends its links to the folder that it's to join, if that's still
  there and hasn't become part of it.
- A preview can be replaced by one with a new id, but never edited.
- The record of an old path can't be changed or dropped until a later item has had that path. Apart
  from that deletion, only a merge can give an item's present or old path to another of its kind, and
  only at or above a landing path. A file's old path goes to another file only if `prefer_source` governs
  that one.
- Every item but the root is in a folder, no tree is too large, and only a manager adds one.
- The rank that a manager is given is the highest, and never changes.
- A tree that's deleted was empty, and leaves no item, open merge or working old path under its name.

## What's only tested

The proofs depend on these jobs, or stop short of them.

- **Routes.** It's only tested that a route passes on the right request, gives the right error for a refusal,
  saves what goes ahead, and shows the right things in its reply.
- **Old paths.** Finding where an old path leads is only tested, though the proofs about links and about
  deleting a tree depend on it. So are redirects and paging.
- **Merges.** The lists of clashes and copies, the limits on a preview and the spelling of new names are only
  tested. So is it that skipped items never collide, that a file's SHA-256 is what stands for its contents,
  and that other writes wait for as long as a large merge lasts.
- **Writes.** It's only tested that `If-Match` and `If-None-Match` are judged as HTTP says, that a request
  notes which merges it has seen before it waits, and that an upload fails if its tree is deleted meanwhile.
  So are the other refusals of uploads, new folders and deletions of items.
- **Members.** Signing in and out is only tested. So is it that each new manager is given a rank, that those
  whom an earlier release added rank in their order, and that removing someone ends their access.

The tests compare random writes, deletions and merges with a plain model, which works out each refusal,
name and old path for itself. They do the same for the server's lists of clashes and copies, for its
previews, and for slow uploads that race with random merges. They page through folders by old and present
paths, and try each kind of rival change at every stage of a merge and during a guarded upload. They also run
the whole server through a sample of races, crashes and disk faults.

`stet prove --thorough` checks the proofs, and `stet test --thorough --scripts` runs the tests. The script
slow/largest.py is run by hand. It tries the limits and a destination on every item, and applies the largest
merges while a member writes.
