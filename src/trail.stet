// A merge's choices or destinations may not fit in a request's memory. So as a list walks the
// source, it keeps only those that are at or above the item it has reached.
import server/store
import ./paths { covers }

// A table by merge and source path.
pub type Rows<V: Copy + Owned> = store.Table<(Text, Text), V>

pub type Trail<V: Copy + Owned> { end: Text? = none, pub readonly rows: Map<Text, V> = Map() }

pub fn Trail.new<V: Copy + Owned>() -> Trail<V> { Trail {} }

// Whether it has just the merge's rows that are at or above its end.
spec fn Trail.is_from(self, stored: Rows<V>, id: Str) -> Bool {
  every branch: Text {
    @rows.get(branch)
      == if @end is some(end) and covers(branch, end) { stored.row((id, branch)) } else { none }
  }
}

// It reads only the part of `path` that the last one didn't share, which in a walk is seldom much.
pub fn Trail.move_to(edit self, stored: Rows<V>, id: Str, path: Str) {
  claim @end == path
  claim if (old self).is_from(stored, id) { @is_from(stored, id) }

  @rows.retain((branch, _) => paths.is_at_or_below(path, branch))
  var branch = path
  while not (@end is some(end) and paths.is_at_or_below(end, branch)) {
    invariant covers(branch, path) and @end == old @end
    invariant if (old self).is_from(stored, id) {
      every other: Text {
        is_read = other.size > branch.size or (@end is some(last) and covers(other, last))
        @rows.get(other)
          == if covers(other, path) and is_read { stored.row((id, other)) } else { none }
      }
    }

    if stored.get((id, branch)) is some(row) { @rows[branch] = row }
    branch = paths.parent(branch) else break
  }

  @end = path
}
