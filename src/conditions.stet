// What an upload or a deletion asks of its file, by If-Match and If-None-Match.

// Each header is none if it wasn't sent.
pub data Conditions { if_match: List<u8>? = none, if_none_match: List<u8>? = none }

// Judges the headers. `sha256` is none if there's no file. The library's `check_preconditions`
// would also refuse a long list of tags, and a new file that's sent with If-Unmodified-Since.
pub fn Conditions.hold(self, sha256: Str?) -> Bool {
  hash = sha256 else return @if_match is none
  (strong, weak) = ("\"{hash}\"", "W/\"{hash}\"")
  if @if_match is some(header) and not names_any(header, [strong]) { return false }
  not (@if_none_match is some(header) and names_any(header, [strong, weak]))
}

// A comma inside some other tag splits it, but neither piece can then be one of `tags`.
fn names_any(header: [u8], tags: [Text]) -> Bool {
  header.cut(',').0.trim() == "*"
    or header.split(',').any(entry => tags.any(tag => entry.trim() == tag))
}
