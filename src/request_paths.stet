// Reads the paths that a client sends.
import error
import server/http { Rest }
import ./paths

// Returns the path at the end of a request's address, or fails with 400.
pub fn path_in(rest: Rest) -> Str {
  check_path(rest.text)
  rest.text
}

pub fn check_path(path: Str) {
  if not paths.is_valid(path) {
    fail error.bad_request(
      "A path has at most {paths.max_bytes} bytes and {paths.max_depth} names, and a name can't be empty, . or .., or hold a control character.",
      code: "bad_path",
    )
  }
}
