// Uploads and deletions for the tests that change a State directly, with no server.
import server/attachments { fake_file }
import ./state { State, Upload }
import ./writing

pub fn fake_upload(contents: Str) -> Upload {
  Upload { file: fake_file(contents), uploaded_at: Moment.epoch() }
}

// Returns false if it replaced a file's contents.
pub fn upload(edit state: State, tree: Str, path: Str, contents: Str) -> Bool {
  write = writing.begin(state, tree, path)
  writing.put_file(edit state, write, fake_upload(contents))
}

pub fn delete_file(edit state: State, tree: Str, path: Str) {
  write = writing.begin(state, tree, path)
  writing.delete_file(edit state, write)
}
