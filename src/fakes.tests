// Uploads for the tests that change a State directly, with no server.
import server/attachments { fake_file }
import ./state { State, Upload }
import ./writing

pub fn fake_upload(contents: Str) -> Upload {
  Upload { file: fake_file(contents), uploaded_at: Moment.epoch() }
}

// Returns false if it replaced a file's contents.
pub fn upload(edit state: State, tree: Str, path: Str, contents: Str) -> Bool {
  writing.put_file(edit state, tree, path, fake_upload(contents))
}
