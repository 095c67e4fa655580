// How a reply shows a file.
import json { Json }
import ./state { Item }

pub data FileView { size: Int, sha256: Text, uploaded_at: Moment }
pub FileView is Json

// Returns none for a folder.
pub fn file_view(item: Item) -> FileView? {
  item.upload.map(upload => FileView {
    size: upload.file.blob.size,
    sha256: upload.file.sha256,
    uploaded_at: upload.uploaded_at,
  })
}
