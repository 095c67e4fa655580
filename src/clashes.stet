// How an item in the source compares with what the target has at its landing path.
import json { Json }
import ./choices { Ruling }
import ./paths { Place }

// All that a merge needs to know about an item. Two files are the same if their hashes are.
pub type Content = folder | file(sha256: Text)

pub type Clash = identical | differing | file_meets_folder | folder_meets_file | old_link
pub Clash is Json

// Whether a file's old path in the target leads to any file but the source's at `path`.
pub fn leads_elsewhere(link: Place?, source: Str, path: Str) -> Bool {
  link is some((tree, to)) and (tree != source or to != path)
}

// Returns none if there's nothing to report: the path is free, or two folders just combine.
pub fn classify(source: Content, target: Content?, is_linked_elsewhere: Bool) -> Clash? {
  if target is none and source != :folder and is_linked_elsewhere { return :old_link }
  match (source, try target) {
    (:folder, :folder) => none
    (:folder, :file(_)) => :folder_meets_file
    (:file(_), :folder) => :file_meets_folder
    (:file(ours), :file(theirs)) => if ours == theirs { :identical } else { :differing }
  }
}

// Whether the manager has yet to settle this clash, given the choice that governs its path.
pub fn Clash.is_undecided(self, governed_by: Ruling?) -> Bool {
  self != :identical and governed_by is none
}

expect classify(each(:folder, :file("a")), none, false) is none
expect classify(:folder, none, true) is none
expect classify(:file("a"), none, true) == :old_link
expect classify(:folder, :folder, each(false, true)) is none
expect classify(:file("a"), :file("a"), each(false, true)) == :identical
expect classify(:file("a"), :file("b"), each(false, true)) == :differing
expect classify(:file("a"), :folder, each(false, true)) == :file_meets_folder
expect classify(:folder, :file("a"), each(false, true)) == :folder_meets_file
