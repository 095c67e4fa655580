// How an item in the source compares with what the target has at the same path.
import json { Json }
import ./choices { Ruling }

// All that a merge needs to know about an item. Two files are the same if their hashes are.
pub type Content = folder | file(sha256: Text)

pub type Clash = identical | differing | file_meets_folder | folder_meets_file
pub Clash is Json

// Returns none if there's nothing to report: the path is free, or two folders just combine.
pub fn classify(source: Content, target: Content?) -> Clash? {
  match (source, try target) {
    (:folder, :folder) => none
    (:folder, :file(_)) => :folder_meets_file
    (:file(_), :folder) => :file_meets_folder
    (:file(ours), :file(theirs)) => if ours == theirs { :identical } else { :differing }
  }
}

// Whether the manager has yet to settle this clash, given the choice that governs its path.
pub fn Clash.is_undecided(self, governed_by: Ruling?) -> Bool {
  self != :identical and governed_by is none
}

expect classify(each(:folder, :file("a")), none) is none
expect classify(:folder, :folder) is none
expect classify(:file("a"), :file("a")) == :identical
expect classify(:file("a"), :file("b")) == :differing
expect classify(:file("a"), :folder) == :file_meets_folder
expect classify(:folder, :file("a")) == :folder_meets_file
