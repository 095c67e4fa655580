// Where the manager has sent the source's branches.
import json { Json }

// The source's item at `at` is to land at `to` in the target, and what's in it below that.
pub data Destination { at: Text, to: Text }
pub Destination is Json
