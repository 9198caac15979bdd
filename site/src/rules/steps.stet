// The steps that Undo and Redo go through. A step may lead from one piece to another.
import extra/undo { History }
import ./shelf { Version }

const max_steps = 200

pub type Retrace = undo | redo

// The verses that were on show after the step that led to a version, and before the step that led
// away from it. Redo shows the first and Undo the second, whichever has been chosen since.
data Bookmarks { arrived_on: Int = 0, left_on: Int = 0 }

pub type Steps {
  history: History<(Version, Bookmarks)>,
  // Those of the version that's on the field.
  bookmarks: Bookmarks = Bookmarks {},
}

pub fn Steps.new() -> Steps {
  Steps { history: History<(Version, Bookmarks)>.new(max_steps: max_steps) }
}

pub fn Steps.can_undo(self) -> Bool { @history.can_undo() }

pub fn Steps.can_redo(self) -> Bool { @history.can_redo() }

pub fn Steps.clear(edit self) { @history.clear() }

pub fn Steps.record(edit self, from: Version, verse_before: Int, verse_after: Int) {
  @history.record((from, Bookmarks { ..@bookmarks, left_on: verse_before }))
  @bookmarks = Bookmarks { arrived_on: verse_after }
}

// Returns the version to go to and the verse to show, or none if there's no step that way.
pub fn Steps.retrace(edit self, way: Retrace, from: Version) -> (Version, Int)? {
  var reached = (from, copy @bookmarks)
  has_moved = match way {
    :undo => @history.undo(edit reached)
    :redo => @history.redo(edit reached)
  }

  if not has_moved { return none }
  @bookmarks = reached.1
  (reached.0, if way == :undo { @bookmarks.left_on } else { @bookmarks.arrived_on })
}
