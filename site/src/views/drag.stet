// A drag of a point, a limit or a time, which changes the studio's draft. Each handle keeps that
// draft when its pointer is lifted, and drops it if the browser interrupts.
import ../studio

// `pointer` is the one that has hold of the handle.
pub type Drag { pointer: Int? = none }

pub fn Drag.new() -> Drag { Drag {} }

// Returns false for any of a mouse's buttons but the main one. A second pointer takes over from the
// first.
pub fn Drag.begin(edit self, event: PointerEvent) -> Bool {
  if event.button != 0 { return false }
  @pointer = event.id
  studio.begin_draft()
  true
}

pub fn Drag.is_under_way(self) -> Bool { @pointer is not none and studio.is_drafting }

// Escape, Undo or another tab has dropped the draft, but the pointer is still down.
pub fn Drag.is_abandoned(self) -> Bool { @pointer is not none and not studio.is_drafting }

pub fn Drag.follows(self, event: PointerEvent) -> Bool {
  @pointer == event.id and studio.is_drafting
}

// Returns false, and goes on, unless this is the pointer that has hold.
pub fn Drag.let_go(edit self, event: PointerEvent) -> Bool { @pointer == event.id and @end() }

// Returns false if no pointer had hold.
pub fn Drag.end(edit self) -> Bool { @pointer.take() is not none }
