// Picking children, and swapping them.
import ./broadcast
import ./rules/team { Child }
import ./studio

// The child who's waiting to hear whom she'll swap with.
pub var picked: Child? = none

pub fn pick(child: Child) {
  @picked = child
  broadcast.warm_up(child)
}

pub fn cancel() { @picked = none }

// The first click picks a child, and the second says who takes her place.
pub fn click(child: Child) {
  if @picked is some(first) { substitute(first, child) } else { pick(child) }
}

pub fn substitute(first: Child, second: Child) {
  @picked = none
  if first == second { return }
  studio.swap(first, second)
  broadcast.warm_up(second)
}
