// Who stands in which lane.
import ./team { Child, Direction }

pub const lane_count = 30

pub type Lane = Int where 0 <= it < lane_count

pub type Lineup { pub readonly children: List<Child> }
  claim @children.size == lane_count
  // Nobody is ever left out, and nobody stands in two lanes.
  claim every child: Child { @children.has(child) }
  claim every a in 0..lane_count {
    every b in 0..a { @children[a] != @children[b] }
  }

// The children in order, with the lowest note on the left.
pub fn Lineup.new() -> Lineup { Lineup { children: Child.all } }

// Returns none unless the list has every child just once.
pub fn Lineup.of(children: [Child]) -> Lineup? {
  claim if result is some(lineup) { lineup.children == children }

  if children.size != lane_count or not Child.all.all(child => children.has(child)) { return none }
  for lane, child in children {
    if children[..lane].has(child) { return none }
  }

  Lineup { children }
}

pub fn Lineup.child_in(self, lane: Lane) -> Child { @children[lane] }

pub fn Lineup.lane_of(self, child: Child) -> Lane {
  claim @child_in(result) == child

  @children.find(child) else panic("every child has a lane")
}

pub fn Lineup.swap(edit self, first: Child, second: Child) {
  claim @child_in(old @lane_of(first)) == second and @child_in(old @lane_of(second)) == first
  claim every lane, child in old @children {
    child == first or child == second or @children[lane] == child
  }

  @children.swap(@lane_of(first), @lane_of(second))
}

// Each child keeps her pitch, so the tune moves by giving every lane to the child with the next
// note. That includes bare lanes, which may be painted later.
pub fn Lineup.moved(self, direction: Direction) -> Lineup {
  claim every lane: Lane { result.child_in(lane) == @child_in(lane).next(direction) }

  children = @children.map(child => child.next(direction))

  // Everybody has a lane: that of the child who's next to her the other way.
  spec back: Direction = if direction == :higher { :lower } else { :higher }
  prove every child: Child { children[@lane_of(child.next(back))] == child }

  Lineup { children }
}

// Nothing is lost at the ends of the scale, so the other button always brings the tune back.
pub proof fn moves_back(lineup: Lineup) {
  claim lineup.moved(:higher).moved(:lower) == lineup
  claim lineup.moved(:lower).moved(:higher) == lineup
}
