// Picking children, swapping them, and moving the whole tune.
import ./broadcast
import ./rules/commentary { Caption }
import ./rules/harmony { clash_count }
import ./rules/lineup { Lineup, lane_count }
import ./rules/piece { Piece }
import ./rules/team { Child, Direction }
import ./studio

// The child who's waiting to hear whom she'll swap with.
pub var picked: Child? = none

// The news of a substitution or a moved tune, which takes over the captions for a moment. It ends
// early if the piece changes again, as by Undo, or another verse is shown, since it may then be
// untrue.
var news: (Piece, Int, Caption)? = none

pub live announcement = if @news is some((piece, verse, caption))
    and piece == studio.piece
    and verse == studio.on_show {
  caption
} else {
  none
}

pub fn pick(child: Child) {
  @picked = child
  broadcast.warm_up(child)
}

pub fn cancel() { @picked = none }

// The first click picks a child, and the second says who takes her place.
pub fn click(child: Child) {
  if @picked is some(first) { substitute(first, child) } else { pick(child) }
}

pub fn substitute(first: Child, second: Child) {
  @picked = none
  if first == second { return }
  clashes_before = clash_count(studio.verse)
  studio.swap(first, second)
  broadcast.warm_up(second)
  story = "{first.title} and {second.title} trade lanes, and their notes go with them."
  announce("Substitution", story, clashes_before)
}

pub fn move_tune(direction: Direction) {
  @picked = none
  clashes_before = clash_count(studio.verse)
  story = story_of(direction, studio.verse.goes_round(direction))
  studio.move_tune(direction)
  announce("A step {direction.name}", story, clashes_before)
}

table story_of(direction: Direction, goes_round: Bool) -> Str {
  :higher | false => "Every part passes to the child with the next note up."
  :lower  | false => "Every part passes to the child with the next note down."
  :higher | true  => "Nobody plays above D7, so Asep takes that part on C3."
  :lower  | true  => "Nobody plays below C3, so Euis takes that part on D7."
}

pub fn line_up(lineup: Lineup) {
  @picked = none
  studio.set_lineup(lineup)
}

pub fn shuffle() {
  var lineup = Lineup()
  for lane in 1..lane_count {
    lineup.swap(lineup.child_in(lane), lineup.child_in(Random.below(lane + 1)))
  }

  line_up(lineup)
}

action announce(heading: Text, story: Text, clashes_before: Int) {
  restart if running

  text = "{story} Clashes: from {clashes_before} to {clash_count(studio.verse)}."
  @news = (studio.piece, studio.on_show, Caption { heading, text })
  await sleep(3s)
  @news = none
}
