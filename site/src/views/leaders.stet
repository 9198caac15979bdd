// The top of each leaderboard, for the piece that's being played or has just been.
import ../broadcast
import ../rules/stats { Board, ties_below }

const places = 3

pub view Leaders() {
  <section class="panel" aria-label="Leaders">
    <header>
      <h2 class="eyebrow">"Leaders, in beats"</h2>
      <span class="clock">"Beat {broadcast.played.size} of {broadcast.total_beats}"</span>
    </header>
    for board in Board.all { <Leaderboard board={board}/> }
  </section>
}

view Leaderboard(board: Board) {
  live standings = board.standings(broadcast.played)

  // These are level with the last place that there's room for.
  live unlisted = ties_below(@standings, places - 1)

  <div id="board-{board.name}">
    <h3>
      {board.title} if @unlisted > 0 {
        <small>
          "{@unlisted.with_noun("other also has", "others also have")} {@standings[places].beats}"
        </small>
      }
    </h3>
    <ol>
      for place in 0..places {
        if @standings.get(place) is some(standing) {
          <li
            class="standing"
            style.background-size="{standing.beats * 100 / broadcast.total_beats}% 100%"
          >
            "{standing.names()} " <b>"{standing.beats}"</b>
          </li>
        } else {
          <li class="muted" aria-hidden="true">
            if place == 0 { "Nobody yet" }
          </li>
        }
      }
    </ol>
  </div>
}
