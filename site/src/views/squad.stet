// Everybody's figures, in a table.
import fields
import extra/data_table { column }
import ../broadcast
import ../rules/stats
import ../rules/team { Child }
import ../studio

pub data SquadRow {
  name: Text,
  // The note is kept as its child, so that the column sorts from low to high.
  note: Child,
  lane: Int,
  beats: Int,
  notes: Int,
  wait: Int,
  partner: Text,
}

pub SquadRow is fields.Fields

fn row_for(child: Child) -> SquadRow {
  partner = stats.best_partner(broadcast.played, child)
  SquadRow {
    name: child.title,
    note: child,
    lane: studio.lineup.lane_of(child) + 1,
    beats: stats.playing_time(broadcast.played, child),
    notes: stats.note_count(broadcast.played, child),
    wait: stats.longest_wait(broadcast.played, child),
    partner: partner.map(it => "{it.names()} ({it.beats})") else "–",
  }
}

view SquadTable() {
  live rows = Child.all.map(child => row_for(child))
  live columns = [
    column("name", "Child", width: 80),
    column("note", "Note", width: 80),
    column("lane", "Lane", width: 90, numeric: true),
    column("beats", "Playing time", width: 150, numeric: true),
    column("notes", "Notes played", width: 150, numeric: true),
    column("wait", "Longest wait", width: 150, numeric: true),
    column("partner", "Best partner", width: 160),
  ]
  live table = data_table.table(@rows, row => row.name, @columns, is_paged: false)

  <data_table.Table table={@table} label="The whole squad" cards={false} class="squad">
    view cell(row, field) {
      if field == "note" {
        <b class="degree-{row.note.degree()}">{row.note.note_name()}</b>
      } else {
        {@table.cell_text(row, field)}
      }
    }
  </data_table.Table>
}

pub view Squad() {
  <section class="panel">
    <h2 class="eyebrow">"The whole squad"</h2>
    <p>"These count what has been played since the last kick-off. Times are in beats."</p>
    <SquadTable/>
  </section>
}
