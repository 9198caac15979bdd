import test_tabs { css, wait }
import ../helpers { SilentSpeaker, open_trio }
import ../sound/speaker { Speaker }

with test_tabs, Speaker = SilentSpeaker {}

test "on a narrow screen, all of the squad's figures are in view without scrolling sideways" {
  set_time_limit(120s)
  tab = open_trio()
  tab.click("Sprint")
  tab.click("Play")
  wait(9s)
  for width in [360, 390, 700, 921] {
    tab.resize(width, 800)
    expect tab.texts(css(".squad tbody tr")).has("Siti C4 8 12 2 10 Tuti (5)")
    for part in ["html", ".squad", ".squad tbody tr:nth-child(8) td:last-child"] {
      expect (width, part, tab.overflows_horizontally(css(part))) == (width, part, false)
    }

    cells = tab.bounding_boxes(css(".squad tbody tr:nth-child(8) > *"))
    expect cells.size == 7 and cells.all(cell => cell.x + cell.width <= F64(width))
  }
}
