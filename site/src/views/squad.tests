import test_tabs { css }
import ../helpers { SilentSpeaker, open_page, open_trio, sprint }
import ../sound/speaker { Speaker }

with test_tabs, Speaker = SilentSpeaker {}

test "on a narrow screen, all of the squad's figures are in view without scrolling sideways" {
  set_time_limit(120s)
  tab = open_trio()
  sprint(tab, "Play", time: 9s)
  for width in [360, 390, 700, 921] {
    tab.resize(width, 800)
    expect tab.texts(css(".squad tbody tr")).has("Siti C4 8 12 2 10 Tuti (5)")
    for part in ["html", ".squad", ".squad tbody tr:nth-child(8) td:last-child"] {
      expect (width, part, tab.overflows_horizontally(css(part))) == (width, part, false)
    }

    cells = tab.bounding_boxes(css(".squad tbody tr:nth-child(8) > *"))
    expect cells.size == 7 and cells.all(cell => cell.x + cell.width <= F64(width))
  }
}

test "the squad sorts by lane, and by note from low to high or back" {
  tab = open_page()
  tab.click("Higher")
  for (column, ends) in [
    ("Lane", "Imas Jaja Asep"), ("Note", "Asep Imas Euis"), ("Note", "Euis Ujo Asep"),
  ] {
    tab.click(column)
    names = tab.texts(css(".squad tbody tr > :first-child"))
    expect names.size == 30 and "{names[0]} {names[1]} {names[29]}" == ends
  }
}
