import test_tabs { css, wait }
import ../helpers { SilentSpeaker, open_bare_field, open_trio, paint, sprint, swap }
import ../sound/speaker { Speaker }

with test_tabs, Speaker = SilentSpeaker {}

test "the leaders and the squad show what was played, whatever is changed afterward" {
  set_time_limit(120s)
  tab = open_trio()
  expect tab.count(css(".standing")) == 0
  sprint(tab, "Play", time: 9s)
  tab.click("Bicycle")
  swap(tab, :siti, :asep)
  wait(1s)

  expect tab.texts(css(".clock")) == ["Beat 32 of 32"]
  expect tab.texts(css("#board-playing_time .standing")) == ["Tuti 15", "Siti 12", "Rina 4"]
  expect tab.texts(css("#board-partnership .standing"))
    == ["Siti & Tuti 5", "Siti & Rina 4", "Rina & Tuti 1"]
  expect tab.texts(css("#board-wait .standing")) == ["Asep 32", "Imas 32", "Jaja 32"]
  expect tab.texts(css("aside h3 small")) == ["24 others also have 32"]

  rows = tab.texts(css(".squad tbody tr"))
  expect rows.has("Siti C4 1 12 2 10 Tuti (5)") and rows.has("Rina E4 10 4 1 24 Siti (4)")
  expect rows.has("Asep C3 8 0 0 32 –")
}

test "in the middle of a piece, each board says how many more are level with its third place" {
  tab = open_bare_field()
  for (lane, first, last) in [(0, 0, 4), (2, 0, 3), (4, 0, 1), (7, 2, 3), (9, 4, 4)] {
    paint(tab, lane, first, last)
  }

  tab.click("Play")
  wait(2300ms)
  expect tab.texts(css(".clock")) == ["Beat 6 of 32"]
  expect tab.texts(css("#board-playing_time .standing")) == ["Asep 5", "Jaja 4", "Agus 2"]
  expect tab.texts(css("#board-partnership .standing"))
    == ["Asep & Jaja 4", "Asep & Agus 2", "Asep & Siti 2"]
  expect tab.texts(css("#board-wait .standing")) == ["Imas 6", "Wati 6", "Dewi 6"]
  expect tab.texts(css("aside h3 small"))
    == ["1 other also has 2", "2 others also have 2", "22 others also have 6"]
  expect tab.texts(css(".squad tbody tr")).has("Siti C4 8 2 1 2 Asep (2)")
}

test "changes in the middle of a piece count for whoever really played" {
  set_time_limit(120s)
  tab = open_trio()
  tab.click("Play")
  wait(1s)
  tab.click("Pause")
  swap(tab, :siti, :asep)

  // The playhead has already crossed three of these five beats.
  paint(tab, 1, 0, 4)
  wait(1s)
  tab.click("Resume")
  wait(13s)

  rows = tab.texts(css(".squad tbody tr"))
  expect rows.has("Siti C4 1 3 1 29 –") and rows.has("Asep C3 8 9 2 10 Tuti (5)")
  expect rows.has("Imas D3 2 2 1 27 Asep (2)")
}
