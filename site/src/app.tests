import test_tabs { css, open_tab, wait }
import ./helpers { open_my_song, shaking }

with test_tabs

test "the page opens with thirty children and the fish, and offers other pictures" {
  tab = open_tab("/")
  expect tab.count(css(".player")) == 30
  expect tab.is_visible("Asep, C3, lane 1") and tab.is_visible("Euis, D7, lane 30")
  expect tab.attribute("Fish", "aria-pressed") == "true"

  tab.click("Kite")
  expect tab.attribute("Fish", "aria-pressed") == "false"
  expect tab.attribute("Kite", "aria-pressed") == "true"
}

// The other page tests listen through a fake speaker.
test "the browser's own audio accepts the knocks" {
  tab = open_tab("/")
  tab.click("Play")
  wait(600ms)
  expect shaking(tab) == ["Yadi", "Opik"]
}

test "nothing that a person does at random breaks the page" {
  set_time_limit(180s)
  tab = open_tab("/")
  tab.set_frame_rate(10)
  tab.run_random_steps(60)
}

test "nothing that a person does at random in a song breaks the page" {
  set_time_limit(180s)
  tab = open_my_song()
  tab.click("Play song")
  tab.run_random_steps(60)
}
