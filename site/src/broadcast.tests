import test_tabs { becomes_true, css, wait }
import ./helpers {
  SilentSpeaker, caption, listen, names_in, open_page, shaking, shows_paint_at, sprint,
}
import ./sound/speaker { Speaker }

with test_tabs, Speaker = SilentSpeaker {}

test "the children shake where the playhead crosses paint, and stop at the end" {
  set_time_limit(120s)
  tab = open_page()
  expect shaking(tab).is_empty() and tab.count(css(".playhead")) == 0
  tab.click("Play")
  wait(300ms)
  expect shaking(tab) == ["Opik"]
  wait(400ms)
  expect shaking(tab) == ["Yadi", "Opik"]
  wait(1600ms)
  expect shaking(tab) == ["Neng", "Ade", "Lia", "Bayu", "Ipah", "Ujo"]
  expect tab.count(css(".lit-lane")) == 6 and tab.count(css(".playhead")) == 1
  for end in ["y1", "y2"] {
    expect tab.attribute(css(".playhead"), end)?.to_float()?.floor() == 5.0
  }

  expect tab.count(css(".lit-spot[y='5']")) == 6
  expect tab.count(css(`.angklung:not([transform="rotate(0)"])`)) == 6

  wait(30s)
  expect shaking(tab).is_empty() and tab.is_visible("Play")
}

test "the playhead lights only paint, whatever is changed in the middle of a beat" {
  tab = open_page()
  tab.click("Stroll")
  tab.click("Play")
  wait(3s)
  expect tab.count(css(".lit-spot[y='5']")) == 6
  tab.click(each("Shuffle", "Kite", "Clear field"))
  expect tab.texts(css(".clock")) == ["Beat 6 of 32"]
  for lane in 0..30 {
    if tab.count(css(".lit-spot[x='{lane}']")) == 0 { continue }
    expect shows_paint_at(tab, lane, 5)
  }
}

test "a pause stills everyone, and the piece resumes where it was" {
  tab = open_page()
  tab.click("Play")
  wait(450ms)
  tab.click("Pause")
  expect shaking(tab).is_empty()
  wait(5s)
  tab.click("Resume")
  wait(200ms)
  expect shaking(tab) == ["Yadi", "Opik"]

  tab.click("Back to the start")
  expect shaking(tab).is_empty() and tab.is_disabled("Back to the start")
}

test "hiding the tab pauses the piece" {
  tab = open_page()
  tab.click("Play")
  wait(1s)
  tab.hide()
  tab.show()
  expect shaking(tab).is_empty() and tab.is_visible("Resume")
}

test "at a sprint and on repeat, the piece takes under eight seconds, and starts again" {
  set_time_limit(120s)
  tab = open_page()
  tab.click("Repeat")
  sprint(tab, "Play", time: 8s)
  expect caption(tab).starts_with("Let's see that again")
  expect becomes_true(10s, () => shaking(tab) == ["Opik"])
}

test "on every beat, just the children who are seen shaking are heard" {
  set_time_limit(120s)
  tab = open_page()
  tab.set_frame_rate(25)
  tab.click("Play")
  for _ in 0..32 {
    wait(160ms)
    heard = names_in(listen(120ms))
    expect not heard.is_empty() and heard == shaking(tab)
    wait(120ms)
  }

  wait(200ms)
  expect shaking(tab).is_empty() and listen(500ms).is_empty()
}

test "nothing is heard after a pause or a rewind" {
  tab = open_page()
  tab.click("Play")
  expect not listen(1s).is_empty()
  tab.click(each("Pause", "Back to the start"))
  expect listen(2s).is_empty()
}
