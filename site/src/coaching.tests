import test_tabs { BrowserTab, css, wait }
import ./helpers {
  SilentSpeaker, caption, listen, names_in, open_bare_field, open_my_song, open_page, paint, player,
  point_at, shaking, shows_paint,
}
import ./sound/speaker { Speaker }

with test_tabs, Speaker = SilentSpeaker {}

test "after a swap, the same paint is played by the other child, on her own note" {
  tab = open_bare_field()
  paint(tab, 0, 0, 3)
  tab.click("Asep, C3, lane 1")
  tab.click("Euis, D7, lane 30")
  expect tab.is_visible("Euis, D7, lane 1") and tab.is_visible("Asep, C3, lane 30")
  expect shows_paint(tab, [(0, 0, 4)])

  tab.click("Play")
  expect names_in(listen(1s)) == ["Euis"] and shaking(tab) == ["Euis"]
  expect tab.bounding_box(player(:euis)).x.is_near(tab.bounding_box(css(".paint")).x, 1.0)
  expect tab.attribute(css(".lit-lane"), "x") == "0"
  tab.click("Undo")
  expect tab.is_visible("Asep, C3, lane 1") and shows_paint(tab, [(0, 0, 4)])
}

test "a swap in the middle of a beat puts no spot on the picture" {
  tab = open_bare_field()
  paint(tab, 0, 0, 3)
  tab.click("Play")
  wait(200ms)
  expect tab.count(css(".lit-spot[x='0']")) == 1
  tab.click(player(:asep))
  tab.click(player(:euis))
  expect shaking(tab) == ["Asep"] and tab.count(css(".lit-spot[x='29']")) == 0
}

test "clicking a child twice swaps nobody" {
  tab = open_page()
  tab.click(player(:siti))
  expect tab.attribute(player(:siti), "aria-pressed") == "true"
  expect names_in(listen(250ms)) == ["Siti"] and shaking(tab) == ["Siti"]
  tab.click(player(:siti))
  expect tab.attribute(player(:siti), "aria-pressed") == "false" and tab.is_disabled("Undo")
}

test "a child who's picked during a piece keeps quiet" {
  tab = open_page()
  tab.click("Play")
  tab.click(player(:siti))
  expect names_in(listen(300ms)) == ["Opik"]
}

test "dragging a child onto another swaps them, and dropping her off the field doesn't" {
  tab = open_page()
  tab.drag(player(:siti), player(:nia))
  expect tab.is_visible("Siti, C4, lane 22") and tab.is_visible("Nia, C6, lane 8")
  expect tab.count(css(".player[aria-pressed=true]")) == 0
  wait(1s)
  tab.drag(player(:asep), css("h1"))
  expect tab.is_visible("Asep, C3, lane 1") and tab.count(css(".player[aria-pressed=true]")) == 0
}

test "a second click that slips a few pixels still makes the swap" {
  tab = open_page()
  tab.click(player(:asep))
  tab.point_at(player(:euis), 10.0, 40.0)
  tab.pointer_down()
  tab.point_at(player(:euis), 10.0, 46.0)
  tab.pointer_up()
  expect tab.count(css("[aria-label='Euis, D7, lane 1']")) == 1
}

type Pointer = mouse | finger

fn press_and_slip(tab: BrowserTab, child: Child, pointer: Pointer, slip: (F64, F64)) {
  match pointer {
    :mouse => {
      tab.point_at(player(child), 5.0, 40.0)
      tab.pointer_down()
      tab.point_at(player(child), 5.0 + slip.0, 40.0 + slip.1)
      tab.pointer_up()
    }
    :finger => {
      tab.finger_down(player(child), 5.0, 40.0)
      tab.finger_move(player(child), 5.0 + slip.0, 40.0 + slip.1)
      tab.finger_up()
    }
  }
}

test "any press that stays on its child is one click" {
  set_time_limit(120s)
  (tab, pointer) = (open_page(), each(Pointer.mouse, Pointer.finger))
  for slip in [(0.0, 0.0), (2.0, 2.0), (0.0, -6.0), (7.0, 0.0), (9.0, 9.0), (22.0, 0.0)] {
    press_and_slip(tab, :siti, pointer, slip)
    expect tab.texts(css(".player[aria-pressed=true] b")) == ["Siti"]
    press_and_slip(tab, :nia, pointer, slip)
    expect tab.is_visible("Nia, C6, lane 8") and tab.count(css(".player[aria-pressed=true]")) == 0
    tab.click("Low to high")
    wait(1s)
  }
}

test "a child who's dragged away and brought back is neither picked nor swapped" {
  tab = open_page()
  tab.click(player(:asep))
  tab.hover(player(:siti))
  tab.pointer_down()
  for lane in [12, 7] { point_at(tab, lane, 0) }
  tab.pointer_up()
  expect tab.is_disabled("Undo") and tab.count(css(".player[aria-pressed=true]")) == 0
}

test "the arrow keys follow the lineup as it stands" {
  tab = open_page()
  tab.focus(player(:asep))
  for key in ["enter", "left", "enter", "right"] { tab.press(key) }
  expect tab.is_visible("Euis, D7, lane 1") and tab.is_focused(player(:imas))
}

test "a substitution is announced, until it's undone" {
  tab = open_page()
  tab.click(player(:rina))
  expect caption(tab) == "Rina plays E4: She practices on the bus. Choose who swaps with Rina."
  tab.click(player(:ujo))
  expect caption(tab).starts_with("Substitution: Rina and Ujo trade lanes")
  tab.click("Undo")
  expect caption(tab).starts_with("Live from West Java")
}

test "as a song turns to a new verse, the children are in their new lanes at once" {
  set_time_limit(120s)
  tab = open_my_song()
  tab.click("Sprint")
  tab.click("Play song")
  wait(7600ms)

  // Siti is held over the first lane, where Imas is about to take Asep's place.
  tab.hover(player(:siti))
  tab.pointer_down()
  point_at(tab, 0, 0)
  expect tab.is_visible("Beat 32 of 96") and tab.texts(css(".target b")) == ["Asep"]
  wait(200ms)
  expect tab.is_visible("Beat 33 of 96") and shaking(tab) == ["Imas"]
  expect tab.bounding_box(player(:imas)).x.is_near(tab.bounding_box(css(".picture")).x, 1.0)
  tab.pointer_up()
  expect caption(tab).starts_with("Substitution: Siti and Imas trade lanes")
}
