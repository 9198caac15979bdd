import test_tabs { css, wait }
import ./helpers {
  SilentSpeaker, listen, names_in, open_bare_field, paint, point_at, shaking, shows_paint,
}
import ./sound/speaker { Speaker }

with test_tabs, Speaker = SilentSpeaker {}

test "a stroke is painted, erased, undone and redone as a whole" {
  tab = open_bare_field()
  tab.click("Sky")
  paint(tab, 3, 2, 9)
  point_at(tab, 10, 10)
  expect shows_paint(tab, [(3, 2, 8)]) and tab.attribute(css(".paint"), "fill") == "#7ddcff"

  tab.click("Eraser")
  paint(tab, 3, 4, 5)
  expect shows_paint(tab, [(3, 2, 2), (3, 6, 4)])
  tab.click("Undo")
  expect shows_paint(tab, [(3, 2, 8)])
  tab.click("Undo")
  expect shows_paint(tab, [])
  tab.click("Redo")
  expect shows_paint(tab, [(3, 2, 8)])
}

test "clearing the field puts the eraser away" {
  tab = open_bare_field()
  tab.click("Undo")
  tab.click("Eraser")
  tab.click("Clear field")
  paint(tab, 0, 0, 0)
  expect shows_paint(tab, [(0, 0, 1)])
}

test "a child tries her note when her lane is painted" {
  tab = open_bare_field()
  point_at(tab, 7, 3)
  tab.pointer_down()
  expect shaking(tab) == ["Siti"] and names_in(listen(250ms)) == ["Siti"]
  wait(500ms)
  expect shaking(tab).is_empty() and listen(1s).is_empty()
}

test "a stroke that leaves the field stops at the edge, and goes on where it comes back" {
  tab = open_bare_field()
  point_at(tab, 4, 2)
  tab.pointer_down()
  point_at(tab, 4, -3)
  point_at(tab, 9, -3)
  point_at(tab, 9, 0)
  tab.pointer_up()
  expect shows_paint(tab, [(4, 0, 3), (9, 0, 1)])
}

test "a second finger paints nothing, and an interrupted stroke can be undone" {
  tab = open_bare_field()
  field = css(".picture")
  tab.finger_down(field, 2.5, 2.5)
  tab.finger_down(field, 20.5, 20.5, finger: 2)
  tab.finger_move(field, 2.5, 6.5)
  tab.cancel_touch()
  paint(tab, 8, 0, 1)
  expect shows_paint(tab, [(2, 2, 5), (8, 0, 2)])
  tab.click("Undo")
  expect shows_paint(tab, [(2, 2, 5)])
}

test "lifting a second finger leaves no gap in a stroke" {
  tab = open_bare_field()
  field = css(".picture")
  tab.finger_down(field, 2.5, 0.5)
  tab.finger_down(field, 20.5, 20.5, finger: 2)
  tab.finger_up(finger: 2)
  tab.finger_move(field, 2.5, 31.5)
  expect shows_paint(tab, [(2, 0, 32)])
}

type Distraction = finger_rests | finger_slides_off | finger_taps | focus_leaves

test "a stroke is whole, whatever else happens on the field meanwhile" {
  (tab, field) = (open_bare_field(), css(".picture"))
  tab.focus(field)
  tab.finger_down(field, 2.5, 0.5)
  tab.finger_down(field, 20.5, 20.5, finger: 2)
  match Distraction.all[each(0..Distraction.all.size)] {
    :finger_rests => {}
    :finger_slides_off => tab.finger_move(field, 20.5, 34.0, finger: 2)
    :finger_taps => tab.finger_up(finger: 2)
    :focus_leaves => tab.press("tab")
  }

  tab.finger_move(field, 2.5, 31.5)
  tab.finger_up()
  expect shows_paint(tab, [(2, 0, 32)]) and tab.count(css(".cursor")) == 0
}

test "the arrow keys move the brush, and Enter or Shift paints" {
  tab = open_bare_field()
  tab.focus(css(".picture"))
  for key in ["enter", "right", "right", "shift+down", "shift+down"] { tab.press(key) }
  expect shows_paint(tab, [(15, 16, 1), (17, 16, 3)])
}
