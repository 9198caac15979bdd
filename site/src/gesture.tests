// Presses and drags on the children. scrolling.tests has those of a finger that scrolls.
import test_tabs { BrowserTab, css, wait }
import ./helpers { SilentSpeaker, open_page, player, point_at }
import ./sound/speaker { Speaker }

with test_tabs, Speaker = SilentSpeaker {}

test "dragging a child onto another swaps them, and dropping her off the field doesn't" {
  tab = open_page()
  tab.drag(player(:siti), player(:nia))
  expect tab.is_visible("Siti, C4, lane 22") and tab.is_visible("Nia, C6, lane 8")
  expect tab.count(css(".player[aria-pressed=true]")) == 0
  wait(1s)
  tab.drag(player(:asep), css("h1"))
  expect tab.is_visible("Asep, C3, lane 1") and tab.count(css(".player[aria-pressed=true]")) == 0
}

test "a second click that slips a few pixels still makes the swap" {
  tab = open_page()
  tab.click(player(:asep))
  tab.point_at(player(:euis), 10.0, 40.0)
  tab.pointer_down()
  tab.point_at(player(:euis), 10.0, 46.0)
  tab.pointer_up()
  expect tab.count(css("[aria-label='Euis, D7, lane 1']")) == 1
}

type Pointer = mouse | finger

fn press_and_slip(tab: BrowserTab, child: Child, pointer: Pointer, slip: (F64, F64)) {
  match pointer {
    :mouse => {
      tab.point_at(player(child), 5.0, 40.0)
      tab.pointer_down()
      tab.point_at(player(child), 5.0 + slip.0, 40.0 + slip.1)
      tab.pointer_up()
    }
    :finger => {
      tab.finger_down(player(child), 5.0, 40.0)
      tab.finger_move(player(child), 5.0 + slip.0, 40.0 + slip.1)
      tab.finger_up()
    }
  }
}

test "any press that stays on its child is one click" {
  set_time_limit(120s)
  (tab, pointer) = (open_page(), each(Pointer.mouse, Pointer.finger))
  for slip in [(0.0, 0.0), (2.0, 2.0), (0.0, -6.0), (7.0, 0.0), (9.0, 9.0), (22.0, 0.0)] {
    press_and_slip(tab, :siti, pointer, slip)
    expect tab.texts(css(".player[aria-pressed=true] b")) == ["Siti"]
    press_and_slip(tab, :nia, pointer, slip)
    expect tab.is_visible("Nia, C6, lane 8") and tab.count(css(".player[aria-pressed=true]")) == 0
    tab.click("Low to high")
    wait(1s)
  }
}

test "a child who's dragged away and brought back is neither picked nor swapped" {
  tab = open_page()
  tab.click(player(:asep))
  tab.hover(player(:siti))
  tab.pointer_down()
  for lane in [12, 7] { point_at(tab, lane, 0) }
  tab.pointer_up()
  expect tab.is_disabled("Undo") and tab.count(css(".player[aria-pressed=true]")) == 0
}

test "a mouse drags a child whichever way it sets off" {
  set_time_limit(120s)
  tab = open_page()
  tab.point_at(player(:siti), 15.0, 40.0)
  tab.pointer_down()
  tab.point_at(player(:siti), 15.0, 140.0)
  tab.point_at(player(:eman), 15.0, 40.0)
  tab.pointer_up()
  expect tab.is_visible("Siti, C4, lane 13")
}
