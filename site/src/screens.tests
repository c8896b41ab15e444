// Opens the page on a given screen. By touch, its text and its buttons are larger.
import test_tabs { BoundingBox, BrowserTab, css, open_blank_tab, wait }

pub type Pointer = mouse | finger

pub fn open_screen(address: Str, width: Int, pointer: Pointer, height: Int = 800) -> BrowserTab {
  tab = open_blank_tab()
  if pointer == :finger { tab.add_touch_screen() }
  tab.resize(width, height)
  tab.visit(address)
  tab
}

// Presses the middle of a box in the window, whatever is there by now. It waits first, since Stet
// would ignore a quick press on a control that had just slid under the pointer.
pub fn press_at(tab: BrowserTab, spot: BoundingBox, pointer: Pointer) {
  wait(1s)
  page = tab.bounding_box(css("html"))
  (x, y) = (spot.x + spot.width / 2.0 - page.x, spot.y + spot.height / 2.0 - page.y)
  match pointer {
    :mouse => {
      tab.point_at(css("html"), x, y)
      tab.pointer_down()
      tab.pointer_up()
    }
    :finger => {
      tab.finger_down(css("html"), x, y)
      tab.finger_up()
    }
  }
}
