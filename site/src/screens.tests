// Steps for the page tests that depend on the size of the screen, and on where a press lands.
import test_tabs { BoundingBox, BrowserTab, css, open_blank_tab }

pub type Pointer = mouse | finger
pub data Screen { width: Int, height: Int, pointer: Pointer }

pub fn with_mouse(width: Int, height: Int) -> Screen { Screen { width, height, pointer: :mouse } }
pub fn with_finger(width: Int, height: Int) -> Screen { Screen { width, height, pointer: :finger } }

// The page's controls are larger for a finger, so what has to fit a phone is tried with both.
pub fn small_phone(pointer: Pointer) -> Screen { Screen { width: 360, height: 740, pointer } }

pub fn Screen.open_blank(self) -> BrowserTab {
  tab = open_blank_tab()
  if @pointer == :finger { tab.add_touch_screen() }
  tab.resize(@width, @height)
  tab
}

pub fn Screen.open(self, address: Str) -> BrowserTab {
  tab = @open_blank()
  tab.visit(address)
  tab
}

// Presses whatever is at this point of the window.
pub fn Screen.press_at(self, tab: BrowserTab, point: (F64, F64)) {
  page = tab.bounding_box(css("html"))
  (x, y) = (point.0 - page.x, point.1 - page.y)
  match @pointer {
    :mouse => {
      tab.point_at(css("html"), x, y)
      tab.pointer_down()
      tab.pointer_up()
    }
    :finger => {
      tab.finger_down(css("html"), x, y)
      tab.finger_up()
    }
  }
}

pub fn Screen.shows_all_of(self, box: BoundingBox) -> Bool {
  0.0 <= box.x <= F64(@width) - box.width and 0.0 <= box.y <= F64(@height) - box.height
}

pub fn middle(box: BoundingBox) -> (F64, F64) {
  (box.x + box.width / 2.0, box.y + box.height / 2.0)
}
