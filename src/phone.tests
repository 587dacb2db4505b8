// The phone that scenes use for anything about a small screen.
import test_tabs { BoundingBox, BrowserTab, css, open_blank_tab }
import server/scenarios { wait }
import ./party { Party }

pub table Screen | width: Int | height: Int {
  small          | 360        | 640
  medium         | 390        | 800
  large          | 430        | 900
}

// Everything that floats over the page.
pub const any_notice = css("#notices > *, .notice, .toast")

pub data Phone { tab: BrowserTab, screen: Screen }

// Opens the ride, or another address, on a touch screen, where controls are taller. The first tab
// leaves that browser signed in.
pub fn Phone.new(party: Party, name: Str, screen: Screen = :medium, address: Str? = none) -> Phone {
  browser = "{name}'s phone"
  party.client(name).open_tab("/", browser: browser).close()
  tab = open_blank_tab(browser: browser)
  tab.add_touch_screen()
  tab.resize(screen.width, screen.height)
  tab.visit(address else "/rides/{party.code}")
  wait(1s)
  Phone { tab, screen }
}

pub fn Phone.notice_boxes(self) -> List<BoundingBox> {
  if @tab.is_visible(any_notice) { @tab.bounding_boxes(any_notice) } else { [] }
}

// Whether all of it is on the screen, without scrolling.
pub fn Phone.has_in_sight(self, target: Str) -> Bool {
  if not @tab.is_visible(target) { return false }
  @tab.bounding_boxes(target).all(box => box.y >= 0.0 and box.y + box.height <= F64(@screen.height))
}

// Whether all of a control is in sight, with no notice over it.
pub fn Phone.is_clear(self, target: Str) -> Bool {
  @has_in_sight(target)
    and @tab.bounding_boxes(target).all(box => not @notice_boxes().any(it => it.overlaps(box)))
}

// Whether a notice with this text is in sight, with no other over it.
pub fn Phone.can_read(self, text: Str) -> Bool {
  notice = css("#notices > *, .notice, .toast, .form-error", showing: text)
  if not @has_in_sight(notice) { return false }
  box = @tab.bounding_box(notice)
  not @notice_boxes().any(it => it != box and it.overlaps(box))
}

// Unlike `click`, this doesn't look for a part of the control that's uncovered.
pub fn Phone.tap_middle(self, target: Str) {
  expect @is_clear(target)
  box = @tab.bounding_box(target)
  @tab.point_at(target, box.width / 2.0, box.height / 2.0)
  @tab.pointer_down()
  @tab.pointer_up()
  wait(1s)
}

pub fn Phone.scroll_to_top(self) {
  @tab.scroll_by(css(".logbook"), 0.0, -4000.0)
  wait(1s)
}
