// Steps and readings that the page's tests share.
import json
import test_tabs { BrowserTab, becomes_true, css, open_blank_tab, open_tab, role, wait }
import ./rules/basho { Basho }

pub fn open_page() -> BrowserTab {
  tab = open_tab("/")
  tab.set_frame_rate(10)
  tab
}

// Its text is larger than a narrow window's.
pub fn open_touch_screen(width: Int, height: Int) -> BrowserTab {
  tab = open_blank_tab()
  tab.add_touch_screen()
  tab.resize(width, height)
  tab.set_frame_rate(10)
  tab.visit("/")
  tab
}

// Writes a save as another tab would.
pub fn store_save(tab: BrowserTab, save: Str, is_heard: Bool = true) {
  tab.store(:local, "basho", save, is_heard: is_heard)
}

pub fn reload_with(tab: BrowserTab, save: Str) {
  store_save(tab, save)
  tab.reload()
}

pub fn page_with(save: Str) -> BrowserTab {
  tab = open_page()
  reload_with(tab, save)
  tab
}

pub fn phone_with(save: Str) -> BrowserTab {
  tab = open_touch_screen(390, 800)
  reload_with(tab, save)
  tab
}

// No cell of the table in this element is cut off, or has to be scrolled to sideways. The last
// width is that of a phone on its side.
pub fn expect_whole_on_phones(tab: BrowserTab, selector: Str) {
  for width in [320, 340, 360, 375, 385, 390, 412, 430, 844] {
    tab.resize(width, 800)
    expect not tab.overflows_horizontally(css("{selector} :is(td, th)"))
    expect not tab.overflows_horizontally(css("{selector} > div"))
    expect not tab.overflows_horizontally(css("html"))
    box = tab.bounding_box(css("{selector} table"))
    expect box.x >= 0.0 and box.x + box.width <= F64(width)
  }
}

pub fn saved_in(tab: BrowserTab) -> Basho {
  json.try_decode<Basho>(tab.stored(:local, "basho") else "") else panic("nothing is saved")
}

// Points at a place in the ring, which is given in centimeters from its middle.
pub fn point_to(tab: BrowserTab, x: F64, y: F64) {
  tab.point_at(role(:img, "The ring"), x, y * 0.574 - 64.0)
}

pub fn start_bout(tab: BrowserTab) {
  tab.click("Fight")
  wait(1600ms)
}

pub fn gauge(tab: BrowserTab, label: Str) -> Int {
  tab.attribute(css("[aria-label='{label}']"), "aria-valuenow")?.to_int()
    else panic("no reading for {label}")
}

pub fn waits_for(tab: BrowserTab, text: Str) -> Bool {
  becomes_true(60s, () => tab.is_visible(text))
}

// Goes all in with the keys, which needs no layout.
pub fn charge(tab: BrowserTab) {
  for key in ["space", "shift", "right"] { tab.key_down(key) }
}

pub fn let_go(tab: BrowserTab) {
  for key in ["space", "shift", "right"] { tab.key_up(key) }
}

pub fn win_first_bout(tab: BrowserTab) {
  start_bout(tab)
  charge(tab)
  expect waits_for(tab, "You win")
  wait(100ms)
  let_go(tab)
}

// Fights the next bout with these keys held from before it starts until it ends.
pub fn fight_holding(tab: BrowserTab, keys: List<Text>) {
  for key in keys { tab.key_down(key) }
  tab.click("Fight")
  expect waits_for(tab, "Continue")
  for key in keys { tab.key_up(key) }
}

// Takes one habit out of the save, so that the next rival doesn't believe that anyone keeps away.
pub fn hide_keeping_away(tab: BrowserTab) {
  save = json.encode(saved_in(tab))
  store_save(tab, save.replace(`"kept_away":true`, `"kept_away":false`))
}

// Each line of the result.
pub fn report(tab: BrowserTab) -> List<Text> { tab.texts(css("[aria-label=Result] :is(h2, p)")) }

pub fn move_on(tab: BrowserTab) {
  expect waits_for(tab, "Continue")
  tab.click("Continue")
}

// What the notes before a bout say of the two men's ranks, and of their bouts with each other.
pub fn billing(tab: BrowserTab) -> Text { tab.texts(css(".billing")).join("") }

// Each row of the standings, as in "Yanagi 2–1".
pub fn standings(tab: BrowserTab) -> List<Text> {
  scores = tab.texts(css(".standings td:last-child"))
  var rows = List<Text>()
  for i, name in tab.texts(css(".standings .name")) { rows.push("{name} {scores[i]}") }
  rows
}
