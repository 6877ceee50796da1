// What the page tests do and look at.
import test_tabs { BoundingBox, BrowserTab, css, open_blank_tab, wait }
import ./music/instruments { Note }
import ./speakers { Speakers }

// With these a test needs no real browser.
pub data SilentSpeakers {}

pub SilentSpeakers is Speakers {
  fn switch_on(self) {}
  fn play_beat(self, _notes: [Note], _seconds: F64, _cuts_in: Bool) {}
  fn hush(self) {}
}

pub data Screen { width: Int, height: Int, is_touch: Bool = false }

// Opens the page, and starts the night that its address names. A test that gives a screen is going
// to measure things, so they're kept from gliding about.
pub fn start_night(address: Str = "/", screen: Screen? = none) -> BrowserTab {
  tab = open_blank_tab()

  // The page moves by its own clock and not by frames, so more of them would only slow a test.
  tab.set_frame_rate(1)
  if screen is some(given) {
    if given.is_touch { tab.add_touch_screen() }
    tab.set_reduced_motion(true)
    tab.resize(given.width, given.height)
  }

  tab.visit(address)
  tab.click("Start the night")
  tab
}

pub fn touch_screen(width: Int, height: Int) -> Screen { Screen { width, height, is_touch: true } }

pub fn dancers(tab: BrowserTab) -> List<Text> { tab.texts(css(".name-tag")) }

pub fn talker_count(tab: BrowserTab) -> Int { tab.count(css(".guest.talking")) }

// The speakers are sent each beat as it begins.
pub fn beats_played() -> Int { Speakers.play_beat.calls.size }

pub fn time(tab: BrowserTab) -> Text { tab.texts(css("[role=timer]")).join("") }

pub fn wait_until(tab: BrowserTab, minute: Str) {
  while time(tab) != minute { wait(100ms) }
}

pub fn advice(tab: BrowserTab) -> Text { tab.texts(css(".advice")).join("") }

pub fn is_inside(box: BoundingBox, outer: BoundingBox) -> Bool {
  outer.x <= box.x
    and box.x + box.width <= outer.x + outer.width
    and outer.y <= box.y
    and box.y + box.height <= outer.y + outer.height
}

// Cues a record, sets both turntables to one tempo and starts the blend.
pub fn blend_in(tab: BrowserTab, title: Str, tempo: Int, phrases: Int = 2) {
  tab.click("Cue {title}")
  set_both_speeds(tab, tempo)
  tab.click("{phrases} phrases")
  tab.click("Bring it in")
}

// A cut works at any speeds, so the turntables are left alone unless there's a tempo.
pub fn cut_to(tab: BrowserTab, title: Str, tempo: Int? = none) {
  line_up_cut(tab, title)
  if tempo is some(both) { set_both_speeds(tab, both) }
  tab.click("Bring it in")
}

// This stops short of "Bring it in", for a test that has more to do first.
pub fn line_up_cut(tab: BrowserTab, title: Str) {
  for label in ["Cue {title}", "Quick cut"] { tab.click(label) }
}

fn set_both_speeds(tab: BrowserTab, tempo: Int) {
  tab.type("Speed of the playing record", "{tempo}")
  tab.type("Speed of the next record", "{tempo}")
}

pub fn finish_blend(tab: BrowserTab) {
  while not tab.is_visible(css("h2", text: "Nothing yet")) { wait(2s) }
}

pub fn call_it_a_night(tab: BrowserTab) {
  tab.click("Call it a night")
  tab.click("Lights up")
}
