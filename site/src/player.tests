// What the page tests do and look at.
import test_tabs { BrowserTab, css, open_blank_tab, open_tab, wait }
import ./music/instruments { Note }
import ./speakers { Speakers }

// With these a test needs no real browser.
pub data SilentSpeakers {}

pub SilentSpeakers is Speakers {
  fn switch_on(self) {}
  fn play_beat(self, _notes: [Note], _seconds: F64, _cuts_in: Bool) {}
  fn hush(self) {}
}

pub fn start_night() -> BrowserTab {
  tab = open_tab("/")
  tab.click("Start the night")
  tab
}

pub fn start_evening(number: Int = 1) -> BrowserTab {
  tab = open_tab("/?evening={number}")
  tab.set_frame_rate(1)
  tab.click("Start the night")
  tab
}

pub fn start_in_window(width: Int, height: Int, is_touch: Bool, address: Str = "/") -> BrowserTab {
  tab = open_blank_tab()
  if is_touch { tab.add_touch_screen() }
  tab.set_reduced_motion(true)
  tab.set_frame_rate(1)
  tab.resize(width, height)
  tab.visit(address)
  tab.click("Start the night")
  tab
}

pub fn dancers(tab: BrowserTab) -> List<Text> { tab.texts(css(".name-tag")) }

pub fn time(tab: BrowserTab) -> Text { tab.texts(css("[role=timer]")).join("") }

pub fn wait_until(tab: BrowserTab, minute: Str) {
  while time(tab) != minute { wait(100ms) }
}

pub fn advice(tab: BrowserTab) -> Text { tab.texts(css(".advice")).join("") }

// Cues a record, sets both turntables to one tempo and starts the blend.
pub fn bring_in(tab: BrowserTab, title: Str, tempo: Int, length: Str = "2 phrases") {
  tab.click("Cue {title}")
  tab.type("Speed of the playing record", "{tempo}")
  tab.type("Speed of the next record", "{tempo}")
  tab.click(length)
  tab.click("Bring it in")
}

pub fn cut_to(tab: BrowserTab, title: Str) {
  for label in ["Cue {title}", "Quick cut", "Bring it in"] { tab.click(label) }
}

pub fn finish_blend(tab: BrowserTab) {
  while not tab.is_visible(css("h2", text: "Nothing yet")) { wait(2s) }
}

pub fn call_it_a_night(tab: BrowserTab) {
  tab.click("Call it a night")
  tab.click("Lights up")
}
