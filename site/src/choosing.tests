import test_tabs { BrowserTab, css, open_tab, wait }
import ./player { SilentSpeakers, call_it_a_night, start_night, time, wait_until }
import ./speakers { Speakers }

with test_tabs, Speakers = SilentSpeakers {}

fn evening_shown(tab: BrowserTab) -> Text { tab.texts(css(".evening")).join(", ") }

fn ask_for(tab: BrowserTab, title: Str) {
  tab.type("Evening", title)
  tab.click("Start a new night")
}

test "an address that names no evening, or an impossible one, gives Full house" {
  tab = open_tab(each("/", "/?evening=0", "/?evening=100", "/?evening=soon", "/?evening="))
  tab.press("escape")
  expect evening_shown(tab) == "Full house" and tab.count(css(".guest")) == 14
  expect tab.texts(css(".signature")) == ["Mo", "Priya", "Kit"]
}

test "an evening that's chosen before the night begins starts without a question" {
  tab = open_tab("/?evening=7")
  expect tab.value("Evening") == "7"
  (title, address) = each(("Evening 12", "/?evening=12"), ("Full house", "/"))
  tab.type("Evening", title)
  tab.click("Start the night")
  expect evening_shown(tab) == title and tab.address() == address and tab.count(css("dialog")) == 0
  wait(3s)
  expect time(tab) == "8:01 pm"
}

test "choosing an evening during a night asks first, and keeps the notes" {
  tab = start_night()
  wait_until(tab, "8:05 pm")
  tab.click("Pause")
  before = tab.screen()
  tab.click("Show the instructions")
  ask_for(tab, "Evening 99")
  wait(5s)
  tab.click("Keep this night")
  for label in ["Back to the floor", "Pause"] { tab.click(label) }
  expect tab.screen() == before

  tab.click("Show the instructions")
  ask_for(tab, "Evening 99")
  tab.click("Start it")
  expect (evening_shown(tab), time(tab), tab.address()) == ("Evening 99", "8:00 pm", "/?evening=99")
  expect tab.count(css(".memory")) == 3 and tab.count(css("dialog")) == 0
  wait(3s)
  expect time(tab) == "8:01 pm"
}

test "the photographs name the evening, and offer it again or the next" {
  (address, title, next) = each(
    ("/", "Full house", 1),
    ("/?evening=41", "Evening 41", 42),
    ("/?evening=99", "Evening 99", 1),
  )
  tab = start_night(address: address)
  call_it_a_night(tab)
  expect evening_shown(tab) == title
  tab.click("Play the night again")
  expect evening_shown(tab) == title and tab.address() == address
  call_it_a_night(tab)
  tab.click("Next evening")
  expect evening_shown(tab) == "Evening {next}" and tab.address() == "/?evening={next}"
  expect time(tab) == "8:00 pm" and tab.is_visible("Pause")
}

test "forgetting keeps the evening, even if another is picked in the list" {
  tab = start_night(address: "/?evening=5")
  wait(3s)
  tab.click("Show the instructions")
  tab.type("Evening", "Evening 6")
  for label in ["Forget what I’ve learned", "Forget it all"] { tab.click(label) }
  expect (evening_shown(tab), time(tab), tab.address()) == ("Evening 5", "8:00 pm", "/?evening=5")
}
