// These use the browser's own audio, since a page can't reach a test's speakers while it reloads.
import test_tabs { BrowserTab, css, open_blank_tab, role, wait }
import ./player { bring_in, call_it_a_night, finish_blend, start_night, time, wait_until }
import ./rules/guests { mood_of }

with test_tabs

const mo_is_giddy = "Neon Telephone makes Mo giddy"

fn knows(tab: BrowserTab, meaning: Str) -> Bool { tab.is_visible(role(:img, meaning)) }

// How many memories the list of guests shows, and how many the crate does.
fn counts(tab: BrowserTab) -> (Int, Int) {
  (tab.count(css(".memory")), tab.count(css(".face[data-tip]")))
}

fn start() -> BrowserTab {
  tab = start_night()
  tab.set_frame_rate(1)
  tab
}

fn reload(tab: BrowserTab) {
  tab.reload()
  tab.press("escape")
}

fn cut_to(tab: BrowserTab, title: Str) {
  for label in ["Cue {title}", "Quick cut", "Bring it in"] { tab.click(label) }
}

test "a reload in the middle of a talk starts the night afresh, and keeps the notes" {
  set_time_limit(2m)

  tab = start()
  wait_until(tab, "8:05 pm")
  bring_in(tab, "Neon Telephone", 1180)
  while tab.count(css(".guest.talking")) == 0 { wait(500ms) }
  tab.reload()
  expect tab.is_visible("Start the night")
  tab.press("escape")
  expect time(tab) == "8:00 pm" and tab.texts(css(".signature")) == ["Mo", "Priya", "Kit"]
  expect knows(tab, mo_is_giddy) and counts(tab) == (6, 6)
  tab.click("Overheard")
  expect tab.has_text(css(".notes"), "Nobody has talked yet.")
}

test "a memory is saved on the beat that it's found, and not for being in the headphones" {
  tab = start()
  for label in ["Cue Neon Telephone", "Pause", "Listen in the headphones"] { tab.click(label) }
  wait(3s)
  expect tab.stored_keys(:local).is_empty()
  tab.click("Play")
  while counts(tab).0 == 0 { wait(100ms) }
  expect tab.stored_keys(:local) == [
    "our-song/found/bev/mirrorball", "our-song/found/geoff/mirrorball",
    "our-song/found/juno/mirrorball",
  ]
}

test "two tabs keep each other's finds, whether they take turns or play at once" {
  set_time_limit(2m)

  (first, second) = (start(), start())
  cut_to(first, "Cherry Cola")
  if each(true, false) { finish_blend(first) }
  cut_to(second, "Sunday Ferry")
  finish_blend(second)
  for tab in [first, second] {
    expect counts(tab) == (10, 10)
    reload(tab)
    expect knows(tab, "Cherry Cola makes Kit tender")
      and knows(tab, "Sunday Ferry makes Ray wistful")
    expect counts(tab) == (10, 10)
  }
}

test "each guest and record is saved under the name that it has always had" {
  expect Guest.all.map(guest => guest.name).join(" ")
    == "mo geoff priya tom bev carol juno kit winston dez ray lenny walt odette"
  expect Record.all.map(record => record.name).join(" ")
    == "lighthouse cherry whistle ferry mirrorball telephone thunder sunrise umbrella pineapple foxes houseplant"
}

test "every memory that's been saved is shown" {
  tab = open_blank_tab()
  for guest in Guest.all {
    for record in Record.all.filter(record => mood_of(guest, record) is not none) {
      tab.store(:local, "our-song/found/{guest.name}/{record.name}", "yes")
    }
  }

  tab.visit("/")
  expect counts(tab) == (42, 42)
}

test "with storage that's full or holds nonsense, a night can be played to its photographs" {
  set_time_limit(2m)

  tab = open_blank_tab()
  tab.set_frame_rate(1)
  if each(true, false) {
    tab.set_storage_full(true)
  } else {
    for key in ["", "found/", "found/mo/cherry", "found/nobody/ferry", "found/geoff/mirrorball/x"] {
      tab.store(:local, "our-song/{key}", "\{\"nonsense")
    }
  }

  tab.visit("/")
  expect counts(tab) == (0, 0)
  tab.click("Start the night")
  bring_in(tab, "Neon Telephone", 1200)
  finish_blend(tab)
  expect knows(tab, mo_is_giddy)
  call_it_a_night(tab)
  expect tab.texts(css(".couple h3")) == ["Mo & Geoff"]
  tab.click("Play the night again")
  expect counts(tab) == (6, 6) and tab.count(role(:alert)) == 0
}

test "what's been found stays on the page if the storage is spoiled or cleared behind its back" {
  tab = start()
  wait(1s)
  tab.click("Pause")
  value: Text? = each(some("nonsense"), none)
  for key in tab.stored_keys(:local) { tab.store(:local, key, value) }
  expect counts(tab) == (3, 3)
}
