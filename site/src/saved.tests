// These use the browser's own audio, since a page can't reach a test's speakers while it reloads.
import test_tabs { BrowserTab, css, open_blank_tab, role, wait }
import ./player {
  blend_in, call_it_a_night, cut_to, dancers, finish_blend, start_night, talker_count, time,
  wait_until,
}
import ./rules/guests { mood_of }

with test_tabs

const mo_is_giddy = "Neon Telephone makes Mo giddy"
const forget = "Forget what I’ve learned"

fn knows(tab: BrowserTab, meaning: Str) -> Bool { tab.is_visible(role(:img, meaning)) }

// How many memories the list of guests shows, and how many the crate does.
fn counts(tab: BrowserTab) -> (Int, Int) {
  (tab.count(css(".memory")), tab.count(css(".face[data-tip]")))
}

fn reload(tab: BrowserTab) {
  tab.reload()
  tab.press("escape")
}

test "a reload in the middle of a talk starts afresh, and keeps the notes until they're forgotten" {
  set_time_limit(2m)

  tab = start_night()
  wait_until(tab, "8:05 pm")
  blend_in(tab, "Neon Telephone", 1180)
  while talker_count(tab) == 0 { wait(500ms) }
  tab.reload()
  expect tab.is_visible("Start the night")
  tab.press("escape")
  expect time(tab) == "8:00 pm" and tab.texts(css(".signature")) == ["Mo", "Priya", "Kit"]
  expect knows(tab, mo_is_giddy) and counts(tab) == (6, 6)
  tab.click("Overheard")
  expect tab.has_text(css(".notes"), "Nobody has talked yet.")

  for label in ["Show the instructions", forget, "Keep my notes"] { tab.click(label) }
  reload(tab)
  expect knows(tab, mo_is_giddy)
  for label in ["Show the instructions", forget, "Forget it all"] { tab.click(label) }
  reload(tab)
  expect not knows(tab, mo_is_giddy) and counts(tab) == (0, 0)
}

test "a memory is saved on the beat that it's found, and not for being in the headphones" {
  tab = start_night()
  for label in ["Cue Neon Telephone", "Pause", "Listen in the headphones"] { tab.click(label) }
  wait(3s)
  expect tab.stored_keys(:local).is_empty()
  tab.click("Play")
  while counts(tab).0 == 0 { wait(100ms) }
  expect tab.stored_keys(:local) == [
    "our-song/found/bev/mirrorball", "our-song/found/geoff/mirrorball",
    "our-song/found/juno/mirrorball",
  ]
}

test "two tabs keep each other's finds, whether they take turns or play at once" {
  set_time_limit(2m)

  (first, second) = (start_night(), start_night())
  cut_to(first, "Cherry Cola")
  if each(true, false) { finish_blend(first) }
  cut_to(second, "Sunday Ferry")
  finish_blend(second)
  for tab in [first, second] {
    expect counts(tab) == (10, 10)
    reload(tab)
    expect knows(tab, "Cherry Cola makes Kit tender")
      and knows(tab, "Sunday Ferry makes Ray wistful")
    expect counts(tab) == (10, 10)
  }
}

test "each guest and record is saved under the name that it has always had" {
  expect Guest.all.map(guest => guest.name).join(" ")
    == "mo geoff priya tom bev carol juno kit winston dez ray lenny walt odette"
  expect Record.all.map(record => record.name).join(" ")
    == "lighthouse cherry whistle ferry mirrorball telephone thunder sunrise umbrella pineapple foxes houseplant"
}

test "every memory that's been saved is shown" {
  tab = open_blank_tab()
  for guest in Guest.all {
    for record in Record.all.filter(record => mood_of(guest, record) is not none) {
      tab.store(:local, "our-song/found/{guest.name}/{record.name}", "yes")
    }
  }

  tab.visit("/")
  expect counts(tab) == (42, 42)
}

test "with storage that's full or holds nonsense, a night can be played to its photographs" {
  set_time_limit(2m)

  tab = open_blank_tab()
  tab.set_frame_rate(1)
  if each(true, false) {
    tab.set_storage_full(true)
  } else {
    for key in ["", "found/", "found/mo/cherry", "found/nobody/ferry", "erased"] {
      tab.store(:local, "our-song/{key}", "\{\"nonsense")
    }
  }

  tab.visit("/")
  expect counts(tab) == (0, 0)
  tab.click("Start the night")
  blend_in(tab, "Neon Telephone", 1200)
  finish_blend(tab)
  expect knows(tab, mo_is_giddy)
  call_it_a_night(tab)
  expect tab.texts(css(".couple h3")) == ["Mo & Geoff"]
  tab.click("Play the night again")
  expect counts(tab) == (6, 6) and tab.count(role(:alert)) == 0
}

test "what's been found stays on the page if the storage is spoiled or cleared behind its back" {
  tab = start_night()
  wait(1s)
  tab.click("Pause")
  value: Text? = each(some("nonsense"), none)
  for key in tab.stored_keys(:local) { tab.store(:local, key, value) }
  expect counts(tab) == (3, 3)
}

test "forgetting is offered only while something is known" {
  tab = start_night()
  tab.click("Show the instructions")
  expect not tab.is_visible(forget)
  tab.click("Back to the floor")
  wait(1s)
  tab.click("Show the instructions")
  expect tab.is_visible(forget)
}

test "declining to forget changes nothing" {
  tab = start_night()
  blend_in(tab, "Neon Telephone", 1200)
  wait(4s)
  tab.click("Show the instructions")
  (screen, keys) = (tab.screen(), tab.stored_keys(:local))
  tab.click(forget)
  wait(5s)
  if each(true, false) { tab.click("Keep my notes") } else { tab.press("escape") }
  wait(5s)
  expect tab.screen() == screen and tab.stored_keys(:local) == keys and tab.is_focused(forget)
}

test "forgetting starts a new night with blank notes, even if the storage is full" {
  tab = start_night()
  tab.store(:local, "another-site", "its own")
  blend_in(tab, "Neon Telephone", 1200)
  wait(4s)
  tab.set_storage_full(each(false, true))
  for label in ["Show the instructions", forget, "Forget it all"] { tab.click(label) }
  expect counts(tab) == (0, 0) and time(tab) == "8:00 pm" and dancers(tab).is_empty()
  expect tab.texts(css(".turntable h2")) == ["Mirrorball Heart", "Nothing yet"]
  expect tab.texts(css(".signature")) == ["Mo", "Priya", "Kit"]
  wait(4s)
  tab.press("p")
  expect time(tab) == "8:01 pm" and counts(tab) == (3, 3) and tab.is_visible("Play")
  reload(tab)
  expect not knows(tab, mo_is_giddy) and tab.stored(:local, "another-site") == "its own"
}

test "another tab forgets too, and saves only what it finds afterward" {
  set_time_limit(2m)

  other = start_night()
  cut_to(other, "Neon Telephone")
  finish_blend(other)
  cut_to(other, "Cherry Cola")
  finish_blend(other)
  other.click("Pause")

  tab = start_night()
  for label in ["Show the instructions", forget, "Forget it all", "Pause"] { tab.click(label) }
  wait(1s)
  expect counts(other) == (0, 0) and other.texts(css(".turntable h2"))[0] == "Cherry Cola"
  other.click("Play")
  wait(2s)
  expect counts(other) == (4, 4)
  reload(tab)
  expect counts(tab) == (4, 4) and knows(tab, "Cherry Cola makes Kit tender")
}

test "a reload starts the evening that was chosen afresh" {
  set_time_limit(2m)

  tab = open_blank_tab()
  tab.set_frame_rate(1)
  tab.visit("/")
  tab.type("Evening", "Evening 99")
  tab.click("Start the night")
  wait_until(tab, "8:01 pm")
  reload(tab)
  expect tab.texts(css(".evening")) == ["Evening 99"] and time(tab) == "8:00 pm"
  expect counts(tab) == (3, 3)
}
