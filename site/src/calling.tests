// Calls, as they're made on the page.
import test_tabs { BrowserTab, css, open_tab, wait }
import ./player {
  SilentSpeakers, beats_played, blend_in, call_it_a_night, cut_to, dancers, start_night,
  talker_count, time, wait_until,
}
import ./rules/guests { Guest }
import ./speakers { Speakers }

with test_tabs, Speakers = SilentSpeakers {}

fn calls_left(tab: BrowserTab) -> Text { tab.texts(css(".calls-left")).join("") }

fn said(tab: BrowserTab) -> List<Text> { tab.texts(css(".hall [role=log].said p")) }

fn wait_beats(count: Int) {
  target = beats_played() + count
  while beats_played() < target { wait(100ms) }
}

// This stops on the first beat of 8:07, when Kit, Winston and Walt are listening.
fn cut_to_cherry_cola() -> BrowserTab {
  tab = start_night()
  wait_until(tab, "8:05 pm")
  cut_to(tab, "Cherry Cola")
  wait_until(tab, "8:07 pm")
  tab
}

test "Kit is called from the guest list, talks to Juno, and leaves with Juno" {
  tab = start_night()
  wait_until(tab, "8:05 pm")
  blend_in(tab, "Cherry Cola", 1200)
  wait_until(tab, "8:07 pm")
  expect calls_left(tab) == "3 calls left"
  tab.click("Call Kit")
  expect calls_left(tab) == "2 calls left" and not dancers(tab).has("Kit ’66")
  wait_beats(1)
  expect dancers(tab) == ["Geoff ’78", "Bev ’66", "Juno ’78", "Kit ’66"]
  wait_until(tab, "8:11 pm")
  expect dancers(tab)[3..] == ["Kit ’66", "Winston ’66", "Walt ’66"] and talker_count(tab) == 0
  wait_beats(1)
  expect tab.texts(css(".bubble b")) == ["Juno, giddy"] and talker_count(tab) == 2
  call_it_a_night(tab)
  expect tab.texts(css(".couple h3")) == ["Juno & Kit"]
}

test "calls in a pause wait for Play, there's no fourth, and a new night has three again" {
  tab = cut_to_cherry_cola()
  tab.click("Pause")
  for (name, left) in [
    ("Kit", "2 calls left"),
    ("Kit", "2 calls left"),
    ("Winston", "1 call left"),
    ("Walt", "No calls left"),
  ] {
    tab.click("Call {name}")
    expect calls_left(tab) == left
  }

  wait(1m)
  expect time(tab) == "8:07 pm" and tab.count(css(".paused")) == 1 and dancers(tab) == ["Bev ’66"]
  expect tab.count(css(".history .called")) == 3
  tab.click("Play")
  wait(1m / 122 + 50ms)
  expect dancers(tab) == ["Bev ’66", "Kit ’66", "Winston ’66", "Walt ’66"]

  wait_until(tab, "8:10 pm")
  cut_to(tab, "Neon Telephone")
  wait_until(tab, "8:15 pm")
  cut_to(tab, "Whistle Me Home")
  wait_until(tab, "8:17 pm")
  tab.click("Call Walt")
  expect said(tab) == ["You’ve made tonight’s three calls."]
  while not dancers(tab).has("Walt ’69") { wait(100ms) }
  expect time(tab) == "8:21 pm" and calls_left(tab) == "No calls left"
  call_it_a_night(tab)
  tab.click("Play the night again")
  expect calls_left(tab) == "3 calls left"
}

test "the guest list offers to call just those whom a call would get up" {
  tab = cut_to_cherry_cola()
  expect tab.texts(css(".history:has(> button[aria-disabled=false]) strong"))
    == ["Kit shy", "Winston shy", "Walt shy"]
}

test "a call's button keeps the focus as its guest gets up, and as their pair moves down the list" {
  tab = start_night(address: "/?evening=1")
  wait_until(tab, "8:18 pm")
  blend_in(tab, "Cherry Cola", 1200)
  wait_until(tab, "8:21 pm")
  tab.press_in("Call Kit", "enter")
  wait_beats(1)
  expect dancers(tab).has("Kit ’66") and tab.is_focused("Call Kit")
  wait_until(tab, "8:34 pm")
  expect tab.texts(css(".pair:nth-child(7) .timing"))[0] == "Taxi 8:50 pm, sent away"
  expect tab.is_focused("Call Kit") and calls_left(tab) == "2 calls left"
}

test "the DJ's words show for five seconds, paused or not, and a refusal doesn't cut them short" {
  tab = cut_to_cherry_cola()
  if each(false, true) { tab.click("Pause") }
  expect said(tab).is_empty()
  tab.click("Call Kit")
  expect said(tab) == ["Kit, this one’s for you!"]
  wait(3s)
  tab.click("Call Bev")
  wait(1900ms)
  expect said(tab) == ["Kit, this one’s for you!", "Bev is already dancing."]
  wait(200ms)
  expect said(tab) == ["Bev is already dancing."]
  wait(3s)
  expect said(tab).is_empty()
}

test "a call soon after another adds its name, and a new night begins with nothing said" {
  tab = cut_to_cherry_cola()
  for name in ["Kit", "Kit"] { tab.click("Call {name}") }
  expect said(tab) == ["Kit, this one’s for you!", "Kit has heard you."]
  wait(3s)
  tab.click("Call Walt")
  wait(3s)
  expect said(tab) == ["Kit and Walt, this one’s for you!"]
  tab.click("Call Mo")
  call_it_a_night(tab)
  tab.click("Next evening")
  expect said(tab).is_empty() and calls_left(tab) == "3 calls left"
}

test "a call that couldn't work says why, and uses nothing" {
  tab = start_night(address: "/?evening=1")
  blend_in(tab, "Neon Telephone", 1180, phrases: 4)
  wait_until(tab, "8:06 pm")
  tab.type("Speed of the next record", "1030")
  wait_until(tab, "8:07 pm")
  for (name, why) in [
    ("Kit", "Kit isn’t in the hall."),
    ("Mo", "Mo is busy talking."),
    ("Walt", "Walt needs one of their records."),
    ("Tom", "Tom won’t dance to a clash."),
  ] {
    tab.click("Call {name}")
    expect said(tab) == [why] and calls_left(tab) == "3 calls left"
  }
}

test "a dancer can't be called, and Tom is called by pressing him in the hall" {
  tab = start_night()
  wait_until(tab, "8:05 pm")
  for label in ["Call Geoff", "Call Geoff to the floor"] { tab.click(label) }
  expect said(tab) == ["Geoff is already dancing."] and calls_left(tab) == "3 calls left"
  cut_to(tab, "Neon Telephone")
  wait_until(tab, "8:06 pm")
  tab.click("Call Tom to the floor")
  expect said(tab) == ["Tom, this one’s for you!"] and calls_left(tab) == "2 calls left"
  wait_beats(1)
  expect dancers(tab) == ["Tom ’84"] and tab.is_focused("Call Tom to the floor")
  wait_beats(1)
  expect dancers(tab) == ["Mo ’84", "Tom ’84"]
  wait_beats(3)
  expect dancers(tab) == ["Mo ’84", "Tom ’84"]
  wait_beats(1)
  expect dancers(tab) == ["Mo ’84", "Tom ’84", "Lenny ’84"] and time(tab) == "8:07 pm"
}

test "only those who are in the hall can be pressed there" {
  tab = start_night(address: "/?evening=1")
  expect Guest.all.filter(guest => tab.is_visible("Call {guest.called} to the floor"))
    == [Guest.mo, :geoff, :tom, :bev, :juno, :winston, :ray, :walt]
}

test "the instructions explain calls" {
  expect open_tab("/").has_text(css("dialog"), "Three times a night you can call a guest by name")
}
