// Evenings, as they're played from the booth.
import test_tabs { BrowserTab, css, open_tab, role, wait }
import ./player {
  SilentSpeakers, bring_in, cut_to, dancers, start_evening, start_night, time, wait_until,
}
import ./speakers { Speakers }

with test_tabs, Speakers = SilentSpeakers {}

fn timings(tab: BrowserTab) -> List<Text> { tab.texts(css(".timing")) }

fn taxi_of(tab: BrowserTab, tie: Str) -> Text {
  tab.texts(css("[data-tie={tie}] .timing")).filter(text => text.starts_with("Taxi")).join("")
}

fn is_listed(tab: BrowserTab, place: Int, tie: Str) -> Bool {
  tab.attribute(css(".pair:nth-child({place})"), "data-tie") == tie
}

fn talkers(tab: BrowserTab) -> Int { tab.count(css(".guest.talking")) }

test "the list gives each pair's two times, earliest taxi first, and none in Full house" {
  expect timings(start_night()).is_empty()
  tab = start_evening()
  expect tab.texts(css(".history strong")).join(" ")
    == "Mo Geoff Juno Kit shy Priya Tom Winston shy Dez Bev Carol Ray Lenny Walt shy Odette"
  expect timings(tab).chunks(2).map(pair => pair.join(" / ")) == [
    "Came at 8:00 pm / Taxi 8:30 pm",
    "Taxi 8:50 pm / Comes at 8:20 pm",
    "Comes at 9:00 pm / Taxi 9:30 pm",
    "Taxi 9:45 pm / Comes at 9:15 pm",
    "Taxi 10:30 pm / Comes at 10:00 pm",
    "Taxi 11:10 pm / Comes at 10:40 pm",
    "Taxi 11:30 pm / Comes at 11:00 pm",
  ]
}

test "the address of an evening that was chosen gives the same times in another browser" {
  tab = open_tab("/")
  tab.type("Evening", "Evening 99")
  tab.click("Start the night")
  other = open_tab(tab.address(), browser: "other")
  other.press("escape")
  expect timings(other) == timings(tab) and taxi_of(other, "bandmates") == "Taxi 8:50 pm"
}

test "a taxi is said to be waiting until a talk has ended, and then to be sent away" {
  set_time_limit(2m)

  tab = start_evening()
  wait_until(tab, "8:40 pm")
  expect dancers(tab).has("Geoff ’78") and taxi_of(tab, "parents") == "Taxi 8:30 pm, waiting"
  bring_in(tab, "Neon Telephone", 1180)
  wait_until(tab, "8:41 pm")

  // From here on, the page is read in the middle of each beat.
  wait(17 * 1m / 118 + 200ms)
  expect talkers(tab) == 0
  for _ in 0..32 {
    wait(1m / 118)
    expect talkers(tab) == 2 and taxi_of(tab, "parents") == "Taxi 8:30 pm, waiting"
    expect is_listed(tab, 1, "parents")
    expect (taxi_of(tab, "pen_pals") == "Taxi 8:50 pm") == (time(tab) < "8:50 pm")
  }

  wait(1m / 118)
  expect talkers(tab) == 0 and taxi_of(tab, "parents") == "Taxi 8:30 pm, sent away"
  expect taxi_of(tab, "pen_pals") == "Taxi 8:50 pm, gone"
  expect is_listed(tab, 1, "friends") and is_listed(tab, 6, "parents")
}

test "someone who goes after a quarrel has no more tries, and adds nothing to the notes" {
  set_time_limit(2m)

  tab = start_evening()
  wait_until(tab, "8:15 pm")
  cut_to(tab, "Thunder in July")
  wait_until(tab, "8:22 pm")
  bring_in(tab, "Sunday Ferry", 900)
  wait_until(tab, "8:27 pm")
  expect tab.texts(css(".bubble b")) == ["Mo, sore"]
  wait_until(tab, "8:34 pm")
  wait(3 * 1m / 90)
  expect talkers(tab) == 2 and taxi_of(tab, "parents") == "Taxi 8:30 pm, waiting"
  expect is_listed(tab, 1, "parents") and tab.count(css(".standing")) == 0
  wait_until(tab, "8:35 pm")
  expect taxi_of(tab, "parents") == "Taxi 8:30 pm, gone" and is_listed(tab, 7, "parents")
  expect tab.texts(css(".standing")) == ["Not tonight."]

  known = tab.count(css(".memory"))
  expect tab.is_visible(role(:img, "Thunder in July makes Geoff sore"))
  cut_to(tab, "Umbrella Weather")
  wait_until(tab, "8:40 pm")
  expect tab.count(css(".memory")) == known
}
