// Evenings, as they're played from the booth.
import test_tabs { BrowserTab, css, open_tab, role, wait }
import ./player {
  SilentSpeakers, blend_in, call_it_a_night, cut_to, dancers, start_night, talker_count, time,
  wait_until,
}
import ./rules/guests { Guest }
import ./speakers { Speakers }

with test_tabs, Speakers = SilentSpeakers {}

fn timings(tab: BrowserTab) -> List<Text> { tab.texts(css(".timing")) }

fn taxi_of(tab: BrowserTab, tie: Str) -> Text {
  tab.texts(css("[data-tie={tie}] .timing")).filter(text => text.starts_with("Taxi")).join("")
}

fn is_listed(tab: BrowserTab, place: Int, tie: Str) -> Bool {
  tab.attribute(css(".pair:nth-child({place})"), "data-tie") == tie
}

fn is_here(tab: BrowserTab, guest: Guest) -> Bool {
  tab.count(css("[data-guest={guest.name}]:not(.expected, .gone)")) == 1
}

fn in_hall(tab: BrowserTab) -> Text {
  Guest.all.filter(guest => is_here(tab, guest)).map(guest => guest.called).join(" ")
}

fn cabs(tab: BrowserTab) -> List<Text> { tab.texts(css(".cab")) }

fn news(tab: BrowserTab) -> List<Text> { tab.texts(css("[role=log].news p")) }

test "the list gives each pair's two times, earliest taxi first, and none in Full house" {
  expect timings(start_night()).is_empty()
  tab = start_night(address: "/?evening=1")
  expect tab.texts(css(".history strong")).join(" ")
    == "Mo Geoff Juno Kit shy Priya Tom Winston shy Dez Bev Carol Ray Lenny Walt shy Odette"
  expect timings(tab).chunks(2).map(pair => pair.join(" / ")) == [
    "Came at 8:00 pm / Taxi 8:30 pm",
    "Taxi 8:50 pm / Comes at 8:20 pm",
    "Comes at 9:00 pm / Taxi 9:30 pm",
    "Taxi 9:45 pm / Comes at 9:15 pm",
    "Taxi 10:30 pm / Comes at 10:00 pm",
    "Taxi 11:10 pm / Comes at 10:40 pm",
    "Taxi 11:30 pm / Comes at 11:00 pm",
  ]
}

test "the address of an evening that was chosen gives the same times in another browser" {
  tab = open_tab("/")
  tab.type("Evening", "Evening 99")
  tab.click("Start the night")
  other = open_tab(tab.address(), browser: "other")
  other.press("escape")
  expect timings(other) == timings(tab) and taxi_of(other, "bandmates") == "Taxi 8:50 pm"
}

test "a taxi is said to be waiting until a talk has ended, and then to be sent away" {
  set_time_limit(2m)

  tab = start_night(address: "/?evening=1")
  wait_until(tab, "8:40 pm")
  expect cabs(tab) == ["Geoff"]
  expect dancers(tab).has("Geoff ’78") and taxi_of(tab, "parents") == "Taxi 8:30 pm, waiting"
  blend_in(tab, "Neon Telephone", 1180)
  wait_until(tab, "8:41 pm")

  // From here on, the page is read in the middle of each beat.
  wait(17 * 1m / 118 + 200ms)
  expect talker_count(tab) == 0
  for _ in 0..32 {
    wait(1m / 118)
    expect talker_count(tab) == 2 and taxi_of(tab, "parents") == "Taxi 8:30 pm, waiting"
    expect is_listed(tab, 1, "parents") and cabs(tab) == ["Geoff"]
    expect (taxi_of(tab, "pen_pals") == "Taxi 8:50 pm") == (time(tab) < "8:50 pm")
  }

  wait(1m / 118)
  expect talker_count(tab) == 0 and taxi_of(tab, "parents") == "Taxi 8:30 pm, sent away"
  expect taxi_of(tab, "pen_pals") == "Taxi 8:50 pm, gone" and cabs(tab).is_empty()
  expect is_listed(tab, 1, "friends") and is_listed(tab, 6, "parents")
  wait(7m)
  expect tab.texts(css(".score")) == ["Midnight · 1 of 7 pairs made up"]
  expect tab.texts(css(".couple h3")) == ["Mo & Geoff"]
  expect tab.has_text(css(".couple"), "Sent one taxi away and shared the next.")
}

test "someone who goes after a quarrel has no more tries, and adds nothing to the notes" {
  set_time_limit(2m)

  tab = start_night(address: "/?evening=1")
  wait_until(tab, "8:15 pm")
  cut_to(tab, "Thunder in July")
  wait_until(tab, "8:22 pm")
  blend_in(tab, "Sunday Ferry", 900)
  wait_until(tab, "8:27 pm")
  expect tab.texts(css(".bubble b")) == ["Mo, sore"]
  wait_until(tab, "8:34 pm")
  wait(3 * 1m / 90)
  expect talker_count(tab) == 2 and taxi_of(tab, "parents") == "Taxi 8:30 pm, waiting"
  expect is_listed(tab, 1, "parents") and tab.count(css(".prospects")) == 0
  wait_until(tab, "8:35 pm")
  expect taxi_of(tab, "parents") == "Taxi 8:30 pm, gone" and is_listed(tab, 7, "parents")
  expect tab.texts(css(".prospects")) == ["Not tonight."]

  known = tab.count(css(".memory"))
  expect tab.is_visible(role(:img, "Thunder in July makes Geoff sore"))
  cut_to(tab, "Umbrella Weather")
  wait_until(tab, "8:40 pm")
  expect tab.count(css(".memory")) == known
  call_it_a_night(tab)
  expect tab.texts(css(".alone figcaption"))[1]
    == "Geoff Quarreled with Mo, and has since thought of the perfect reply. Left by taxi at 8:35 pm"
}

test "a latecomer walks in to the music, and guests go with their requests as their taxis come" {
  set_time_limit(2m)

  tab = start_night(address: "/?evening=1")
  expect in_hall(tab) == "Mo Geoff Tom Bev Juno Winston Ray Walt" and tab.count(css(".chair")) == 14
  expect tab.texts(css(".signature")) == ["Mo", "Geoff", "Geoff", "Mo"]
  expect news(tab).is_empty()
  wait(600ms)
  expect news(tab) == ["8:00 pm Mo walks in. The hat wouldn’t fit in the car."]
  wait_until(tab, "8:05 pm")
  cut_to(tab, "Cherry Cola")
  wait_until(tab, "8:10 pm")
  expect dancers(tab) == ["Bev ’66"]
  wait_until(tab, "8:11 pm")
  expect dancers(tab) == ["Bev ’66", "Winston ’66", "Walt ’66"]

  kit_is_tender = role(:img, "Cherry Cola makes Kit tender")
  while time(tab) != "8:20 pm" {
    expect not tab.is_visible(kit_is_tender) and not is_here(tab, :kit)
    wait(200ms)
  }

  expect tab.is_visible(kit_is_tender) and is_here(tab, :kit)
  expect news(tab) == ["8:20 pm Kit walks in. Rehearsing “hello” took longer than planned."]
  expect tab.texts(css(".signature")) == ["Juno", "Mo", "Geoff", "Geoff", "Mo"]
  while not dancers(tab).has("Kit ’66") { wait(200ms) }
  expect time(tab) == "8:25 pm"

  for (guest, minute) in [
    (Guest.geoff, "8:30 pm"),
    (Guest.juno, "8:50 pm"),
    (Guest.tom, "9:30 pm"),
  ] {
    while is_here(tab, guest) { wait(400ms) }
    expect time(tab) == minute and not tab.texts(css(".signature")).has(guest.called)
    expect tab.texts(css(".signature")).count(writer => writer == "Mo") == 2
  }

  expect news(tab)
    == ["9:30 pm Tom’s taxi is here.", "9:30 pm Tom goes. There’s a ham to be won at karaoke."]
  expect in_hall(tab) == "Mo Priya Bev Kit Winston Dez Ray Walt"
}

test "the photographs tell who stayed for small talk, who went early and who never got there" {
  set_time_limit(2m)

  tab = start_night(address: "/?evening=1")
  cut_to(tab, "Leave a Light On")
  wait_until(tab, "8:10 pm")
  blend_in(tab, "Houseplant", 880, phrases: 3)
  wait_until(tab, "8:26 pm")
  expect [taxi_of(tab, "friends"), taxi_of(tab, "pen_pals")] == ["Taxi 9:30 pm", "Taxi 8:50 pm"]
  wait_until(tab, "8:27 pm")
  expect [taxi_of(tab, "friends"), taxi_of(tab, "pen_pals")]
    == ["Taxi 9:30 pm, sent away", "Taxi 8:50 pm, sent away"]
  tab.click("Overheard")
  expect tab.texts(css(".notes h3")) == ["Tom and Juno, a heart-to-heart 8:19 pm"]
  wait(3m)
  wait_until(tab, "9:35 pm")
  call_it_a_night(tab)

  expect tab.texts(css(".album h2")) == ["Left alone", "Never got there"]
  expect tab.texts(css(".couple h3")) == ["Tom & Juno"]
  expect tab.texts(css(".alone h3")).join(" ") == "Mo Geoff Priya Bev Kit Winston Dez Ray Walt"
  expect tab.texts(css(".absent h3")) == ["Carol", "Lenny", "Odette"]
  expect tab.texts(css(".alone figcaption"))[1]
    == "Geoff The suit has taken all that it can. Left by taxi at 8:30 pm"
  expect tab.count(css(".single small")) == 1
}

test "left to itself, an evening ends with three guests dancing and their taxis waiting" {
  set_time_limit(2m)

  tab = start_night(address: "/?evening=1")
  wait(8m)
  wait_until(tab, "11:59 pm")
  expect dancers(tab) == ["Geoff ’78", "Bev ’78", "Juno ’78"]
    and cabs(tab) == ["Geoff", "Bev", "Juno"]
  wait(3s)
  expect tab.texts(css(".album h2")) == ["Left alone"] and tab.count(css(".single")) == 14
  expect tab.texts(css(".single:has(small) :is(h3, small)")).chunks(2).map(each => each.join(": "))
    == [
      "Tom: Left by taxi at 9:30 pm",
      "Winston: Left by taxi at 9:45 pm",
      "Ray: Left by taxi at 11:10 pm",
      "Walt: Left by taxi at 11:30 pm",
    ]
}
