import test_tabs { css, wait }
import ./player {
  SilentSpeakers, blend_in, cut_to, dancers, finish_blend, start_night, talker_count, wait_until,
}
import ./speakers { Speakers }

with test_tabs, Speakers = SilentSpeakers {}

test "a ring closes over a phrase, and then the two step aside and talk" {
  // At 120 a beat is half a second. The blend starts on beat 4, and Geoff is up on beat 7.
  tab = start_night()
  blend_in(tab, "Neon Telephone", 1200)
  wait(6100ms)
  expect tab.attribute(css(".gathered"), "stroke-dasharray") == "5 16"
  wait(5s)
  expect tab.attribute(css(".gathered"), "stroke-dasharray") == "15 16"
  expect tab.count(css(".bubble")) == 0
  wait(500ms)
  expect tab.texts(css(".bubble"))
    == ["Mo, giddy We once got nine girls in a phone booth to this. I was the ceiling."]
  expect tab.count(css(".phrase-ring")) == 0 and talker_count(tab) == 2
  expect dancers(tab) == ["Tom ’84", "Bev ’78", "Juno ’78", "Lenny ’84"]
  wait(12s)
  expect tab.texts(css(".bubble"))
    == ["Geoff, giddy And you still stand close enough to get burned."]
  wait(4s)
  expect tab.count(css(".bubble")) == 0
}

test "a blend from a full floor has Mo and Geoff talking 18 beats in, and they laugh" {
  tab = start_night()
  wait_until(tab, "8:05 pm")
  blend_in(tab, "Neon Telephone", 1180)
  wait_until(tab, "8:06 pm")
  wait(17 * 1m / 118)
  expect talker_count(tab) == 0
  wait(1m / 118)
  expect tab.count(css("[data-guest=mo].talking, [data-guest=geoff].talking")) == 2
  wait(20s)
  tab.click("Overheard")
  expect tab.texts(css(".notes h3")) == ["Mo and Geoff, a good laugh 8:10 pm"]
}

test "no ring forms between two who have made up, or while one of them is sitting down" {
  tab = start_night()
  blend_in(tab, "Neon Telephone", 1200, phrases: 4)
  wait(6s)
  expect tab.count(css(".phrase-ring")) == 1
  tab.type("Speed of the next record", "1026")
  while dancers(tab).has("Geoff ’78") { wait(100ms) }
  expect dancers(tab).has("Mo ’84") and tab.count(css(".phrase-ring")) == 0
  tab.type("Speed of the next record", "1200")
  finish_blend(tab)
  wait(20s)

  blend_in(tab, "Mirrorball Heart", 1200)
  wait(8s)
  expect dancers(tab).has("Mo ’84") and dancers(tab).has("Geoff ’78")
  expect tab.count(css(".phrase-ring")) == 0
}

test "two conversations at once have a window each" {
  tab = start_night()
  cut_to(tab, "Cherry Cola", tempo: 1200)
  wait(16s)
  blend_in(tab, "Umbrella Weather", 1120)
  wait(15s)
  expect tab.texts(css(".bubble b")) == ["Bev, wistful", "Winston, giddy"]
  expect tab.attribute(css(".bubble:first-child"), "style")
    != tab.attribute(css(".bubble:last-child"), "style")
}

test "three conversations at once are all shown, each at its own window" {
  tab = start_night()
  cut_to(tab, "Cherry Cola", tempo: 1200)
  wait(16s)
  blend_in(tab, "Pineapple Motel", 1100)
  wait(16s)
  expect tab.texts(css(".bubble b")) == ["Priya, giddy", "Winston, giddy", "Walt, giddy"]
  expect talker_count(tab) == 6

  // These are `window_xs`, in percent of the picture's width.
  for (child, x) in [(1, "50"), (2, "24."), (3, "75.")] {
    expect (tab.attribute(css(".bubble:nth-child({child})"), "style") else "").contains("--x: {x}")
  }
}
