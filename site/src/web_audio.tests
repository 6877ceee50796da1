import test_tabs { wait }
import ./player { dancers, start_night }

test "the night starts, pauses and goes on with the browser's own audio" with test_tabs {
  tab = start_night()
  tab.set_frame_rate(4)
  wait(2s)
  tab.click("Pause")
  tab.click("Play")

  // The fourth beat starts over, and the last of the three gets up on the seventh.
  wait(2100ms)
  expect dancers(tab).size == 3
  expect tab.is_visible("Mute")
}

// This can't use a test's own speakers, which a page can't reach while it's being reloaded.
test "clicking and typing at random never breaks the page" with test_tabs {
  set_time_limit(2m)

  tab = start_night(address: each("/", "/?evening=1"))
  expect tab.run_random_steps(60) succeeds
}
