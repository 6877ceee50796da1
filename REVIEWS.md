# Reviews

## 2027-01-09, second review: sound, touch and real time (3eab0e0)

Two bugs were found, both in the layout on a touch screen. Nothing was seen to go wrong in the sound or in a rule of the game. Winston's caption, from the review below, hasn't been mended yet.

### Bugs

**1. On a phone, the next record's "−" and "+" take each other's place at 100.0, so tapping can't get past that speed.**

- **Input:** In a touch window of 390 by 800, start the night, pause, and cue Pineapple Motel, which is at 100.0. Tap the next record's "−" six times without moving your finger.
- **Right answer:** 99.4, as at 412 pixels wide. Matching speeds by tenths is the main job in the game, and a button that's being tapped shouldn't turn into its opposite.
- **What it did:** The speed went 99.9, 100.0, 99.9, 100.0, 99.9, 100.0. After the first tap "+" is where "−" was, and after the second they've changed back. Everything below them jumps by a row each time. Tapping "+" up from 99.8 on Whistle Me Home sticks in the same way.
- **Where:** It was the same at 320, 393 and 402 pixels wide, and at 1040 the taps stopped working once the buttons had moved. They move at widths of 304 to 326, 386 to 408 and 1034 to 1056. That's with Liberation Sans, and a phone's own font may shift those widths.

**2. On a small tablet, the top of a long speech is cut off in an evening.**

- **Input:** In a touch window of 1024 by 670, start evening 1. At 8:20 cut to Thunder in July, and at 8:30 blend in Houseplant, at 90.0 for 2 phrases. Watch Juno at 8:36.
- **Right answer:** The whole bubble, headed "Juno, tender", as at 1024 by 690. The heading names the mood that decides how the talk goes.
- **What it did:** The bubble runs 13 pixels past the top of the hall, and its heading can't be seen. It was the same at heights from 530 to 680. It fitted in Full house, and with a mouse.

### For the owner to decide

Each of these was seen. None breaks a rule as it's written.

1. **Scrolling on a phone can wreck a blend.** At 390 by 800, blend in Neon Telephone at 8:05, at 118.0. At 8:08 swipe straight up, starting on the left part of the next record's slider. The page scrolls, but the speed also jumps to 106.4. The floor is empty by 8:10, and at 8:12 Mo and Geoff aren't talking, as they are without the swipe. The browser's own slider does this, but here the two lie across a page that has to be scrolled during a blend.
2. **On a touch screen the notes can't be read in words.** With a mouse, a memory in the guest list says "Mirrorball Heart makes Geoff giddy". A tap or a long press shows nothing, which leaves a tiny cover and a tinier face.
3. **Close family make small talk as if they were strangers.** In evening 1, cut to Whistle Me Home at 8:00. At 8:10 blend in Neon Telephone, at 105.0 for 3 phrases. Walt tells Mo "I whistled Mo to sleep with this", and their photograph says "Nobody saw this friendship coming."
4. **If the browser suspends the sound, the night plays on in silence and doesn't say so.** Mute and unmute don't bring it back, though Pause and Play do. This was brought about by suspending the page's audio from a script.
5. **"[" and "]" do nothing when they come with Alt or Option held,** which is how some keyboards type them. This was tried with simulated keys.

### What was tried

All of it was on the built page, in Chromium.

- The output of all twelve records was recorded and measured. Each was within 0.15 beats a minute of its turntable, all were within 3 dB of each other, and there was no gap or overload.
- The widest clash that the turntables allow, at sample rates from 8,000 to 192,000, and a synthesizer that fails to load.
- 120 random bursts of pausing, muting, headphones, cueing and blending. After each, there was sound just when there should have been.
- Evening 1 was won in real time, at a phone's size, with the processor slowed four times. All 960 beats were sent, and only one was over 90 ms late.
- 23 windows from 320 to 3840 pixels wide, with a mouse or touch, and forced colors. In a light high-contrast theme the cued record's title fades from the crate, but it's still on its turntable.
- Holding Enter on "Call it a night", where a second press on "Forget what I’ve learned" would land, keys after a click outside a dialog, and a slider that's in use as its blend ends.

Touch was emulated. Nobody listened to the sound, and no screen reader or real phone was used.

## 2027-01-09, after calls were added (2b5d8c5)

One small bug was found, in a caption. No rule of the game was seen to break.

### Bug

**In Full house, Winston's photograph says that he left early, though he stayed to the end.**

- **Input:** Start Full house, and cut to Cherry Cola at 8:00. At 8:07, with Winston dancing, press "Call it a night" and "Lights up". It's the same if he's dancing at 11:59 and the night runs to midnight.
- **Right answer:** A caption that doesn't have him leave early. README.md says that in Full house "all fourteen guests are there all night", and that "no caption contradicts the night".
- **What it did:** His caption reads "Left early. The ovens go on at four."

### For the owner to decide

Each of these was seen. None breaks a rule as it's written.

1. **On a short phone or a tablet, a call from the guest list is answered out of sight.** In touch windows of 375 by 553, 360 by 640, 844 by 390 and 768 by 1024, scroll down to Kit and press the portrait. The calls left and the DJ's words have scrolled away with the hall, and so has the reason for a refusal, so a refused call seems to do nothing. At 390 by 800 the hall stays in view.
2. **A call can be spent for nothing,** as README.md says. Cut to Cherry Cola at 8:05. On the last beat of 8:06 pause, call Kit, and cut to Neon Telephone. Kit never gets up, two calls are left, and the hall still says "Kit, this one’s for you!"
3. **A call is taken even if a clash is about to undo it.** At 8:05 blend in Cherry Cola at 132.0, with Mirrorball Heart at 120.0. Call Kit on the second beat of 8:06. Kit dances for one beat and sits down, and the call is gone.
4. **A guest's time to get up carries over from one of their records to another.** Cut to Cherry Cola at 8:05, and to Thunder in July at 8:09. Kit is shy and wasn't called, but is dancing at 8:11, four beats into the new record.
5. **A second window that's still playing refills the notes after "Forget it all".** Both windows go blank. On its next beat the other one finds whoever is on its floor, and those memories are back in both.

### What was tried

All of it was on the built page, in Chromium.

- Thirty whole nights of random cuts, blends, speeds, pauses and calls, in Full house and in evenings. Every guest and the calls left were compared on every beat with a separate model, as were the couples at the end. Nothing differed.
- The ticket's first case, quick taps on neighbors in the hall, calling twice, a fourth call, and the focus as the guest list changes its order.
- Double presses on "Lights up" and "Next evening", and the keys behind a dialog, on a slider and after "Bring it in".
- Fifteen odd addresses, storage that's refused, and forgetting with another window open or before going Back.
- Touch windows from 320 pixels wide, with three conversations at once. The speech covered no guest's button.

The sound's code was read but not listened to, and no screen reader or real phone was used.
