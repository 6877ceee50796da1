# Reviews

## 2027-01-09, after calls were added (2b5d8c5)

One small bug was found, in a caption. No rule of the game was seen to break.

### Bug

**In Full house, Winston's photograph says that he left early, though he stayed to the end.**

- **Input:** Start Full house, and cut to Cherry Cola at 8:00. At 8:07, with Winston dancing, press "Call it a night" and "Lights up". It's the same if he's dancing at 11:59 and the night runs to midnight.
- **Right answer:** A caption that doesn't have him leave early. README.md says that in Full house "all fourteen guests are there all night", and that "no caption contradicts the night".
- **What it did:** His caption reads "Left early. The ovens go on at four."

### For the owner to decide

Each of these was seen. None breaks a rule as it's written.

1. **On a short phone or a tablet, a call from the guest list is answered out of sight.** In touch windows of 375 by 553, 360 by 640, 844 by 390 and 768 by 1024, scroll down to Kit and press the portrait. The calls left and the DJ's words have scrolled away with the hall, and so has the reason for a refusal, so a refused call seems to do nothing. At 390 by 800 the hall stays in view.
2. **A call can be spent for nothing,** as README.md says. Cut to Cherry Cola at 8:05. On the last beat of 8:06 pause, call Kit, and cut to Neon Telephone. Kit never gets up, two calls are left, and the hall still says "Kit, this one’s for you!"
3. **A call is taken even if a clash is about to undo it.** At 8:05 blend in Cherry Cola at 132.0, with Mirrorball Heart at 120.0. Call Kit on the second beat of 8:06. Kit dances for one beat and sits down, and the call is gone.
4. **A guest's time to get up carries over from one of their records to another.** Cut to Cherry Cola at 8:05, and to Thunder in July at 8:09. Kit is shy and wasn't called, but is dancing at 8:11, four beats into the new record.
5. **A second window that's still playing refills the notes after "Forget it all".** Both windows go blank. On its next beat the other one finds whoever is on its floor, and those memories are back in both.

### What was tried

All of it was on the built page, in Chromium.

- Thirty whole nights of random cuts, blends, speeds, pauses and calls, in Full house and in evenings. Every guest and the calls left were compared on every beat with a separate model, as were the couples at the end. Nothing differed.
- The ticket's first case, quick taps on neighbors in the hall, calling twice, a fourth call, and the focus as the guest list changes its order.
- Double presses on "Lights up" and "Next evening", and the keys behind a dialog, on a slider and after "Bring it in".
- Fifteen odd addresses, storage that's refused, and forgetting with another window open or before going Back.
- Touch windows from 320 pixels wide, with three conversations at once. The speech covered no guest's button.

The sound's code was read but not listened to, and no screen reader or real phone was used.
