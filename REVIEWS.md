# Reviews

## 2027-01-08, at 374221c

**What was tried,** all on the built site in Chromium:

- About 170 nights of tours 1 to 45, with careful and random presses, in step with a separate model of the rules. They began with 0 to 2 clatters and spent breaths, and were left over 100 times by a reload, another ticket or "Show me how". The air, hatching, pegs, clatters, forecast, sisters and save always agreed, and nothing panicked.
- Real keys, mouse and touch: sliding off the poster, two mouse buttons, Tab while holding, and Space after a click on a locked ticket.
- A second tab that plays while the first is paused, the Back button, saves that are cut short or hold huge numbers, and storage that's refused.
- Pictures at a desktop's size, on a phone, and in high contrast. Nobody listened to the sound.

### Bug

**A tour's opening bill says that she has three fresh breaths when she has one or two.** It's small, but the bill is wrong about something that ends a tour.

- **Input.** Come to night 2 of tour 1. Twice, hold for 0.9 seconds and let the sea drain. Reload and press once, or choose "Show me how" and press. (The save is `{"number":1,"night":2,"clatters":0,"breaths_spent":2,"best":1}`.)
- **Right answer.** README.md says that the browser keeps spent breaths, so she has one left, and the bill shouldn't promise three.
- **What it did.** The bill reads "She has three fresh breaths, but the third clatter of the tour will wake him", above a tally of "Breath 3 of 3". One more breath like those ended the tour with "Her three breaths are spent". Nights 6 and 8 say the same on breath 2.

### For the owner to decide

1. **The second clatter sometimes costs less than the ticket's two seconds.** README.md already asks about this. With two clatters, tour 1's night 5 opens with 10 of its 13 seconds, not 9. On tour 40's night 5 the second clatter costs nothing. No bill says why.
2. **Fright can leave a last breath that no presses can win with.** Its limit only covers a night from its start, and the current stays where an earlier breath left it. Come to tour 12's night 6 with no clatters. Hold for 0.9 seconds and drain, and then for 2.1 and drain. She's on breath 3, with two clatters and 8 seconds. In the model, a search of every way to press finds no quiet moment between the last peg and the end of her air, though with the full 12 seconds the understudy wins. A reload makes it winnable, since it puts the current back. It's rare. Does "every night can be won within the breath she has" cover this?
3. **The test of fairness to a slow hand leaves out fright, and wouldn't pass with it.** That player, a fifth of a second late, wins all 4,200 tries on the first 50 tours. In the model it loses 12 with one clatter, and with two it meets the dawn in 88, on 63 of the 600 nights. One is tour 1's night 7, setting off at once, which ended the same way on the page. Is that as hard as fright should be?
4. **In high contrast (`forced-colors`), the air bar has no hatching,** so what fright took looks like air that was used. Should that mode be supported?
