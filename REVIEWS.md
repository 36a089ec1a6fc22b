# Reviews

## 2027-01-08, at 374221c

**What was tried,** all on the built site in Chromium:

- About 170 nights of tours 1 to 45, with careful and random presses, in step with a separate model of the rules. They began with 0 to 2 clatters and spent breaths, and were left over 100 times by a reload, another ticket or "Show me how". The air, hatching, pegs, clatters, forecast, sisters and save always agreed, and nothing panicked.
- Real keys, mouse and touch: sliding off the poster, two mouse buttons, Tab while holding, and Space after a click on a locked ticket.
- A second tab that plays while the first is paused, the Back button, saves that are cut short or hold huge numbers, and storage that's refused.
- Pictures at a desktop's size, on a phone, and in high contrast. Nobody listened to the sound.

### Bug

**A tour's opening bill says that she has three fresh breaths when she has one or two.** It's small, but the bill is wrong about something that ends a tour.

- **Input.** Come to night 2 of tour 1. Twice, hold for 0.9 seconds and let the sea drain. Reload and press once, or choose "Show me how" and press. (The save is `{"number":1,"night":2,"clatters":0,"breaths_spent":2,"best":1}`.)
- **Right answer.** README.md says that the browser keeps spent breaths, so she has one left, and the bill shouldn't promise three.
- **What it did.** The bill reads "She has three fresh breaths, but the third clatter of the tour will wake him", above a tally of "Breath 3 of 3". One more breath like those ended the tour with "Her three breaths are spent". Nights 6 and 8 say the same on breath 2.

### For the owner to decide

1. **The second clatter sometimes costs less than the ticket's two seconds.** README.md already asks about this. With two clatters, tour 1's night 5 opens with 10 of its 13 seconds, not 9. On tour 40's night 5 the second clatter costs nothing. No bill says why.
2. **Fright can leave a last breath that no presses can win with.** Its limit only covers a night from its start, and the current stays where an earlier breath left it. Come to tour 12's night 6 with no clatters. Hold for 0.9 seconds and drain, and then for 2.1 and drain. She's on breath 3, with two clatters and 8 seconds. In the model, a search of every way to press finds no quiet moment between the last peg and the end of her air, though with the full 12 seconds the understudy wins. A reload makes it winnable, since it puts the current back. It's rare. Does "every night can be won within the breath she has" cover this?
3. **The test of fairness to a slow hand leaves out fright, and wouldn't pass with it.** That player, a fifth of a second late, wins all 4,200 tries on the first 50 tours. In the model it loses 12 with one clatter, and with two it meets the dawn in 88, on 63 of the 600 nights. One is tour 1's night 7, setting off at once, which ended the same way on the page. Is that as hard as fright should be?
4. **In high contrast (`forced-colors`), the air bar has no hatching,** so what fright took looks like air that was used. Should that mode be supported?

## 2027-01-08, at e9046c7

No code has changed since the review above, so its bug and its questions stand. That one played the tours, and this one looked elsewhere.

**What was tried,** on the released site in Chromium:

- 163 tries at the six nights, from an empty save, with careful and random presses and 303 pauses, in step with a separate model of the rules. The air, pegs, clatters, forecast, when she's told to let go, stars and open tickets always agreed. In that model, a last breath can win each of the six from any tide, even with two clatters.
- "Show me how" on all six. The ending, let go early, left midway, mashed and left running for 15 minutes of the game's time.
- 18 screens in 330 shapes of window up to 3840 by 2000, including the winning bills of nights 2 to 6, which no test measures. Some windows were also watched while a bill went up.
- The sound's output, by a meter. It never clipped, and was silent when muted, after a reload while muted, and in a hidden tab. Still nobody has listened to it.
- Storage that's full or is cleared during a night, stars saved elsewhere during one, two fingers and Space together, and screens of 24 to 240 Hz. Six minutes of random play in real time showed no leak.

### Bug

**A bill brings up scrollbars in a narrow desktop window. In the smallest they stay, and the words shrink below 11 pixels.** It's small, and costs the player nothing in the game.

- **Input.** Open the page with an empty save in a window of 568 by 320, in a desktop Chromium whose scrollbars take up room. Wait, press Space once, and wait again. Widths of 569 and 570 do the same.
- **Right answer.** README.md says "In a window of at least 568 by 320, either way up, the words are at least 11 pixels". The whole page should fit, as it does there during a breath.
- **What it did.** Both scrollbars stayed on the title and on night 1's opening bill, until the breath began. The bill's and tallies' small print was 9.8 pixels, and "Show me how" and "Sound is on" fell to a second row, at the very edge of the window.
- **In larger windows** both scrollbars flash as the opening bill goes up. At 700 by 1000, 800 by 1000 and 850 by 1100, the poster jumps 15 pixels narrower for about eight frames, and back. They flash at 640 by 360 and 320 by 568 too, but not at 960 by 1000. An emulated phone keeps its 11 pixels.

### For the owner to decide

1. **"Now. Breathe out." can go before a person could obey it, even on night 1.** README.md names this gap, but also says that letting go when told earns all three stars there. Begin to hold 0.55 seconds after night 1 opens. The words show for a tenth of a second, and letting go a fifth of a second after they appear gives a clatter and two stars. In the model that hand loses the star from 24 of the 900 starts. Should the words wait for a quiet moment that will last?
2. **The pause's bill can hide her.** At 1280 by 800, wait 5.7 seconds on night 1, hold for 1.75, and leave the window. "Interval" covers all of her but her hand, and the horse and the cymbals, while it asks whether to rise or drain. The shadows still show. Does "None covers the yard during a breath" include a paused one?
