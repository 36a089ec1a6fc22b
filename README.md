# The Sea She Holds In

A one-button game, drawn as a peeling circus poster. A captive selkie holds her breath to flood the sleeping fairground, and floats up to her stolen skin. There are six nights, each nearer the sea, and an ending.

**Hold** Space, the mouse or a finger, and the sea rises. **Let go,** and it drains. Brush every peg loose with her hand, and then let go while all the shadows lie on straw or canvas. A spiked red shadow will clatter, and three clatters wake the showman. "Show me how" has an understudy play the night for you.

It's written in Stet, whose pages are experimental, and has only been tried in Chromium. It needs Node 22.15 or later, and its tests need Chromium.

    stet run --watch    # serves it, and prints the address
    stet prove          # proves the claims
    stet test           # runs the tests
    stet release        # writes the site to site/dist

## Where the brief was silent

- She has three breaths a night, of 12 to 18 seconds each, and then dawn comes. A breath ends when the yard is dry again, so she can dip and rise within one.
- Things only drift once the sea is out of the shallows, which takes most of a second. A shorter press from dry ground spends no breath and makes no noise.
- A thing lands on whatever is under its middle, which its shadow marks.
- Iron pegs need a brush from each side, and on the last two nights the wind moves the line.
- A win opens the next night. It earns a star, with one more for silence and one for needing only one breath. The browser keeps the stars.
- Leaving the page in the middle of a breath pauses the game.

## The rules that it keeps

These are **proved** of a night's rules, in site/src/rules:

- **Holding raises the sea, and letting go drains it.** It also drains when her air runs out or the night is over, and she only gets air back when the yard is dry.
- **Everything rides the same water.** Each piece of clutter either floats at the one level or lies exactly on its shadow. Afloat, her hand is a fixed height above that level.
- **A noise is always foreseeable.** From the moment that she lets go, no shadow moves. If she lets the sea drain, each thing lands on its shadow, and there's one clatter for each red one. A shadow is red just when its thing is adrift and bound for something other than straw or canvas. Whatever the player does, nothing clatters while no shadow is red.
- **Three clatters wake him,** and fewer don't. A night is won just when every peg is free, the yard is dry and he's asleep.
- **A peg only shifts when her hand is at it,** and a free one stays free.
- **Every night can be won within the breath she has:** from its start, in a single breath and with no clatter. The proof is that the build plays all six, changing the button at most six times a second. A player who wastes breaths can still lose.
- **Recording a result never takes a star away.**

These are only **tested:**

- Which patch of ground is at a given place, when a thing counts as adrift, how near her hand has to come, iron pegs, and the counting of breaths and stars.
- That the nights are fair to a person. While she holds her breath, each quiet moment lasts at least 0.7 seconds, and the next is less than 3.6 seconds away. A simulated player whose hand is a fifth of a second late wins every night from seven different starts.
- What the page shows. Tests read back the tallies and the bills, and on the first night, pixels of the waterline, the shadows, the pegs, the skin, her hand and the horse.
- That more of the skin swims with each peg, and that it turns to her at the last.
- The keys, the pointer, pausing, saving, small screens and the way through to the ending.

The rest of the drawing has only been looked at. The sound's code runs in the tests, but nobody has listened to it.

## The code

- site/src/rules is the whole game as plain values, with no browser in it. A night runs on whole numbers, sixty ticks a second. Start at sea.stet, yard.stet and play.stet. The fairgrounds are in tour.stet.
- site/src/art prints a game on the canvas, once in dry inks and once in drowned ones. Start at poster.stet.
- stage.stet has the page's state and its loop, app.stet hears the button, and band.stet has the sound.

The page uses Stet's look and icons. It leaves widgets/dialog, since a bill mustn't take the focus or the button from the game that's running behind it, and widgets/shortcuts, since the only key is held and not pressed as a command.
