# The Sea She Holds In

A one-button game, drawn as a peeling circus poster. A captive selkie holds her breath to flood the sleeping fairground, and floats up to her stolen skin. There are six nights, each nearer the sea, and an ending. After that there are her twelve sisters to free, on tours that the game makes up.

**Hold** Space, the mouse or a finger, and the sea rises. **Let go,** and it drains. Brush every peg loose with her hand, and then let go while all the shadows lie on straw or canvas. A solid red shadow will clatter, a red outline turns solid once the sea is out of the shallows, and three clatters wake the showman. "Show me how" has an understudy play the night for you.

It's written in Stet, whose pages are experimental, and has only been tried in Chromium. It needs Node 22.15 or later, and its tests need Chromium. High contrast (`forced-colors`) isn't supported, and the air bar has no hatching there.

    stet run --watch       # serves it, and prints the address
    stet prove             # proves the claims
    stet test --scripts    # runs the tests
    stet release           # writes the site to site/dist

slow/opening_bills.mjs is run by hand, and says how.

## What the owner has added to the brief

- A shadow is plain on straw or canvas. On hard ground it's solid red while its thing is adrift, and otherwise a hollow red outline, in a dry yard too. While an outline shows, the poster never promises a soft landing or says that it's time to let go. If the yard is wet and nothing is solid red, the forecast counts the outlines.
- A seventh ticket, "The End", is open just when all six nights have a star. It leads to the start of the last flood, and changes no stars.
- Floating things pass in front of the skin's body, and behind its face, the pegs and her hand.
- In a window of at least 568 by 320, either way up, the words are at least 11 pixels. None covers the yard or the tallies during a breath, even a paused one, though the pause's bill may cover the poster's title. The opening bill hides neither her nor a peg. No bill brings a scrollbar or resizes the poster, even for a frame.
- "Now. Breathe out" and "Let go now" only show if every shadow would stay plain through another 0.3 seconds of holding. Until then the advice is what it is while a shadow is red. The exception is a last chance: if her air won't last until a moment that allows 0.3 seconds, she's told for as long as every shadow is plain. Once she has let go with every shadow plain, she isn't told to hold on.
- Leaning on the button wins night 1, but with a clatter or two. Letting go when told earns all three stars.
- The middles of any two shadows stay at least 90 units apart.
- The free seal comes down with the sea, and rests beside her. The bill covers neither of them. After any win she turns to face it.

### Her Sisters

He has washed up in Norway with the skins of her twelve sisters.

- An eighth ticket, "Her Sisters", is open just when "The End" is, and the title then leads there too. It shows the most sisters freed in one tour.
- A tour is twelve nights, and each win frees a sister. Tours are numbered from 1, without end. The game makes up each night, and the same tour and night always give the same one. No backdrop comes twice running.

  | Nights | Pegs | Of which iron | Things | Wind |
  |-|-|-|-|-|
  | 1–3 | 4 | 0 | 4 | no |
  | 4–6 | 5 | 1 | 4 | no |
  | 7–9 | 6 | 1 | 5 | yes |
  | 10–12 | 7 | 2 | 6 | yes |

- Every rule for a night applies. Each begins with everything on soft ground, including his one bed, and has at least two pegs too low to brush from the crest in still air. On nights 10 to 12, no quiet moment lasts a second. Each can be won from its start in one breath, silently, with its pearl, changing the button at most six times a second.
- She has three fresh breaths each night, but clatters carry over.
- Nights 3, 5, 7, 9 and 11 have a pearl, at least 100 units below the lowest peg and out of reach from the shallows. One brush takes it, and nothing but her may hide it. Winning that night with it makes him forget one clatter, if he has any.
- Waking him, dawn or the twelfth win ends a tour. The bill gives the sisters freed and the best, and a press begins the next. The twelfth win has a closing picture.
- The browser keeps the tour, night, clatters, spent breaths and best. Leaving a night comes back to its opening bill, with its yard, pegs and pearl as they began. An unfinished breath isn't spent. Once she has spent one, a bill that counts her breaths says how many are left. "Show me how" plays from a clean slate, and fetches the pearl.
- Within a tour, sisters only go up by the player's own wins, one for each night, and clatters only go down by a pearl. Tours give no stars and change none.
- The sisters freed in this tour swim below the waterline, behind everything that matters to play, and the tallies count them.

### Fright

- On a tour, each breath is two seconds shorter for each clatter that he remembers when she draws it, from tonight or before. That can take it below twelve seconds. The six nights and "Show me how" have no fright.
- She draws a breath when a night opens, and whenever she gets her air back in a dry yard. A clatter never takes air from the breath that she's holding. A pearl gives its two seconds back from the next night on, and leaving and coming back changes nothing.
- Four seconds off would leave some nights that can't be won in one breath, such as night 5 of tour 40, so fright takes no more whole seconds than the understudy can spare from the night's start. On about one night in sixteen, two clatters therefore cost three seconds, or seldom two. In tour 1 that's only night 5. That limit is never under two seconds.
- On her last breath, even with one clatter, fright takes only the whole seconds that leave her a way to win silently from the yard as it lies, changing the button at most six times a second. She needn't get the pearl. The understudy looks for one as the breath is drawn, and if she finds none, fright takes nothing. Her search is quick and not complete. The breath that a night opens with has the usual fright, also on coming back, since the yard is then as it began.
- A slow hand may now and then lose when she's frightened, and that's as hard as it's meant to be.
- The air bar keeps the scale of the night's full breath, and shows the air that she really has, as her ring does. What fright has taken from this breath is hatched at its right end, and a screen reader is told the seconds. Each tour's first bill says that clatters shorten her breath.

## Where the brief was silent

- She has three breaths a night, of 12 to 18 seconds each before any fright, and then dawn comes. A breath ends when the yard is dry again, so she can dip and rise within one.
- Things only drift once the sea is out of the shallows, which takes most of a second. A shorter press from dry ground spends no breath and makes no noise.
- A thing lands on whatever is under its middle, which its shadow marks. A floating thing counts as over the place where it will land, though in deep water it trails behind.
- While the skin is free and an outline shows, the advice is "Hold on", if her air will last until every shadow is plain. Letting the sea drain would win too.
- If she lets go with the skin free, in a quiet moment that's too short to be told of, the advice is "Let the sea drain". The current stops when her air runs out, so a quiet moment that lasts until then counts as long enough.
- In a dry yard the seal lies in front of everything but her, so it can hide a thing and its outline once the night is over.
- Iron pegs need a brush from each side, and on the last two of the six nights the wind moves the line.
- A win opens the next night. It earns a star, with one more for silence and one for needing only one breath. The browser keeps the stars.
- Warnings stay red under the sea, and the frame stays gold until the last flood.
- Leaving the page in the middle of a breath pauses the game. A tap then lets the sea drain onto the shadows that are showing, and a hold raises it after 0.3 seconds.
- A reload still shows the title first, and one press there leads to the tour's opening bill.
- A pearl hangs at one end of her walk, where no bill can hide it, and the wind doesn't move it. It's printed in front of her too, and she wears it once it's taken. The advice doesn't wait for it.
- Once a tour's night is over, "Show me how" plays the coming night, since the last can't be played again.
- A breath that she draws once the night is over is hatched like any other, so a pearl changes the count of clatters before it changes the bar. The title's picture has no fright.
- The best counts the tour that's under way. The twelfth win leads to the closing picture by itself, and its bill is up after six seconds.
- Tabs share one tour. When one makes a clatter, spends a breath or ends a night, any other goes to the opening bill of what was saved.

## The rules that it keeps

These are **proved** of a night's rules, in site/src/rules:

- **Holding raises the sea, and letting go drains it.** It also drains when her air runs out or the night is over, and she only gets air back when the yard is dry.
- **She has three breaths,** of 12 to 18 seconds before any fright. One is spent when a sea that left the shallows has drained, so a shorter press costs no breath and makes no noise.
- **A clatter never takes air from a breath that she's holding.** Only holding does, until the yard is dry and the button is up. She then draws a new breath, as she does when a night opens. Fright takes two seconds from it for each clatter, up to a limit that's set for the night, though it may take less from her last. With no clatter she draws all of it.
- **Fright takes nothing from her last breath unless the understudy has won with what's left,** from the yard as it lies, silently, changing the button at most six times a second. That win is checked each time, by playing her presses under the night's rules. Fright takes as many of its usual whole seconds as she finds a way to win without. Waiting, or a press in the shallows, doesn't change how many. That her presses win for a player who waits for the same step is only tested. A night that opens on its last breath is covered below.
- **The air bar's two numbers are right to within 1% of a full breath:** the air that she has, and what fright took. That the bar and the ring show them is only tested.
- **Everything rides the same water.** Each piece of clutter either floats at the one level or lies exactly on its shadow. Afloat, her hand is a fixed height above that level.
- **A noise is always foreseeable.** From the moment that she lets go, no shadow moves. If she lets the sea drain, each thing lands on its shadow, and there's one clatter for each solid red one. A shadow is plain just when it's on straw or canvas. Any other is solid just when its thing is adrift, and is otherwise an outline. Whatever the player does, nothing clatters while no shadow is solid. How long it has been red isn't proved.
- **A clatter comes on the very tick that its thing touches down.** A thing is adrift from when the sea leaves the shallows until it touches the ground, and only moves sideways in that time.
- **Shadows never merge.** On all six nights, the middles of any two are always at least 90 units apart. The build tries every tide.
- **Three clatters wake him,** and fewer don't. A night is won just when every peg is free, the yard is dry and he's asleep. Once it's over, no tick changes how it ended.
- **A peg only shifts when her hand is within 28 units of it,** across and up, and while the night goes on that always counts as a brush. A wooden peg needs one, an iron one needs one from each side, and a free one stays free. A pearl is taken in the same way, by one brush, and she keeps it.
- **Each of the six nights can be won within the breath she has:** from its start, in a single breath and with no clatter, changing the button at most six times a second. The proof is that the build plays all six, by the calls that the page makes. It also sees "Show me how" win each one. A player who wastes breaths can still lose.
- **Stars are counted as above, and recording a result never takes one away.** A night is open just when each one before it has a star, and "The End" just when all six have. That's also just when the coming night is a tour's.

These are **proved** of every night that's made up, on any tour:

- **It matches the table,** has a full breath of 12 to 18 seconds, and has at least two pegs too low to brush from the crest in still air. Its shadows stay 90 units apart at every tide.
- **It has a pearl just on nights 3, 5, 7, 9 and 11,** out of reach from the shallows, and at least 100 units below the lowest that the wind takes any peg.
- **Fright leaves enough air to win it from its start.** Fright's limit is two, three or four seconds, and is only under four if the understudy found no way to spare more. What's left is as much air as she needs to win in one breath, silently, with any pearl, changing the button at most six times a second. She plays with a full breath, so it's only tested that the same presses win for a frightened player. Her second breath can still be too short to win with, once the first has moved the clutter.

Some rules are **checked each time that a night is made up,** and a sketch that fails is thrown away. It's proved that every night has passed these two:

- It begins with everything on soft ground.
- The understudy's presses win it from its start in one breath, silently, with its pearl and two seconds of the full breath to spare, changing the button at most six times a second.

Its quiet moments are checked in the same way, but that check is only tested. So is that the search ends. In the first 10,000 tours, the understudy never had to try more than 13 sketches of a night.

These are **proved** of `Show`, the whole game that the page runs:

- **A night only moves on by those rules,** one tick at a time, in its own fairground. While the player's night goes on, a press only holds her breath or ends a pause. Waiting to begin costs no air, breath or clatter.
- **Only the player's night on a tour has any fright,** up to the limit that was set for that night.
- **An interruption in the middle of a breath pauses the night,** and nothing in it changes until a press has ended, or lasted longer than a tap.
- **On the six nights, a press at the bill goes on after a win, and tries again after a loss.** No press gets to a later one or the ending without a win. A press during "Show me how" goes back to the opening bill, so the player can't take over from the understudy.
- **Within a tour, sisters only go up by the player's own wins,** by one on the tick of each, **and clatters only go down by winning with a pearl,** by one. A win gives three fresh breaths. Waking him, dawn and the twelfth win each begin the next tour with only the best, which never goes down.
- **Nothing but the player's own night moves a tour on:** not a press, a pause, the title or the understudy. Opening a saved tour brings back its clatters and spent breaths, with every peg and the pearl in place. A tab that has fallen behind never saves over later progress. That the page saves each change, and gives no stars on a tour, is only tested.
- **Each clatter is reported once to the drawing and the sound,** on the tick that it comes. The drawing is told that a peg or the skin is free just when it is.

It's **proved** of the advice in words.stet that letting the sea drain on the tick that it says "Let go now" or "Now. Breathe out" never wakes him or brings the dawn, though she can still lose on a later breath. It says neither while anything is on or over hard ground. Unless it's her last chance, it says neither if 0.3 more seconds of holding would take anything there. It says the second whenever those rules allow, the skin is free and she could still hold. It never says "Hold on" once she has let go with every shadow plain, though it's only tested that the page tells it when she has. The forecast is "All will land softly" just when the night goes on, the yard is wet and every shadow is plain.

These are **proved** of the drawing and the sound, in site/src/art and band.stet:

- When the things, the shadows or the ground are drawn, none is skipped or drawn as another kind, and the pen goes to where the rules have each. A shadow is filled with the warning red just when it's solid, and edged with it just when it's an outline.
- When the pegs are drawn, the pen goes to each at the height that the wind has it. A peg is drawn gripping the line just while it isn't free.
- Her sisters are behind every other figure, and only in the drowned inks of a wet yard. The pearl is in front of every other figure, at its place, just until it's taken.
- No thing is in front of the skin's face, her or the pegs. The things and their shadows are in front of its body in a wet yard, and behind it in a dry one. In the last flood, too, things pass between its body and its face.
- No other figure is drawn on a night's frame, but for the closing picture once twelve sisters are free.
- Once anything can float, the height that's worked out for the waterline is the sea's level.
- A clatter is sounded just for a landing that's reported as loud.

**Where the proofs stop.** They're about calls that return, so they don't rule out a panic. Indexes and sums that aren't proved safe are checked at run time. The claims on drawing don't say that every frame draws the things, shadows, ground and pegs, or what anything looks like. That, and the green below the waterline, are only tested. They also leave out the rest of the ending, what's in the closing picture, and which pegs are out on the title. No claim covers stage.stet or a view, so the bills' words aren't proved true.

These are only **tested:**

- How far the current swings each thing, and how the wind moves within its limit.
- That the nights are fair to a person. While the current runs, each quiet moment lasts at least 0.7 seconds, and the next is less than 3.6 seconds away. None on the pier lasts a second. A simulated player whose hand is a fifth of a second late wins every night from seven different starts. That covers the six nights and the first 50 tours, with no fright.
- That no two nights of those tours have the same pegs or ground, that each has one bed, and that "Show me how" and a player on their last breath with two clatters both win each. Two clatters cost the whole four seconds on 569 of those 600. The limits on quiet moments are also tried on tour 10,000, and on others at random. No backdrop comes twice running, on whichever night a tour ends.
- That a careful player wins with any last breath that fright has shortened, and couldn't have done with a second less where it gave way. That's from 15 tides on each night of the first twelve tours, and from others at random. It gives way on about one frightened last breath in fifty. By hand, without a GPU, the longest searches held up a frame in the dry yard for about a quarter of a second.
- That an opening bill is painted within half a second of the press, on the nights of those 51 tours. Without a GPU, it typically takes an eighth of a second.
- That night 1 gives two stars for leaning on the button, and three for letting go when first told or 0.2 or 0.3 seconds later, from each of the 900 steps of her lap.
- What reaches the canvas. On all six nights, tests read pixels of the waterline, her hand, every floating thing, every shadow, every peg, and the drowned ground along the yard, and on one or two nights a drowned peg, an outline, things in front of the skin and the lighthouse's rock. On a few nights of the first tour, they read the pegs, the shadows, the pearl, the sisters and the closing picture. That's at a few moments of each night, to within a few pixels for most things and 20 units for a floating one's height.
- That on all six nights the skin swims where its pegs are out, turns to her at the last, and comes down to lie beside her, whole, wherever she stops. Its pixels are only read on the first and third. That she turns to face it is tried on the first, from all 900 starts.
- The air bar's hatching, what a screen reader is given, and on one night that her ring agrees with the bar.
- The tallies and the bills, that each of a tour's opening bills agrees with the tally of breaths, that the forecast is what letting go would cost or else counts the outlines, that a quiet moment follows "Hold on", and that a night's bill goes up whatever was pressed before.
- The keys, the pointer, noticing that the player has left, fast and stalled frames, saving, two tabs at once, windows from 320 by 240 up, a canvas that the browser wipes, and both ways to the ending.
- The size of the words, what they cover, and that no bill brings a scrollbar or moves the poster as it goes up, on 30 screens in 113 shapes of window. That's with the fonts of the machine that runs the test, and a phone has others.

The rest of the drawing has only been looked at. The sound's code runs in the tests, but nobody has listened to it.

## The code

- site/src/rules is the whole game as plain values, with no browser in it. A night runs on whole numbers, sixty ticks a second. Start at sea.stet, yard.stet and play.stet. The six fairgrounds are in fairground.stet. made_night.stet makes up a tour's, tour.stet carries a tour from night to night, and venue.stet sets each night's limit on fright.
- site/src/art prints a game on the canvas, once in dry inks and once in drowned ones. Start at poster.stet.
- stage.stet has the page's state and its loop, app.stet hears the button, and band.stet has the sound.

The page uses Stet's look and icons. It leaves widgets/dialog, since a bill mustn't take the focus or the button from the game that's running behind it, and widgets/shortcuts, since the only key is held and not pressed as a command.
