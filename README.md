# The Sea She Holds In

This is a one-button game, drawn as a peeling circus poster. A showman has pegged a selkie's skin high above his fairground. She holds her breath to flood the yard with a phantom sea, and floats up to it, but everything else floats too and has to come down quietly. There are six nights, each nearer the sea, and an ending. After that there are her twelve sisters to free, on tours that the game makes up.

## Running it

The game is written in Stet, whose pages are experimental. It needs Node 22.15 or later, and its tests need Chromium.

    stet run --watch       # serves it, and prints the address
    stet prove             # proves the claims
    stet test --scripts    # runs the tests
    stet release           # writes the site to site/dist

## Winning the first night

1. Open the address and press Space once. The title gives way to a notice, or *bill*, for "The Horse Fair". If you've played before, click ticket 1 instead.
2. Press Space again, and keep holding it. The sea lifts her, and her hand brushes the three pegs loose as she passes them.
3. Watch the foot of the poster. As soon as it says "Now. Breathe out.", let go.
4. The sea drains, and everything lands on straw. The bill says "It Knows Her", under "★★★ 1 breath · 0 clatters".

The mouse or a finger will do as well as Space. On any night, "Show me how" has an understudy play it for you.

## The rules

SPEC.md is the owner's brief. The rules that go beyond it are here, and nowhere else.

### Breaths

- Holding the button raises the sea, and letting go drains it. It also drains when her air runs out or the night is over.
- She has three breaths a night, and then dawn comes. A full breath lasts from 12 to 18 seconds, depending on the night.
- A breath ends when the yard is dry again, so she can dip and rise within one. She draws a breath when a night opens, and whenever the yard is dry and the button is up. Nothing else gives her air.
- The sea takes most of a second to leave the shallows. A shorter press from dry ground spends no breath and makes no noise.
- Waiting to begin a night costs her nothing.

### Clutter and shadows

- Everything that floats rides the same water. A thing is *adrift* from when the sea leaves the shallows until it touches the ground, and only moves sideways in that time. No shadow moves while the sea drains.
- A thing lands on whatever is under its middle, which its shadow marks. It counts as being over that place, though in deep water it trails behind.
- A shadow is plain on straw or canvas. On hard ground it's solid red while its thing is adrift, and otherwise a hollow red outline, even in a dry yard. A *quiet moment* is one in which every shadow is plain.
- A thing that comes down on a solid red shadow clatters as it lands, and three clatters wake the showman.
- The middles of any two shadows stay at least 90 units apart, on a poster that's 1,200 wide.

### Pegs and winning

- Her hand brushes a peg when it comes within 28 units, across and up. A wooden peg needs one brush, an iron one needs a brush from each side, and a free one stays free. On the last two of the six nights, the wind moves the line.
- She wins a night when every peg is free, the yard is dry and he's still asleep.
- Every night can be won from its start in one breath, silently, with any pearl and *without hurrying*, which means changing the button at most six times a second.
- On the six nights, a win opens the next and a loss leads to another try. A win earns a star, with one more for silence and one for needing only one breath. A worse result never takes a star away.
- Leaning on the button wins night 1, but with a clatter or two. Letting go when told earns all three stars.
- The seventh ticket, "The End", is open just when all six nights have a star. It leads to the start of the last flood, and changes no stars.

### The forecast and the advice

- The forecast says what letting go would cost. If the yard is wet and nothing is solid red, it counts the outlines. While an outline shows, the poster never promises a soft landing or says that it's time to let go.
- "Now. Breathe out" and "Let go now" only show if every shadow would stay plain through another 0.3 seconds of holding. A quiet moment that lasts until her air runs out is long enough, since the current stops then. In one that's too short, the advice is what it is while a shadow is red.
- The exception is her last chance. If her air won't last until a moment that allows 0.3 seconds, she's told to let go for as long as every shadow is plain.
- While the skin is free and an outline shows, the advice is "Hold on", if her air will last until a quiet moment. Letting the sea drain would win too.
- Once she has let go with every shadow plain, she isn't told to hold on. If the skin is free and the moment was too short to be told of, the advice is "Let the sea drain".
- The advice doesn't wait for her to take a pearl.

### Tours

He has washed up in Norway with the skins of her twelve sisters.

- The eighth ticket, "Her Sisters", is open just when "The End" is, and the title then leads there too. It shows the best, which is the most sisters freed in one tour, counting the one that's under way.
- A tour is twelve nights, and each win frees a sister. Tours are numbered from 1, without end. They give no stars and change none.
- The game makes up each night, and the same tour and night always give the same one. No backdrop comes twice running.

  | Nights | Pegs | Of which iron | Things | Wind |
  |-|-|-|-|-|
  | 1–3 | 4 | 0 | 4 | no |
  | 4–6 | 5 | 1 | 4 | no |
  | 7–9 | 6 | 1 | 5 | yes |
  | 10–12 | 7 | 2 | 6 | yes |

- Every rule for a night applies. Each begins with everything on soft ground, including his one bed, and has at least two pegs too low to brush from the crest in still air. On nights 10 to 12, no quiet moment lasts a second.
- She has three fresh breaths each night, but clatters carry over.
- Nights 3, 5, 7, 9 and 11 have a pearl, which one brush takes. Winning that night with it makes him forget one clatter, if he has any.
- A pearl hangs at one end of her walk, at least 100 units below the lowest peg and out of reach from the shallows. The wind doesn't move it.
- Within a tour, sisters only go up by the player's own wins, one for each night, and clatters only go down by a pearl.
- Waking him, dawn or the twelfth win ends a tour. The bill gives the sisters freed and the best, and a press begins the next. The twelfth win leads by itself to a closing picture, whose bill is up after six seconds.

### Fright

- On a tour, each breath is two seconds shorter for each clatter that he remembers when she draws it, from tonight or before. That can take it below twelve seconds, and each tour's first bill warns of it. The six nights, "Show me how" and the title's picture have no fright.
- A clatter never takes air from the breath that she's holding. Leaving and coming back changes nothing, except on her last breath.
- A pearl gives its two seconds back from the next night on. A breath that she draws once the night is over is like any other, so a pearl changes the count of clatters before it changes the air bar.
- Each night has a limit, since four seconds off would leave some that can't be won in one breath, such as night 5 of tour 40. Fright takes no more whole seconds than the understudy can spare from the night's start, and that's never under two. On about one night in sixteen, two clatters therefore cost three seconds, or seldom two. In tour 1 that's only night 5.
- On her last breath, even with one clatter, fright takes only the whole seconds that leave her a way to win from the yard as it lies, silently and without hurrying. She needn't get the pearl. The understudy looks for a way as the breath is drawn, and if she finds none, fright takes nothing. Her search is quick and not complete. Waiting, or a press in the shallows, doesn't change the answer.
- If she comes back to a night on her last breath, it has the usual fright, since the yard is then as it began.
- Her second breath can be too short to win with, once the first has moved the clutter. A slow hand may now and then lose when she's frightened, and that's as hard as it's meant to be.
- The air bar keeps the scale of the night's full breath, and shows the air that she really has, as her ring does. What fright has taken from this breath is hatched at its right end, and a screen reader is told the seconds.

### "Show me how"

- The understudy plays the night from a clean slate, and fetches any pearl. Once a tour's night is over she plays the coming one, since the last can't be played again.
- A press goes back to the opening bill, so the player can't take over from her.

### Pausing and saving

- Leaving the page in the middle of a breath pauses the game. A tap then lets the sea drain onto the shadows that are showing, and a hold raises it after 0.3 seconds.
- The browser keeps the stars and the best, and a tour's number, night, clatters and spent breaths. An unfinished breath isn't spent.
- Leaving a tour's night comes back to its opening bill, with its yard, pegs and pearl as they began. Once she has spent a breath, a bill that counts her breaths says how many are left. A reload shows the title first, and one press there leads to that bill.
- Tabs share one tour. When one makes a clatter, spends a breath or ends a night, any other goes to the opening bill of what was saved.

### The picture and its words

- Floating things pass in front of the skin's body, and behind its face, the pegs and her hand.
- A pearl is printed in front of everything, even her, and no bill can hide it. She wears it once it's taken.
- The sisters freed in this tour swim below the waterline, behind everything that matters to play, and the tallies count them.
- The free seal comes down with the sea and rests beside her, and after any win she turns to face it. The bill covers neither of them. In a dry yard the seal lies in front of everything but her, so it can hide a thing and its outline once the night is over.
- Warnings stay red under the sea, and the frame stays gold until the last flood.
- In a window of at least 568 by 320, either way up, the words are at least 11 pixels. None covers the yard or the tallies during a breath, even a paused one, though the pause's bill may cover the poster's title. The opening bill hides neither her nor a peg. No bill brings a scrollbar or resizes the poster, even for a frame.
- High contrast (`forced-colors`) isn't supported, and the air bar has no hatching there.

## What is proved

A proof covers every input, but only calls that return, so it doesn't rule out a panic. Indexes and sums that aren't proved safe are checked at run time.

**Any night**

- The rules under "Breaths" and "Clutter and shadows" hold, except that a thing's trailing is only tested. When she's afloat, her hand is a fixed height above the one water level.
- A noise is always foreseeable. If she lets the sea drain, each thing lands on its shadow, with one clatter for each solid red one. Whatever the player does, nothing clatters while no shadow is solid. How long it has been red isn't proved.
- Pegs and pearls are brushed just when her hand is in reach while the night goes on, and come free as the rules say. A night is won or lost just when the rules say, and nothing then changes how it ended.
- Letting the sea drain on the tick that she's told to never wakes him or brings the dawn, though she can still lose on a later breath. She isn't told to while anything is on or over hard ground, or without her 0.3 seconds unless it's her last chance. Whenever that allows, the skin is free and she could still hold, she's told "Now. Breathe out".
- The advice is never "Hold on" once it's told that she has let go with every shadow plain. The forecast is "All will land softly" just when the night goes on, the yard is wet and every shadow is plain.

**The six nights**

- Each can be won from its start in one breath, silently and without hurrying. The build plays all six by the calls that the page makes, and sees "Show me how" win each one. A player who wastes breaths can still lose.
- Stars are counted as the rules say, and recording a result never takes one away. A night is open just when each one before it has a star. "The End" is open, and the coming night is a tour's, just when all six have.

**Every made-up night**

- It matches the table and has its two low pegs. It has a pearl on just the right nights, out of reach from the shallows and 100 units or more below the lowest that the wind takes any peg.
- It has passed two checks, which are made on each sketch of a night until one passes. It begins with everything on soft ground, and the understudy's presses win it as the rules require, with two seconds of the full breath to spare.

**Fright**

- Only the player's night on a tour has any. It takes two seconds a clatter, within the night's limit, though it may take less from her last breath. It takes nothing from a breath that she's holding, and changes nothing but her air.
- The limit is two, three or four seconds, and is only under four if the understudy found no way to spare more. It leaves as much air as her presses need to win from the start.
- Unless the night opened on it, fright takes nothing from her last breath until the understudy has won with what's left. That win is checked each time, by playing her presses under the night's rules. Fright takes as many of its usual whole seconds as she finds a way to win without, and waiting doesn't change them.
- The air bar's two numbers are right to within 1% of a full breath.

**The whole game, as the page runs it**

- A night only moves on by its rules, one tick at a time, in its own fairground. While the player's night goes on, a press only holds her breath or ends a pause.
- An interruption in the middle of a breath pauses the night. Nothing in it changes until a press has ended, or has lasted longer than a tap.
- On the six nights, a press at the bill goes on after a win and tries again after a loss. No press gets further without a win, or takes over from the understudy.
- Only the player's own night moves a tour on. Sisters, clatters and breaths carry over as the rules say, and the next tour begins with only the best, which never goes down.
- Opening a saved tour brings back its clatters and spent breaths, with every peg and the pearl in place. A tab that has fallen behind never saves over later progress.
- Each clatter is reported once to the drawing and the sound, on the tick that it comes, and only those landings sound as clatters. The drawing is told that a peg or the skin is free just when it is.

**The drawing**

- When the things, shadows or ground are drawn, none is skipped or drawn as another kind, and the pen goes to where the rules have each. A shadow is filled with red just when it's solid, and edged with it just when it's an outline.
- When the pegs are drawn, the pen goes to each at the height that the wind has it, and it grips the line just while it isn't free.
- Her sisters are behind every other figure, and only in the drowned inks of a wet yard. The pearl is in front of every other, at its place, just until it's taken.
- No thing is in front of the skin's face, her or the pegs. Things and shadows are in front of its body in a wet yard, and behind it in a dry one. In the last flood, too, things pass between its body and its face.
- No other figure is drawn on a night's frame, but for the closing picture once twelve sisters are free.
- Once anything can float, the height that's worked out for the waterline is the sea's level.

## What is only tested

No claim covers stage.stet or a view, so the bills' words aren't proved true. The claims on drawing don't say what anything looks like, or that every frame draws the things, shadows, ground and pegs. They also leave out the rest of the ending, what's in the closing picture, and which pegs are out on the title.

**The nights**

- Tests cover how far the current swings each thing, and how the wind moves within its limit.
- The nights are fair to a person. While the current runs, each quiet moment lasts at least 0.7 seconds, and the next is less than 3.6 seconds away. None on the pier lasts a second. A simulated player whose hand is a fifth of a second late wins every night from seven different starts. That covers the six nights and the first 50 tours, with no fright.
- Every sketch of a night has its quiet moments checked, but that check is only tested, on those tours, on tour 10,000 and on others at random. So is that the sketching ends. When the first 10,000 tours were tried, the understudy never needed more than 13 sketches of a night.
- No two nights of the first 50 tours have the same pegs or ground, each has one bed, and their measurements add up as they always have. No backdrop comes twice running, on whichever night a tour ends.
- From each of the 900 steps of her lap, night 1 gives two stars for leaning on the button. It gives three for letting go when first told, or 0.2 or 0.3 seconds later.

**Fright**

- The understudy finds each night's limit with a full breath, so it's only tested that her presses win for a frightened player. They do on every night of the first 50 tours, on a last breath with two clatters, and "Show me how" wins those nights too. The limit is the whole four seconds on 569 of the 600.
- A careful player who waits for the right step wins with any last breath that fright has shortened, and couldn't have done with a second less where it gave way. That's tried from 15 tides on each night of the first twelve tours, and from others at random. It gives way on about one frightened last breath in fifty.
- Tests read the air bar, its hatching and what a screen reader is given. On one night they see that her ring agrees with the bar.

**The page**

- Tests read the tallies and the bills. Each of a tour's opening bills agrees with the tally of breaths, and a night's bill goes up whatever was pressed before. The forecast is what letting go would cost, or else counts the outlines. A quiet moment follows "Hold on", and the page tells the advice when she has let go.
- They try the keys, the pointer, leaving the page, fast and stalled frames, two tabs at once, a canvas that the browser wipes, and both ways to the ending. They see that the page saves each change, and gives no stars on a tour.
- On all six nights, they read the pixels of the waterline, her hand, every floating thing, every shadow, every peg, and the drowned ground along the yard. On one or two they read a drowned peg, an outline, things in front of the skin and the lighthouse's rock. On a few nights of the first tour they read the pegs, the shadows, the pearl, the sisters and the closing picture. That's at a few moments of each night, to within a few pixels for most things and 20 units for a floating one's height.
- On all six nights the skin swims where its pegs are out, turns to her at the last, and comes down to lie beside her, whole, wherever she stops. Its pixels are only read on the first and third. That she turns to face it is tried on the first, from all 900 starts.
- Scripts measure the size of the words, what they cover, and that no bill brings a scrollbar or moves the poster, on 30 screens in 113 shapes of window. Tests see that the page fits windows from 320 by 240 up.
- An opening bill is painted within half a second of the press, on the first 50 tours and tour 10,000. slow/opening_bills.mjs times that, and is run by hand as its first lines say. Without a GPU, a bill typically takes an eighth of a second. Timed by hand, the longest searches for a last breath held up a frame in the dry yard for about a quarter of a second.

## What nobody has checked

- Nobody has listened to the sound, though its code runs in the tests.
- The game has only been tried in Chromium.
- The words have only been measured in the fonts of the machine that runs the tests, and a phone has others.
- No test checks the rest of the drawing, which has only been looked at.

## The code

site/src/rules is the whole game as plain values, with no browser in it. A night runs on whole numbers, at sixty ticks a second. Read it in this order.

- sea.stet, wave.stet, yard.stet and night.stet say what a night is made of, and play.stet has its rules.
- understudy.stet is how she plays, search.stet has her searches for a win, and replay.stet confirms each win.
- fright.stet decides how short each breath is, and has the tick that the game runs.
- lookahead.stet finds quiet moments for the advice.
- fairground.stet has the six nights, and made_yard.stet and made_night.stet make up a tour's.
- tour.stet carries a tour from night to night, venue.stet opens a night, and progress.stet counts the stars.
- cue.stet has the moments to draw or sound, and show.stet is the whole game as one value.
- six_nights.stet proves that the six can be won, and what_if.stet plays a night on. Only claims and tests use them.

The rest of site/src is the page.

- stage.stet has its state and its loop, and app.stet hears the button.
- bills.stet, tallies.stet and tickets.stet are its views, and bills.stet also chooses where each bill goes. words.stet has the story and the advice, and air_bar.stet has the bar's numbers. site/style.css alone decides when the words leave the poster.
- art/ prints a game on the canvas, once in dry inks and once in drowned ones. Start there at poster.stet.
- band.stet and synth.stet make the sound.

A file's tests are beside it. They share their ways of playing through rules/playable.tests, and `Player` in helpers.tests makes the same moves on the page. The scripts in test/ drive the built site in Chromium. Some checks look much like the code that they check, as `is_well_laid`, `spells` and the plain numbers in claims do. Keep them apart, so that one slip can't change both.

The page uses Stet's look and icons. It leaves widgets/dialog, since a bill mustn't take the focus or the button from the game that's running behind it. It leaves widgets/shortcuts too, since the only key is held and not pressed as a command.
