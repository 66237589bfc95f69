# Dry Stone Action Replay

This web page covers a dry stone walling match as if it were a cup final. Two wallers, Morag and Derek, get identical heaps of fieldstone and one afternoon to build with. Then both walls go through a hundred winters of frost and leaning sheep. You can replay any moment, find the stone that lost the match, and change it to see what would have happened.

The page is HTML and SVG, written in Stet, whose pages are experimental. To start it, run this in the project's folder, and open the address that it prints, on port 8080.

    stet run --watch

## Find the stone that lost the Cup Final

The page opens on the Cup Final, with Morag's wall on the left screen and Derek's on the right. In these steps, the buttons to press are in bold, and what the page then says is quoted.

1. Press **Result**, which jumps to *full time*, the end of the hundredth winter. Part of Derek's wall has fallen down, which is a *tumble*. John, the commentator, gives the result in *stone-years*, which count each fallen stone once for every year that it has been down.

   > It's all over! Morag's wall wins, by 0 stone-years lost to 779.

2. Press **Follow the blame: year 60**, on Derek's screen. That opens an *inquiry*, which winds the replay back from the tumble to its cause. Every stone has a nickname.

   > That's 19 stones on the grass, 738 kg in all. Keep your eye on Mossy Trevor, and we'll wind it back.

3. Press **Wind it back** to see which stone went first. Each winter, stones *creep* a little way out from the face of the wall, until one is too far out for the *footings*, the stones at the bottom.

   > Mossy Trevor is standing on Uncle Nobby, who's on Dusty Des, who's on Grumpy Clive, who's on Pebblé. Pebblé has crept out 183 mm, and at 180 a stone's middle is past the footings.

4. Press **Wind it back** again to see what moved it. *Daylight* is the gap under a stone's ends, which lets it rock.

   > 82% of Pebblé's creep came from its own rocking. This was the worst year of it, with 364 kg on top and 44 mm of daylight beneath.

5. Press **Wind it back** once more, to the moment when the stone was laid. A *wedge* is a chip of stone that a waller drives under an end to fill the daylight.

   > The kettle's on, and Derek grabs Pebblé. It isn't tried, it isn't turned, and it isn't wedged. That leaves 44 mm of daylight for the frost to work on.

6. Press **Deal with Pebblé** for that stone's *card*, which has its story and its figures.

   > Tried and rejected once. Laid at 2:59 pm, in the rush for tea.

7. Press **Flip it**, on the card. That's your one *substitution*, and a clip shows Derek turning the stone over. The screens now have two *futures* of his wall. The left one is *as built*, and the right one is yours.

   > The board's gone up! It's a substitution: Pebblé flipped.

8. Press **Result** to see how they end. Yours stands for longer, but it doesn't win Derek the match.

   > It's all over! Your wall wins, by 96 stone-years lost to 779. With your wall, Derek would still have lost to Morag, by 96 stone-years lost to 0. The real result stands.

You can now take the substitution back and make another, and one of those on Pebblé's card does win it. There are four more matches in the list at the top. None is scripted: their random seeds were picked from thousands because they made good stories.

## What is proved and what is only tested

`stet prove` proves the claims, and `stet test` runs the tests. One test reads the steps above from this file and follows them on the page.

The proofs are about the simulation. That means the walls, their winters, and the *scene*, which says where each stone is at one moment. They show that:

- No two stones overlap, and seen from the front, a stone at rest is held up on both sides of its *balance point*, which is worked out as its centre of gravity.
- All of a stone's creep is booked to the stones that are reckoned to have caused it, and the one that's accused of a tumble has the largest share.
- Given the two walls' figures, the one that has lost more stone-years never wins.
- Both walls and both futures get the same heap, frosts and leaning sheep, and a substitution changes how just the one stone is laid.

Nothing is proved about the page itself. Its drawings, its words, and what its buttons and keys do are only tested, and so is the rule that a moment looks the same however you reach it. A proof covers every call that returns, and it's only tested that none panics. [The checks in detail](#the-checks-in-detail) says where each proof stops.

## The rules

### Watching

- Drag the timeline, or press "Play". It runs from *kick-off* at 1 pm, through tea at 3, to "Tools down" at 6, and then through each year's frost, grazing and spring. A *frame* is one step of the timeline, and 60 play in a second, or 15 at ¼× and 240 at 4×. The jog wheel is for watching one stone closely, and Help lists the keys.
- When you pause, the commentator's *pen* draws the weight running down through every point where stones touch. A stone that's in the air or in hand hides the lines behind it. Weights that are crowded move apart, each still joined to its stone by a line, and a picked stone's name goes over it if the weights are under it.
- Pick a stone for its card, either in the picture or on the *team sheet*, which lists every stone with its *course*, or layer of the wall, and is always as at full time. A card's *rating* falls from 10 as its stone causes creep. No card has one before the first winter, and a stone that's never laid never has one.
- A wall's *belly* is how far its stones have crept out. In the winters, the *belly cam* shows one slice of the wall end on, which a pink line marks in the picture. So it can read less than "Belly" in the statistics, which is the worst anywhere.
- A tumble plays in slow motion. John calls the wall going as it starts, and gives the toll once the stones have landed. Everywhere else, a stone counts as fallen from the first frame of its tumble, including in the score, the statistics and the report on a substitution.
- John and his two pundits each have a *pet theory* about what brings a wall down, and the page says whether the walls bear it out so far.
- The belly cam sits under the picture, where it covers no stone. The "Follow the blame" buttons go beside it in any window up to 860 pixels wide, and at every width during a substitution.

### How a wall stands and falls

A stone is lowered until it's caught on both sides of its centre of gravity, and it then bears on those two points, its *contacts*. All afternoon, they're the ones that it has in the first frame of year 1, in any future. The pen's dots, lines and weights, and "Carrying" on each card, follow from those contacts and the stones laid so far. So weight changes only when something is added, and a finished wall reads the same until the first frost lifts the ground.

A stone that has weight on top, and a slope or daylight under an end, rocks whenever frost heaves the ground or a sheep leans. That makes it and its neighbours creep, and each micron is booked to the stone that caused it. A slope of 20 in 100 makes it rock as much as 10 mm of daylight does, and past 45 mm more daylight is no worse.

When a stone's middle is past the footings it falls, with everything that bears on it. A stone goes with its wedge, so it falls if the wedge does, whatever weight that takes.

### How a match is won

A fallen stone costs one stone-year for the year in which it fell, and one for each later year. Wedges cost nothing. The match statistics count stone-years up to the year on the clock.

The wall that has lost fewer stone-years at full time wins. If they're level, it goes to the percentage standing, then to the smaller belly, and then it's a draw. The score at the top is the percentage standing, so a winner can be behind on it, and then John's final call says why it wins.

That one rule decides between the two wallers, between the two futures of a substitution, and between your wall and the other waller's as built. The last of those is given at full time, in the final call and in the report, with your wall's figure first. It overturns the real result if the outcome is any different, so a draw would count.

The Semi-Final, the Derby and the Great Upset can't be overturned by mending the loser's wall. All five matches can be by spoiling the winner's, so Help's warning speaks only of mending.

### The inquiry

Once a section has tumbled, you can follow the blame back to the moment when the culprit was laid. The inquiry accuses the stone with the largest share of the first faller's creep.

It names, and winds back to, the winter in which the accused moved the first faller furthest, by frost and sheep together, up to and including the tumble's year. A tie goes to the earliest, and the figures are that winter's.

If the accused's slope does more than its daylight to make it rock in that winter, the inquiry puts the rocking down to the slope, which it gives as so many in 100, with no sign. Otherwise, even in a tie, it speaks only of daylight. "Who moved it?" has that winter's figure, and "The choice" has the figure as laid. If a substitution changed that under a stone that the waller chose, it gives the waller's figure and yours. A stone that you flipped, wedged or brought on is your choice, and has just the one.

### Making a substitution

From a card, you can flip the stone, wedge it, or swap it for a *substitute* from the *bench* of spare stones. You can take a substitution back and make another, but never have two. A reload or a change of match drops it, without asking.

A substitution changes the laying of one stone, and every other goes back in its own place along the wall. A stone that had a wedge keeps it. If its gap has closed or opened into a *joint*, the crack between two stones beneath it, the wedge is driven in regardless, at the other end if need be. A substitute goes in whichever way up it sits better, unless the wall would only sit on it the other way.

A substitution is refused if it would leave any stone sloping by more than 45 in 100. A new wedge is refused if the stone sits too tight, with under 3 mm of daylight at each end, or if its only daylight is over an open joint, where the wedge would be lost. The card says which.

The two screens then show both futures, starting with a clip of the change. The page scrolls just enough to have both pictures in the window, or yours if only one fits. A long caption wraps beside "Take it back", and never covers it.

### What a substitution did

The tab "Your doing" has the *report*, which compares each place in the wall in the two futures, up to the moment on the clock. A substitute shares a place with the stone that it replaced, and wedges have none. Each place whose fate differs has a row.

| Fate | As built | In yours | Mark |
|-|-|-|-|
| Saved | Fallen | Standing | Gain |
| Delayed | Fallen | Fallen in a later year | Gain |
| Lost | Standing | Fallen | Loss |
| Hastened | Fallen | Fallen in an earlier year | Loss |

- A row's *gain* is the stone-years that its place has cost as built, less those in yours. The largest comes first, and ties go in the order of laying. The gains always add up to "Stone-years lost" as built, less yours. Picking a row opens its card in your future.
- The "Difference" switch marks each row's stone on both screens, with a plus for a gain and a minus for a loss. A mark is painted on its stone, so whatever hides the stone hides the mark.
- A card also shows the same place in the other future, unless its stone is never laid in its own.
- A *try* is a substitution that you've made, and it always gives the same future. Your tries are listed once each, by their gain at full time, and then in the order first tried. Each match keeps its list until a reload.
- "Play it" puts a try in force in place of any other, closes any card or inquiry, and pauses at the very moment that was on the clock. "Difference" is on whenever it appears, and stays as you've set it when one try replaces another.

### When the ewes bolt

The sheep at each wall are two ewes. From a tumble's first frame they *bolt*: Barbara turns and runs to the left and Ewenice to the right, each with a "Baa!" over her head that lets clicks through. They're out of the picture before the stones have landed, and stay away for the rest of that year. Several tumbles in one year make one bolt.

They walk back in silently during the next frost, and from its grazing on they stand and lean just as if nothing had happened, so a bolt does nothing to a wall. After a tumble in year 100 they don't come back. A ewe never jumps.

In the real match, only the ewes at the wall that tumbles bolt. The two futures of a substitution must have the same sheep, so there a tumble in either future sends them off both screens.

## Known limits

The simulation is a toy model, and not engineering. Stones tip by shearing, friction always holds, and the rate of creep is invented. It has four more limits.

- Weight is shared as if it bore on a stone's middle, wherever it really lands. In each wall, 3 to 16 stones carry their load outside their two contacts, where a real one would tip on to a third.
- A frost or a tumble settles the whole wall afresh, so even a millimetre of heave can shift a lot of weight, far from where the ground moved. In the Cup Final, Derek's Uncle Alf carries 335 kg in the first frame of year 1, and 153 in the second, when no ground has risen by more than 2 mm. It's 335 again as the ewes graze that year, and 77 as they graze in year 61, after the tumble.
- The fall is choreographed. Stones slide out level until they're clear of the wall, and then hop over one another, up to 360 mm above where they stood. Paused, they can look as if they're hanging.
- A substitution's slopes are judged on level ground. After a few that are allowed, a hard frost tips a stone as far as 82 in 100, and the thaw puts it back.

The page has these faults.

- After a few substitutions, an inquiry says to keep your eye on a stone that's out of the picture. In the Great Upset, swap Morag's Gordon Shingle for Lucky Nobby, and press "Result" and then "Follow the blame: year 58 (1 of 2)". Dusty Ron is off the right edge.
- On a narrow phone, a long blame button can run off the page, and five of them push the timeline down. At 360 pixels wide, both happen at full time in the Cup Final, once Derek's Marblona is swapped for Old Norman.
- On a desktop, the blame buttons can cover fallen stones in the real match. At 1,280 pixels wide, they cover some of Derek's at full time in the Derby and in the Quarter-Final.
- The "Pen" and "Difference" switches look the same on as off, so while the replay plays, nothing says whether the pen is on.
- A close shot of a tumble can leave out a bolting ewe's head, or her "Baa!". In the Quarter-Final, Ewenice loses both in year 51, and Barbara loses her "Baa!" in year 92.
- Just after you choose a match, the list of matches still has the focus. Until it loses that, the keys in Help do nothing, and the arrows change the match instead of stepping.
- On a phone, a swipe up or down that starts on the timeline moves the replay as well as scrolling the page.
- A click on the timeline within 19 pixels of the playhead doesn't move it, though a drag does. That's about four winters each way in a window 1,280 pixels wide.
- The team sheet's search doesn't find all that the sheet shows. "Not rated" and "10.0" find no stone, and "Course 2" finds stones in other courses too.
- At 320 pixels wide, the Help button is partly off the page.
- On a phone, a substitution's caption that wraps can cover the tops of some *copes*, the upright stones along the top of the wall.

## The checks in detail

### Stones never overlap

- **Proved:** No two stones share space and none is under the turf, whether at rest, in hand or in the air. No stone in a wall is sunk in the ground that frost has lifted.
- **Where that stops:** A nearer stone can still hide a further one. Frost lifts only the ground under the wall.
- **Only tested:**
  - Each stone is drawn where the scene has it.
  - A picked stone at any corner of the wall is in view, in windows of five widths.
  - No falling stone rises or drops by 50 mm in a frame, in any tumble as built or in a sample of substitutions.

### Stones never hang unsupported

- **Proved:**
  - Seen from the front, each stone in a wall, in the heap as it's tipped out, or in the rubble touches the ground or another stone on both sides of its balance point.
  - A scene has a resting stone just where it rests. Only a stone in hand or in the air is ever lifted out of another's way.
  - When frost heaves the ground, a wall keeps every stone and wedge, and none shifts left or right. If the ground hasn't moved, none settles.
  - A tumble takes everything that bore on a fallen stone, and the rest stay where they were.
- **Where that stops:** The proofs would let a scene leave out a stone, even from under another. They don't say which stones may be in hand or in the air, how high, or for how long. A balance point is the stone's own, whatever it carries.
- **Only tested:**
  - A stone's balance point is where its centre of gravity is.
  - No scene leaves out a stone, or takes one from under another.
  - No stone creeps out past what it bears on, so each is supported from front to back too.
  - A separate check of the outlines finds nothing overlapping or hanging, in every frame of every tumble as built, and in a sample of other moments and of substitutions.
- **Enforced at run time:** No standing stone is shown more than 260 mm out, which keeps it clear of falling ones. In these matches none gets much past 200.

### Until the first frost, a stone keeps its two points of contact

- **Proved,** for any moment before the first spring at which the ground is as it was built on: the wall that's worked out for that moment is the one that the winters start with, up to the first stone that's still to be laid. Each of its stones and wedges is in the same place, and bears on the same two points.
- **Only tested:**
  - The ground is as it was built on, from kick-off to the first frame of year 1, and the stones that count as laid are those in the picture.
  - Weight changes only when something is added, and no contact's gets less. That and the line above are tried after every job, in each wall and a sample of substitutions.
  - The pen and the cards show that wall, at tea and from "Tools down" to the first frame of year 1 in the final, and at "Tools down" in both futures of one substitution.

### A moment looks the same from any direction

- **Proved:** The timeline's frames run in order, from kick-off to full time.
- **Only tested:** The rule itself isn't proved. The words, the shapes on both screens, the stones' colours, the sky and the snow are the same after playing, stepping back and jumping. That's tried at three moments of the final and one of each other match, in the split screen, after a substitution is taken back or played again, and at each step of the final's inquiry.

### Every statistic and accusation comes from the wall

- **Proved:**
  - The weight that reaches the ground is exactly the weight of the wall.
  - A tumble begins with a stone that has crept 180 mm, and no stone that has crept so far is standing at the year's end.
  - Every other stone in a tumble bore on one that fell before it. The wall loses just those stones and their wedges.
  - All of a stone's creep is booked to the stones whose rocking is reckoned to have caused it.
  - The shares of blame for a tumble add up to exactly how far its first stone had crept. The accused has the largest, and a percentage is its share rounded down.
  - The winter that's picked as the worst is the one in which the accused moved that first stone furthest, up to the tumble's year, and the earliest of any that tie.
  - A stone has a rating just when it was laid in that wall and the winters have begun.
  - The places worked out for the pen's weights are one for each, in order and at least 150 mm apart, and none moves unless some are crowded. The one for a name is at least 95 mm above or below each row of weights.
- **Only tested:**
  - A rocking stone causes the right amount of creep, in the right neighbours. What the accused did in each winter is worked out afresh for the inquiry, and adds up to its share.
  - The score, the match statistics, the pet theories, and the cards and their ratings agree with the walls. The cards keep step with the picture through each wall's opening turns.
  - So do the commentary's numbers and verdicts, and John gives no toll while stones are in the air.
  - The inquiry's findings agree with the wall. Its arrows join stones that touch, it blames whichever of slope and daylight did more, and a waller answers only for the slope or the daylight that they left. Some substitution for the stone accused of a wall's first tumble puts that tumble off.
  - Weight is shared properly between contacts, and the pen's labels give it. The pen draws whichever card is open, and a moving stone hides its lines, though no test reads the pixels.
  - The gaps between the pen's weights are wide enough for the lettering, so that no weight is written over. That's measured in Chromium, at four moments of each match.
  - The belly cam's pink line is in the shot, and crosses just the stones that the cam shows. The cam is clear of the picture, in windows of six widths.
- **Checked at run time:** No stone creeps back in.

### A wall that has lost more stone-years never wins

- **Proved:** Given the two walls' figures at full time, the one with fewer stone-years wins. If they're level, the higher percentage standing does, then the smaller belly, and otherwise it's a draw.
- **Only tested:** Those figures are counted rightly. The stone-years are those of the stones seen to fall, in every year of each wall as built and of a sample of substitutions. In that sample, the final call and the pundit side with the wall that lost fewer.

### The report accounts for the whole difference

- **Proved:**
  - A place in the wall has one row if its fall so far differs between the two futures, and otherwise none.
  - The row has that place's stones, the years of their falls, and the fate and gain that follow from those.
  - The largest gain comes first, and ties go in the order of laying.
  - The gains add up exactly to the stone-years lost as built, less yours, so long as each fallen stone was laid once and fell once.
- **Where that stops:** The rows and the statistics share the code that says which tumbles have begun and what year it is, so both could be wrong together.
- **Only tested:**
  - Each fallen stone was laid once and fell once, and the rows are what a spectator would have seen round every tumble. That's tried in each wall and a sample of substitutions.
  - The report, the marks and a card's other future show those rows and places. The blame buttons are clear of the picture during a substitution.

### The real match is judged by the same rule, and no try is listed twice

- **Proved:**
  - A substituted wall wins, draws or loses against the other waller's as built, by the rule that decides any match. So does the wall that it replaced.
  - A list of tries has each substitution that was added to it just once, with the largest gain first.
- **Only tested:**
  - The page gives the deciding figures, and says rightly whether the result is overturned.
  - A try has the right gain and winner, ties stay in order, and each match keeps its own list.
  - "Play it" keeps the moment, leaves one substitution in force, and shows the same screens as before.

### A ewe bolts from a tumble, and never jumps

- **Proved,** given the years of the tumbles:
  - A ewe runs, or is away, only from a tumble's first frame to the end of that year. At any other time in the winters she faces in.
  - If she stood anywhere in the field, she's gone once the stones have landed.
  - Once she's running, she faces her own side, gains between 1 and 50 mm at each step, and vanishes only when she's over 400 mm off the field.
- **Where that stops:** The proofs would hold if she vanished as the tumble began, and never ran at all. They don't say where she is when she isn't running, or that the replay shows every step of her run.
- **Only tested:**
  - With a bolt in any year of any match, she does run, from where she stood, and walks back in from off the field. She never moves more than 130 mm in a frame, and is otherwise just where she would have been.
  - Each screen's ewes bolt from the right tumbles.
  - Her legs move. "Baa!" is over her head, reads the right way round and lets a click through.

### Both futures get the same weather and sheep

- **Proved:**
  - Both walls, and any substituted one, are built from the match's one heap.
  - They get the same frosts and the same leaning sheep, and nothing else makes their stones creep.
  - A substitution makes the chosen change to the chosen stone. Every other stone is laid in the same order and the same place along the wall, and is turned over or wedged just as before.
  - A wall has the stones that were laid and the wedges that were driven, and nothing else.
- **Where that stops:** The proofs would hold if every substitution were refused.
- **Only tested:**
  - The right substitutions are refused, for the right reasons. That's tried for every wedge and swap in all five matches, and for Derek's flips in the final.
  - Each match's longest caption is whole, and clear of "Take it back", at five widths from 320 pixels up.
  - The bench makes the one that was clicked, and never a second. A flipped stone is upside down, and a wedge takes weight.
  - Both screens show the same sheep, even in a bolt, the same shot and the same slice in the belly cam. A replay with no change comes out the same.
- **Checked at run time:** A substitute is one of those on the bench that fit the gap.

### A substitution is played in sight

- **Proved,** given where the pictures are: the scroll that's worked out has both wholly in the window if they fit, and otherwise yours if that does. Of the scrolls that show both, it's the nearest to the one that the page had.
- **Only tested:** The page measures the pictures and makes that scroll, in windows of six sizes. A phone's panning within a page that's too wide for it was only tried by hand, in emulation.

## The code

It's all in site/src, with each file's tests beside it. Only the last two rows of this table have vars or views.

| Where | What it has |
|-|-|
| units.stet | Kilograms and millimetres, from the simulation's grams and microns |
| wall/ | Outlines, stacks, wedges and loads |
| afternoon/, winters/ | The heap and the wallers, then the weather and what it does |
| game/ | A whole match, the blame and the substitution |
| replay/ | What can be seen at each moment |
| analysis/ | The statistics, who wins, the cards, the inquiry, the report, the tries and the commentary |
| coverage.stet | Which wall is on which screen, and what it's called there |
| studio.stet | What the viewer has chosen |
| picture/, panels/, app.stet | The two screens, and everything round them |

In the code, a *tick* is a moment of a match, and a *feed* is one wall's footage. The *real* match is the one between the two wallers. A *rematch* is a substitution with its two futures, which are the *original* and *yours*. The tests share their steps and sample walls through viewer.tests, and replay/referee.tests judges a scene from its outlines alone.

The page uses Stet's look, icons, tabs, dialog, shortcuts and extra/data_table. It leaves extra/zoomable, since a shot has to depend on the moment and be the same for both futures, and extra/panes, since the two futures should stay the same size. It leaves tooltips, since a stone has a card and most buttons have words.
