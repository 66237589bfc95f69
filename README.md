# Dry Stone Action Replay

Two wallers get identical heaps of fieldstone and one afternoon. Then come a hundred winters, and the coverage is worthy of a cup final. It's a web page of HTML and SVG, written in Stet. Stet's pages are experimental.

    stet run --watch    # serves it on port 8080
    stet prove
    stet test

- **Drag the timeline,** or press Play. The jog wheel is for watching one stone closely, and Help lists the keys.
- **Pause,** and the commentator's pen draws the weight running down through every contact point. A stone that's in the air or in hand hides its lines. Weights that are crowded move apart, each still joined to its stone by a line, and a picked stone's name goes over it if the weights are under it.
- **Pick a stone,** in the picture or on the team sheet, for its player card. No card has a rating before the first winter, and a stone that's never laid never has one. The team sheet is always as at full time.
- **Check the belly cam** in the winters. It shows one slice, which is marked by a pink line on the wall, so it can read less than Belly in the statistics, which is the worst anywhere. It sits under the picture, so it covers no stone.
- **Watch a tumble** in slow motion. John calls the wall going as it starts, and gives the toll once the stones have landed. The score and the statistics count them from the first frame.
- **Follow the blame** once a section has tumbled. The tape winds back to the moment when the culprit was laid.
- **Make your substitution** from a card: flip the stone, wedge it or swap it. The two screens then show both futures, starting with a clip of it. The page scrolls just enough to have both pictures in the window, or yours if only one fits. You can take it back and try another, but never have two. A long caption wraps beside that button, and never covers it. A reload or a change of match drops it, without asking.
- **Open "Your doing"** for what the substitution changed, whether it would have won the real match, and your earlier tries.

There are five matches. None is scripted: their seeds were picked from thousands because they made good stories.

## How a match is won

A fallen stone costs one **stone-year** for the year in which it fell, and one for each later year. Wedges cost nothing. The match statistics count them up to the year on the clock, from the first frame of a stone's fall.

The wall that has lost fewer stone-years at full time wins. If they're level, it goes to the percentage standing, then to the smaller belly, and then it's a draw. That goes for the two wallers, and for the two futures of a substitution. The score at the top is the percentage standing, so a winner can be behind on it, and then the final call says why it wins.

A substituted wall is also judged against the other waller's as built, by the same rule, in the final call and in the report at full time. Its own figure is given first. It overturns the real result if the outcome is any different, so a draw would count. Not every match can be overturned by mending the loser's wall: the Semi-Final, the Derby and the Great Upset can't. Spoiling the winner's wall counts too, and with that all five can be, so Help's warning speaks only of mending.

## What a substitution did

The report compares each place in the wall in the two futures, up to the moment on the clock. A substitute shares a place with the stone that it replaced, and wedges have none. A stone has fallen from the first frame of its tumble.

| Fate | As built | In yours | Mark |
|-|-|-|-|
| Saved | Fallen | Standing | Gain |
| Delayed | Fallen | Fallen in a later year | Gain |
| Lost | Standing | Fallen | Loss |
| Hastened | Fallen | Fallen in an earlier year | Loss |

- **A row's gain** is the stone-years that its place has cost as built, less those in yours. The largest comes first, and ties go in the order of laying. The gains always add up to "Stone-years lost" as built, less yours. Picking a row opens its card in your future.
- **"Difference"** marks each row's stone on both screens, with a plus for a gain and a minus for a loss. The switch is on whenever it appears, and stays as you've set it when one try replaces another. A mark is painted on its stone, so whatever hides the stone hides the mark.
- **A card** also shows the same place in the other future, unless its stone is never laid in its own.
- **Your tries** are listed once each, by their gain at full time, and then in the order first tried. Each match keeps its list until a reload.
- **"Play it"** puts a try in force in place of any other, closes any card or inquiry, and pauses at the very moment that was on the clock. A try always gives the same future.

The "Follow the blame" buttons go under the picture, beside the belly cam, where they cover no stone, in any window up to 860 pixels wide, and at every width during a substitution.

## When the ewes bolt

From a tumble's first frame, Barbara turns and runs to the left and Ewenice to the right, each with a "Baa!" over her head that lets clicks through. They're out of the picture before the stones have landed, and stay away for the rest of that year. Several tumbles in one year make one bolt.

They walk back in silently during the next frost, and from its grazing on they stand and lean just as if nothing had happened. After a tumble in year 100 they don't come back. A ewe never jumps, and a bolt changes nothing that happens to a wall.

In the real match, only the ewes at the wall that tumbles bolt. The two futures of a substitution must have the same sheep, so there a tumble in either future sends them off both screens.

## How the wall works

A stone is lowered until it's caught on both sides of its centre of gravity. One that has weight on top, and a slope or daylight under an end, rocks whenever frost heaves the ground or a sheep leans, and walks itself and its neighbours outward. A slope of 20 in 100 makes it rock as much as 10 mm of daylight does, and past 45 mm more daylight is no worse. When its middle is past the footings it falls, with everything that bears on it. A stone goes with its wedge, so it falls if the wedge does, whatever weight that takes. Each micron of that walk is booked to the stone that caused it, and the inquiry accuses the stone with the largest share.

All afternoon, a stone in the wall bears on the two points that it has in the first frame of year 1. The pen's dots, lines and weights, and "Carrying" on each card, follow from those points and the stones laid so far. So weight changes only when something is added, and a finished wall reads the same until the first frost lifts the ground. That goes for both futures of a substitution too.

It's a toy model, and not engineering. Stones tip by shearing, friction always holds, and the rate of creep is invented. It has four more limits:

- **Weight is shared as if it bore on a stone's middle,** wherever it really lands. In each wall, 3 to 16 stones carry their load outside their two contacts, where a real one would tip on to a third.
- **A frost or a tumble settles the whole wall afresh.** Even a millimetre of heave can shift a lot of weight, far from where the ground moved. In the Cup Final, Derek's Uncle Alf carries 335 kg in the first frame of year 1, and 153 in the second, when no ground has risen by more than 2 mm. It's 335 again as the ewes graze that year, and 77 as they graze in year 61, after the tumble.
- **The fall is choreographed.** Stones slide out level until they're clear of the wall, and then hop over one another, up to 360 mm above where they stood. Paused, they can look as if they're hanging.
- **A substitution is judged on level ground,** where no stone may slope by more than 45 in 100. After a few, a hard frost tips one as far as 82, and the thaw puts it back.

A new wedge is refused if the stone sits too tight, with under 3 mm of daylight at each end, or if its only daylight is over an open joint, where the wedge would be lost. The bench says which.

A substitution changes one turn, and every other stone goes back in its own columns. A stone that had a wedge keeps it. If its gap has closed or opened into a joint, the wedge is driven in regardless, at the other end if need be. A substitute goes in whichever way up it sits better, unless the wall would only sit on it the other way.

The inquiry names, and winds back to, the winter in which the accused moved the first faller furthest, by frost and sheep together, up to and including the tumble's year. A tie goes to the earliest, and the figures are that winter's.

If the accused's slope does more than its daylight to make it rock in that winter, the inquiry puts the rocking down to the slope, which it gives as so many in 100, with no sign. Otherwise, even in a tie, it speaks only of daylight. "Who moved it?" has that winter's figure, and "The choice" has the figure as laid. If a substitution changed that under a stone that the waller chose, it gives the waller's figure and the viewer's. A stone that the viewer flipped, wedged or brought on is the viewer's choice, and has just the one.

## The rules that it keeps

The proofs are about the simulation: the walls, their winters, and the *scene*, which says where each stone is at one moment. Two gaps apply to every rule below:

- **Nothing is proved about the page itself.** Its drawings, its words and what its buttons do are only tested.
- **A proof covers every call that returns.** That none panics is only tested.

### Stones never overlap

- **Proved:** No two stones share space and none is under the turf, whether at rest, in hand or in the air. No stone in a wall is sunk in the ground that frost has lifted.
- **Where that stops:** A nearer stone can still hide a further one. Frost lifts only the ground under the wall.
- **Only tested:**
  - Each stone is drawn where the scene has it.
  - A picked stone at any corner of the wall is in view, in windows of five widths.
  - No falling stone rises or drops by 50 mm in a frame, in any tumble as built or in a sample of substitutions.

### Stones never hang unsupported

- **Proved:**
  - Seen from the front, each stone in a wall, in the heap as it's tipped out, or in the rubble touches the ground or another stone on both sides of its balance point.
  - A scene has a resting stone just where it rests. Only a stone in hand or in the air is ever lifted out of another's way.
  - When frost heaves the ground, a wall keeps every stone and wedge, and none shifts left or right. If the ground hasn't moved, none settles.
  - A tumble takes everything that bore on a fallen stone, and the rest stay where they were.
- **Where that stops:** The proofs would let a scene leave out a stone, even from under another. They don't say which stones may be in hand or in the air, how high, or for how long. A balance point is the stone's own, whatever it carries.
- **Only tested:**
  - Finding the balance point.
  - No scene leaves out a stone, or takes one from under another.
  - No stone creeps out past what it bears on, so each is supported from front to back too.
  - A separate check of the outlines finds nothing overlapping or hanging, in every frame of every tumble as built, and in a sample of other moments and of substitutions.
- **Enforced at run time:** No standing stone is shown more than 260 mm out, which keeps it clear of falling ones. In these matches none gets much past 200.

### Until the first frost, a stone keeps its two points of contact

- **Proved,** for any moment before the first spring at which the ground is as it was built on: the wall that's worked out for that moment is the one that the winters start with, up to the first stone that's still to be laid. Each of its stones and wedges is in the same place, and bears on the same two points.
- **Only tested:**
  - The ground is as it was built on, from kick-off to the first frame of year 1, and the stones that count as laid are those in the picture.
  - Weight changes only when something is added, and no contact's gets less. That and the line above are tried after every job, in each wall and a sample of substitutions.
  - The pen and the cards show that wall, at tea and from "Tools down" to the first frame of year 1 in the final, and at "Tools down" in both futures of one substitution.

### A moment looks the same from any direction

- **Proved:** Just that the timeline's frames run in order, from kick-off to full time.
- **Only tested:** The rule itself. The words, the shapes on both screens, the stones' colours, the sky and the snow are the same after playing, stepping back and jumping. That's tried at a moment of each match, in the split screen, after a substitution is taken back or played again, and at each step of the final's inquiry.

### Every statistic and accusation comes from the wall

- **Proved:**
  - The weight that reaches the ground is exactly the weight of the wall.
  - A tumble begins with a stone that has crept 180 mm, and no stone that has crept so far is standing at the year's end.
  - Every other stone in a tumble bore on one that fell before it. The wall loses just those stones and their wedges.
  - All of a stone's creep is booked to the stones whose rocking is reckoned to have caused it.
  - The shares of blame for a tumble add up to exactly how far its first stone had crept. The accused has the largest, and a percentage is its share rounded down.
  - The winter that's picked as the worst is the one in which the accused moved that first stone furthest, up to the tumble's year, and the earliest of any that tie.
  - A stone has a rating just when it was laid in that wall and the winters have begun.
  - The places worked out for the pen's weights are one for each, in order and at least 150 mm apart, and none moves unless some are crowded. The one for a name is at least 95 mm above or below each row of weights.
- **Only tested:**
  - How much creep a rocking stone causes, and which neighbours feel it. What the accused did in each winter is worked out afresh for the inquiry, and adds up to its share.
  - The score, the match statistics, the pet theories, and the cards and their ratings. The cards keep step with the picture through each wall's opening turns.
  - The commentary's numbers and verdicts. John gives no toll while stones are in the air.
  - The inquiry's findings. Its arrows join stones that touch, it blames whichever of slope and daylight did more, and a waller answers only for the slope or the daylight that they left. Some substitution for the stone accused of a wall's first tumble puts that tumble off.
  - How weight is shared between contacts, and the pen's labels. The pen draws whichever card is open, and a moving stone hides its lines, though no test reads the pixels.
  - Those gaps are wide enough for the lettering, so that no weight is written over. That's measured in Chromium, at four moments of each match.
  - The belly cam's pink line is in the shot, and crosses just the stones that the cam shows. The cam is clear of the picture, in windows of six widths.
- **Checked at run time:** No stone creeps back in.

### A wall that has lost more stone-years never wins

- **Proved:** Given the two walls' figures at full time, the one with fewer stone-years wins. If they're level, the higher percentage standing does, then the smaller belly, and otherwise it's a draw.
- **Only tested:** Counting those figures. The stone-years are those of the stones seen to fall, in every year of each wall as built and of a sample of substitutions. In that sample, the final call and the pundit side with the wall that lost fewer.

### The report accounts for the whole difference

- **Proved:**
  - A place in the wall has one row if its fall so far differs between the two futures, and otherwise none.
  - The row has that place's stones, the years of their falls, and the fate and gain that follow from those.
  - The largest gain comes first, and ties go in the order of laying.
  - The gains add up exactly to the stone-years lost as built, less yours, so long as each fallen stone was laid once and fell once.
- **Where that stops:** The rows and the statistics share the code that says which tumbles have begun and what year it is, so both could be wrong together.
- **Only tested:**
  - Each fallen stone was laid once and fell once, and the rows are what a spectator would have seen round every tumble. That's tried in each wall and a sample of substitutions.
  - What the report says, which stones are marked, and a card's other future. The blame buttons are clear of the picture during a substitution.

### The real match is judged by the same rule, and no try is listed twice

- **Proved:**
  - A substituted wall wins, draws or loses against the other waller's as built, by the rule that decides any match. So does the wall that it replaced.
  - A list of tries has each substitution that was added to it just once, with the largest gain first.
- **Only tested:**
  - The deciding figures, and whether the result is said to be overturned.
  - A try's gain and winner, the order of ties, and that each match keeps its own list.
  - "Play it" keeps the moment, leaves one substitution in force, and shows the same screens as before.

### A ewe bolts from a tumble, and never jumps

- **Proved,** given the years of the tumbles:
  - A ewe runs, or is away, only from a tumble's first frame to the end of that year. At any other time in the winters she faces in.
  - If she stood anywhere in the field, she's gone once the stones have landed.
  - Once she's running, she faces her own side, gains between 1 and 50 mm at each step, and vanishes only when she's over 400 mm off the field.
- **Where that stops:** The proofs would hold if she vanished as the tumble began, and never ran at all. They don't say where she is when she isn't running, or that the replay shows every step of her run.
- **Only tested:**
  - With a bolt in any year of any match, she does run, from where she stood, and walks back in from off the field. She never moves more than 130 mm in a frame, and is otherwise just where she would have been.
  - Which tumbles each screen's ewes bolt from.
  - Her legs move. "Baa!" is over her head, reads the right way round and lets a click through.

### Both futures get the same weather and sheep

- **Proved:**
  - Both walls, and any substituted one, are built from the match's one heap.
  - They get the same frosts and the same leaning sheep, and nothing else makes their stones creep.
  - A substitution makes the chosen change to the chosen stone. Every other stone is laid in the same order and the same place along the wall, and is turned over or wedged just as before.
  - A wall has the stones that were laid and the wedges that were driven, and nothing else.
- **Where that stops:** The proofs would hold if every substitution were refused.
- **Only tested:**
  - Which substitutions are refused, and why: every wedge and swap in all five matches, and Derek's flips in the final.
  - Each match's longest caption is whole, and clear of "Take it back", at five widths from 320 pixels up.
  - The bench makes the one that was clicked, and never a second. A flipped stone is upside down, and a wedge takes weight.
  - Both screens show the same sheep, even in a bolt, the same shot and the same slice in the belly cam. A replay with no change comes out the same.
- **Checked at run time:** A substitute is one of those on the bench that fit the gap.

### A substitution is played in sight

- **Proved,** given where the pictures are: the scroll that's worked out has both wholly in the window if they fit, and otherwise yours if that does. Of the scrolls that show both, it's the nearest to the one that the page had.
- **Only tested:** Measuring the pictures and scrolling the page, in windows of six sizes. A phone's panning within a page that's too wide for it was only tried by hand, in emulation.

## Known limits

REVIEWS.md has the steps for each, apart from the last two.

- After a few substitutions, an inquiry says to keep your eye on a stone that's out of the shot.
- On a narrow phone, a long blame button can run off the page, and five of them push the timeline down.
- On a desktop, the blame buttons can cover rubble in the real match.
- "Pen" and "Difference" look the same on as off.
- A close shot of a tumble can leave out a bolting ewe's head, or her "Baa!".
- While the list of matches has the focus, Help's keys do nothing, and the arrows change the match.
- On a phone, a swipe that starts on the timeline moves the replay as well as the page.
- A click within 19 pixels of the playhead doesn't move it, though a drag does.
- The team sheet's search doesn't find all that it shows, such as "Not rated" or "10.0", and "Course 2" finds other courses too.
- At 320 pixels wide, the Help button is partly off the page.
- On a phone, a caption that wraps can cover the tops of some copes.

## The code

It's all in site/src. The first five folders have no vars or views.

| | |
|-|-|
| wall/ | Outlines, stacks, wedges and loads |
| afternoon/, winters/ | The heap and the wallers, then the weather and what it does |
| game/ | A whole fixture, the blame and the substitution |
| replay/ | What can be seen at each moment |
| analysis/ | Statistics, cards, the inquiry, the report, the tries and the commentary, which are plain functions too |
| studio.stet | What the viewer has chosen |
| picture/, panels/ | The two screens, and everything round them |

It uses Stet's look, icons, tabs, dialog, shortcuts and extra/data_table. It leaves extra/zoomable, since a shot has to depend on the moment and be the same for both futures, and extra/panes, since the two futures should stay the same size. It leaves tooltips, since a stone has a card and most buttons have words.
