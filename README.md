# Dry Stone Action Replay

Two wallers get identical heaps of fieldstone and one afternoon. Then come a hundred winters, and the coverage is worthy of a cup final. It's a web page of HTML and SVG, written in Stet. Stet's pages are experimental.

    stet run --watch    # serves it on port 8080
    stet prove
    stet test

- **Drag the timeline,** or press Play. The jog wheel is for watching one stone closely, and Help lists the keys.
- **Pause,** and the commentator's pen draws the weight running down through every contact point.
- **Pick a stone,** in the picture or on the team sheet, for its player card.
- **Follow the blame** once a section has tumbled. The tape winds back to the moment when the culprit was laid.
- **Make your substitution** from a card: flip the stone, wedge it or swap it. The two screens then show both futures. You can take it back and try another, but never have two.

There are five matches. None is scripted: their seeds were picked from thousands because they made good stories.

## How the wall works

A stone is lowered until it's caught on both sides of its centre of gravity. One with daylight under an end and weight on top rocks whenever frost heaves the ground or a sheep leans, and walks itself and its neighbours outward. When its middle is past the footings it falls, with everything that bears on it. Each micron of that walk is booked to the stone that caused it, and the inquiry accuses the stone with the largest share.

It's a toy model, and not engineering. Stones tip by shearing, friction always holds, the rate of creep is invented, and the path from the wall to the grass is choreographed.

## The rules that it keeps

| Rule | Proved | Only tested |
|-|-|-|
| Stones never overlap | In any scene, no two stones share space, whether at rest, in hand or in the air. A nearer stone can still hide a further one. | That the SVG shows each stone where the scene has it. |
| Stones never hang unsupported | Each stone in a wall, a heap or a row of rubble touches the ground or another stone on both sides of its balance point, as seen from the front. | Finding that point. That scenes show resting stones where their stacks have them, that none is taken from under another, and that none creeps out past what it bears on. |
| A moment looks the same from any direction | The timeline's frames run in order from kick-off to full time. | That playing, jumping and stepping back give the same picture and words. A scene is a plain function of the match and the moment. |
| Every statistic and accusation comes from the wall | The weight that reaches the ground is exactly the weight of the wall. | How it's shared between contacts, and the pen's labels. The cards, the score and the main calls of the commentary. That the shares of blame add up, that a trail joins stones that touch, and that some substitution for the stone accused of a wall's first tumble puts that tumble off. |
| Both futures get the same weather and sheep | Both walls, and any substituted one, hold the match's one list of winters. A substitution leaves every move but one as it was. | What those winters do to a wall, and that a replay with no change comes out the same. |

## The code

It's all in site/src. The first five folders have no vars or views.

| | |
|-|-|
| wall/ | Outlines, stacks, wedges and loads |
| afternoon/, winters/ | The heap and the wallers, then the weather and what it does |
| game/ | A whole fixture, the blame and the substitution |
| replay/ | What can be seen at each moment |
| analysis/ | Statistics, cards, the inquiry and the commentary, which are plain functions too |
| studio.stet | What the viewer has chosen |
| picture/, panels/ | The two screens, and everything round them |

It uses Stet's look, icons, tabs, dialog, shortcuts and extra/data_table. It leaves extra/zoomable, since a shot has to depend on the moment and be the same for both futures, and extra/panes, since the two futures should stay the same size. It leaves tooltips, since a stone has a card and most buttons have words.
