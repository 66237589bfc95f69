# Reviews

## 2027-01-08, at efa6289

Three bugs, all small and all in what's on the screen. I found no wrong figure, result or accusation, and no panic.

### What I tried

- **Every substitution on offer,** through a caller that isn't committed: 3,139 are allowed and 689 refused. For each that's allowed, I ran the commentary, the verdict, the report, every inquiry and every frame of every tumble. The report's total always matched the statistics. No stone went missing or jumped, and the referee saw no foul at the moments that I sampled. README.md's limits of 200, 360 and 82 hold, as does its list of the matches that can be overturned.
- **The page in Chromium,** from 320 to 1280 pixels wide: the keys, letting go of the timeline and the jog wheel outside them, 34 moments reached from both directions, five tumbles in one wall, 131 tries in one match, taking a try back and playing it again, changing match and coming back, and random clicks.
- **The ewes,** frame by frame, through the final's bolt, two of the Derby's and one in year 100. The ticket's stone-years and belly cam readings are as it gives them.

### Bugs, worst first

1. **The inquiry says to watch a stone that's out of the picture.**
   - **Input:** In the Great Upset, open Morag's Gordon Shingle and choose "Swap for Lucky Nobby". Press "Result", and on your screen "Follow the blame: year 58 (1 of 2)".
   - **Right answer:** It says "Keep your eye on Dusty Ron", so he and his ring should be in view, as they are in nearly every other inquiry.
   - **What it did:** The shot is of the left of the field. Dusty Ron, his ring and his name are off its right edge, and so are three more of the tumble's 13 stones.
   - **Also seen** in the first inquiry after Mossy Ron comes on for Morag's Old Des in that match, and after Old Norman comes on for Derek's Marblona in the Cup Final.
2. **On a phone, a swap's caption covers "Take it back".**
   - **Input:** At 360 pixels wide, in the Semi-Final, open Morag's Eric Cantilever and choose "Swap for Gordon Shingle". Tap the middle of "Take it back", on your screen.
   - **Right answer:** The button can be read, and the tap takes the substitution back, as README.md says you can.
   - **What it did:** Only "ack" shows, and the tap does nothing. The caption covers 78 of the button's 109 pixels, or 48 in a window 390 wide, and 85 in one 700 wide. Shorter names cover less, or none. The button on a card still works.
3. **On a narrow phone, a blame button runs off the page.**
   - **Input:** At 360 pixels wide, in the Cup Final, open Derek's Marblona, choose "Swap for Old Norman", and go to full time.
   - **Right answer:** The page fits the window, with each button whole.
   - **What it did:** "Follow the blame: year 60 (1 of 2)" sticks out, and makes the page 372 pixels wide. In a window of 320 it's 345, and in one of 390 it fits.

### For the owner to decide

These look deliberate, or could fairly be wanted.

- **Should falling stones hang?** SPEC.md says that stones never do. But for the first 70 frames of a tumble they slide out level, and 68 frames into the final's, the belly cam shows five in mid-air. README.md owns up to it.
- **Should "the worst year of it" be the first faller's worst?** It reads that way, but it's the whole wall's, and the two differ in 4 of the 10 tumbles as built. For year 92 of the Quarter-Final, the inquiry names winter 33, when Johan Crag moved Alan Shearzone by 3.5 mm. In winter 41 he moved him by 5.2.
- **Should both ewes be seen to bolt?** In the Quarter-Final, the close shot leaves out Ewenice's head and her "Baa!" in year 51, which is the ticket's case 4. It leaves out Barbara's "Baa!" in year 92.
- **Should ewes bolt from a wall that stands?** They do during a substitution, if the other future's wall tumbles.
- **Should the blame buttons cover rubble on a desktop?** At full time, at 1280 pixels wide, they cover the middle of 9 of Derek's 20 fallen stones in the Derby, and 8 of his 24 in the Quarter-Final.
- **Should the timeline move under a finger?** With the five tumbles of bug 3, the blame buttons push it down by 36 pixels on a phone.
- **Should Help's keys work just after a match is chosen?** While the list of matches has the focus, K, L and P do nothing, and the arrows change the match and don't step.

## 2027-01-08, a second look, at 96c18cd

Four more bugs, all small: one in an inquiry's verdict, and three in what's on the screen. I found no wrong total or result, and no panic. The three above are still open, since no code has changed.

### What I tried

- **Whether the reasons hold up,** through a caller that isn't committed. For every substitution that's allowed, I checked what each fallen stone stood on, and looked for odd figures in each inquiry, 3,482 tumbles in all. Each of the 291 wedges that a viewer can drive takes weight, and none adds daylight.
- **Every frame of the ten walls as built,** with the afternoon and the frosts, for stones that leap. Those in hand move fast, by up to 504 mm in a frame, and no frost lifts or drops a standing one by more than 52 mm.
- **The page in Chromium,** by emulated touch on four sizes of phone, and by mouse in windows up to 3,440 pixels wide: the pen's labels, all 92 footings' cards, the switches, double clicks, and the team sheet's search, sorting and 258 rows. The split screen plays at 60 frames a second.

### Bugs, worst first

1. **The inquiry blames Derek for leaving no daylight.**
   - **Input:** In the Quarter-Final, open Derek's Lucky Ron and choose "Swap for Bobby Moraine". Press "Result", follow the blame for year 79 on your screen, and wind it back to "The choice".
   - **Right answer:** A finding that explains the fall, and owns that it's the viewer's doing. As built, Dusty Wilf slopes by 7 in 100 and never falls. The swap tips him to 33. README.md says that a waller answers only for the daylight that they left, and that it's a stone with daylight that rocks.
   - **What it did:** It convicts Dusty Wilf of rocking "with 153 kg on top and 0 mm of daylight beneath". Then it says "Derek lays Dusty Wilf without trying any other stone. That leaves 0 mm of daylight for the frost to work on." Neither the slope nor the substitution is mentioned. No other inquiry ends on 0 mm.
2. **On a short phone, the substitution is played out of sight.**
   - **Input:** In a window of 390 by 664, in the Cup Final, tap "Result" and follow the blame to "Deal with Pebblé". Scroll down just far enough to tap "Flip it".
   - **Right answer:** You see Pebblé turned over, since the clip of that starts by itself.
   - **What it did:** The card closes, and the clip plays above the top of the window. The wall as built is wholly out of view, and your screen shows little but the heap and Derek. Pebblé can't be seen on either. It's the same at 360 by 640. At 412 by 780 only your screen shows, and at 390 by 844 both do.
3. **A footing's name hides its weight.**
   - **Input:** In the Cup Final, press "Tools down", and open Derek's Alan Shearzone.
   - **Right answer:** The pen's "568 kg" can be read, as its labels can for a stone higher up.
   - **What it did:** "Alan Shearzone" is written right over it. That happens to 91 of the 92 footings.
   - **Also seen:** With no card open, two labels run together at the right end of each Quarter-Final wall. Derek's read "179 k175 kg" at "Tools down".
4. **"Pen" and "Difference" look the same on as off.**
   - **Input:** Make any substitution, press "Pen", and move the pointer away. Compare it with "Difference", which is still on.
   - **Right answer:** A switch shows which way it's set, as the speed buttons do. While the replay plays, nothing else says whether the pen is on.
   - **What it did:** The two look alike. The background is rgb(45, 48, 53) when on and rgb(41, 44, 48) when off, with the same lettering and no border.

### For the owner to decide

- **Should a wedge that takes no weight bring its stone down?** After 36 substitutions, a stone falls though both its contacts are on stones that stay up, because its wedge was on one that fell. In the six that I measured, it does touch the wedge. Bring Gentle Alf on for Morag's Honest Des in the Semi-Final, and the inquiry for year 83 says that Uncle Nobby is "on Silent Keith". But the pen sends all his weight through Old Stan, who stands. He and five stones above him cost 108 stone-years.
- **Should scrolling a phone's page lose the moment?** A swipe up that starts on the timeline scrolls the page, and also took the replay from full time to 3:25 pm.
- **Should a click near the playhead move it?** Within 19 pixels it does nothing, which is about four winters each way in a window 1,280 wide. Dragging from there works.
- **Should the team sheet find what it shows?** "Not rated" and "10.0" find no stone, and the first found for "Course 2" is in course 4.
