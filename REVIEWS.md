# Reviews

## 2027-01-08, at efa6289

Three bugs, all small and all in what's on the screen. I found no wrong figure, result or accusation, and no panic.

### What I tried

- **Every substitution on offer,** through a caller that isn't committed: 3,139 are allowed and 689 refused. For each that's allowed, I ran the commentary, the verdict, the report, every inquiry and every frame of every tumble. The report's total always matched the statistics. No stone went missing or jumped, and the referee saw no foul at the moments that I sampled. README.md's limits of 200, 360 and 82 hold, as does its list of the matches that can be overturned.
- **The page in Chromium,** from 320 to 1280 pixels wide: the keys, letting go of the timeline and the jog wheel outside them, 34 moments reached from both directions, five tumbles in one wall, 131 tries in one match, taking a try back and playing it again, changing match and coming back, and random clicks.
- **The ewes,** frame by frame, through the final's bolt, two of the Derby's and one in year 100. The ticket's stone-years and belly cam readings are as it gives them.

### Bugs, worst first

1. **The inquiry says to watch a stone that's out of the picture.**
   - **Input:** In the Great Upset, open Morag's Gordon Shingle and choose "Swap for Lucky Nobby". Press "Result", and on your screen "Follow the blame: year 58 (1 of 2)".
   - **Right answer:** It says "Keep your eye on Dusty Ron", so he and his ring should be in view, as they are in nearly every other inquiry.
   - **What it did:** The shot is of the left of the field. Dusty Ron, his ring and his name are off its right edge, and so are three more of the tumble's 13 stones.
   - **Also seen** in the first inquiry after Mossy Ron comes on for Morag's Old Des in that match, and after Old Norman comes on for Derek's Marblona in the Cup Final.
2. **On a phone, a swap's caption covers "Take it back".**
   - **Input:** At 360 pixels wide, in the Semi-Final, open Morag's Eric Cantilever and choose "Swap for Gordon Shingle". Tap the middle of "Take it back", on your screen.
   - **Right answer:** The button can be read, and the tap takes the substitution back, as README.md says you can.
   - **What it did:** Only "ack" shows, and the tap does nothing. The caption covers 78 of the button's 109 pixels, or 48 in a window 390 wide, and 85 in one 700 wide. Shorter names cover less, or none. The button on a card still works.
3. **On a narrow phone, a blame button runs off the page.**
   - **Input:** At 360 pixels wide, in the Cup Final, open Derek's Marblona, choose "Swap for Old Norman", and go to full time.
   - **Right answer:** The page fits the window, with each button whole.
   - **What it did:** "Follow the blame: year 60 (1 of 2)" sticks out, and makes the page 372 pixels wide. In a window of 320 it's 345, and in one of 390 it fits.

### For the owner to decide

These look deliberate, or could fairly be wanted.

- **Should falling stones hang?** SPEC.md says that stones never do. But for the first 70 frames of a tumble they slide out level, and 68 frames into the final's, the belly cam shows five in mid-air. README.md owns up to it.
- **Should "the worst year of it" be the first faller's worst?** It reads that way, but it's the whole wall's, and the two differ in 4 of the 10 tumbles as built. For year 92 of the Quarter-Final, the inquiry names winter 33, when Johan Crag moved Alan Shearzone by 3.5 mm. In winter 41 he moved him by 5.2.
- **Should both ewes be seen to bolt?** In the Quarter-Final, the close shot leaves out Ewenice's head and her "Baa!" in year 51, which is the ticket's case 4. It leaves out Barbara's "Baa!" in year 92.
- **Should ewes bolt from a wall that stands?** They do during a substitution, if the other future's wall tumbles.
- **Should the blame buttons cover rubble on a desktop?** At full time, at 1280 pixels wide, they cover the middle of 9 of Derek's 20 fallen stones in the Derby, and 8 of his 24 in the Quarter-Final.
- **Should the timeline move under a finger?** With the five tumbles of bug 3, the blame buttons push it down by 36 pixels on a phone.
- **Should Help's keys work just after a match is chosen?** While the list of matches has the focus, K, L and P do nothing, and the arrows change the match and don't step.
