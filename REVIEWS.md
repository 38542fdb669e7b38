# Reviews

## 2027-01-08, at 36e6765

### Bug: a crane that's stranded 20 seconds before sunset can't always be lifted
**Input.** Open the page at 960 × 600, with four frames a second as in `visit_unseen`, and press Hurry at once. Counting the journey's seconds, press at (166, 420) for three seconds in every twelve, first at 8 s. That keeps one stair going, about 500 m past the middle of each morning's lake. Stop at 590 s, which is day 5 and 20 seconds before sunset. Father Anabar (crane 7) is stranded on a small snowy summit, at (221, 365). Hold the sun on him until night.

**Right answer.** He takes off. README.md says that "a stranded crane always has a last chance", and the ticket in 5b23e87 that one that's still stranded then "can be lifted then, wherever on dry land it is".

**What it did.** He never moves, under a clear sky, while the page says "Warm the ground there before sunset." The journey ends with him stranded. No other place for the sun lifts him either, of one every 10 m to 300 m on each side. Without the last two touches on the stair, the same hold lifts him within four seconds.

**Without the page.** Play `Migration(36)` with no sun on days 1 to 3, and then with the tests' `helpful_aim`. From clock 1500 of day 5, aim at crane 15. It stays stranded.

**How often.** I tried all 45,135 cranes that were stranded at that time, on seeds 1 to 600 with five players, and 32 couldn't be lifted. All were on day 5, 750 to 960 m past the morning's lake, and none was in a journey left alone. For the player just above, it happens on 17 of the 600 seeds.

### For the owner to decide
- **A young crane may drop its mother's way one tick after setting off.** README.md says so, but the ticket has it make for her slope "even if it would have picked another". "Going after Mother Yana." then lasts a fifteenth of a second, as on seed 2 left alone, at clock 1376 of day 3. That was 1 in 40 of 174,603 departures after a mother. In the five that I looked at, the new target was within 125 m of the old.
- **A crane that comes down after sunset gets no last chance.** Left alone, cranes are stranded that late about five times in a journey.
- **A circling crane can sit on the ground, and still count as flying.** Left alone on seed 16, Young Maya has done so for three seconds at clock 1707 of day 4. The longest that I saw was over six. It happens to cranes with fat too, and no claim rules it out.
- **At 740 × 340, the nightfall toast covers the tally's last two figures.**

### What else I tried, and found nothing in
- 4,800 whole journeys: seeds 1 to 400 with twelve players, some of whom draw cranes backward or onward, warm the shores, or only rescue. Each ended within 14 minutes and stayed ended. No crane got past its lake, which is one of README.md's known limits, or dropped into one. Left alone, no more than half ever arrived. The means of 8.4 and 47.65 are right.
- The spec's three rules, and when a young crane sets off after its mother, checked from outside in every tick of 500 journeys.
- The page, in Chromium on the software GPU: letting go of the mouse or a finger under the help, or the mouse over a button; keys while the help is open; "Next autumn" twice, and while paused; losing the GPU or hiding the tab at the ending; windows from 200 × 250 to 3,800 × 1,200; huge turns of the wheel; and random steps.

## 2027-01-08, a second review, at 8fc49c7
The code hasn't changed since the review above, so its bug is still open.

### Bug: a crane that's gliding to the lake throws away lift that it needs, and hits the ridge
**Input.** Open the page at 960 × 600, with four frames a second. At 162 s, which is on day 2, press at (520, 330) for three seconds. That warms the last saddle, just ahead of Young Indigirka (crane 14), which is making for the lake. Then press F until you're following it.

**Right answer.** It rises in the column, and crosses the ridge. SPEC.md has the sun help the cranes, and has them spend fat "if they misjudge". At its ordinary glide, through the same air, it would clear the crest by about 140 m. Without the press, it gets over and burns nothing.

**What it did.** At clock 1210 it's still sinking, in air that rises 9.2 m a tick, though its glide only costs 2.6 m. It gives up 142 m in that column, with the crest still between it and the lake. At 168 s it has flown into the crest, says "Too low to glide anywhere, and burning fat.", and burns 20 g.

**Without the page, and with a crane lost.** Play `Migration(222767)` with the tests' `random_aim`. On day 3, Father Olenyok (crane 34) has no fat, and gives up 111 m in a column around clock 1290. He's stranded 29 m below the crest at clock 1320, and is left behind. So are crane 19 of seed 876050 and crane 35 of seed 805966, on day 3 with no sun at all.

**How often.** Beside each of about 263,000 glides to a lake, in 1,200 journeys, I flew an ordinary glide through the same air. In 337, that cleared the ridge, while the crane gave up over 5 m and fell short. Those three were stranded, and the rest flapped. Of 400 journeys each, there were 289 such glides with `random_aim`, 20 with `helpful_aim` and 28 with no sun.

### For the owner to decide
- **The arrow keys can step over a stranded crane.** At 1440 × 600, leave the opening journey alone for 301 s, and then press Right twice, or three times. Neither lifts Father Kolyma (crane 19), who's between the two places, though the mouse does. Of 3,404 cranes that were stranded 20 seconds before sunset, the steps on both sides missed 327 in a window of that shape, 29 at 1200 × 600 and 4 at 960 × 600. Zooming in shortens the steps, but nothing says so.
- **On a phone, "Follow a crane" moves from under the finger.** At 390 × 780, the first tap shifts it 24 pixels to the right. More taps at (120, 742), 3 pixels from where its middle was, then stop following, and never reach the next crane.
- **Holding P down turns Pause on and off with each repeat of the key,** so a long press may leave the journey running.
- **At 320 × 568, a tally of six figures runs off the window,** and cuts off the fat, as on day 4 of the opening journey.
- **A crane that's out of fat and coming down can hang in one place for 14 seconds.** Until it lands it has no ring or marker, and isn't counted as stranded. Left alone on seed 450540, crane 45 does so for 13 seconds, up to clock 1347 of day 4.

### What else I tried, and found nothing in
- 2,000 whole journeys with five players, on 400 seeds from across the million that "Next autumn" draws from. Each ended, with no panic, and no crane took off once its day was done. The means were 9.5 left alone, 33.9 at random and 47.6 with three stairs, so those goals hold beyond seeds 1 to 20.
- In those, I watched each crane for getting stuck. None circled for a minute on end, or flapped in one place for five seconds, and no glide to a lake fell short on the way down from the ridge.
- The built page in Chromium, on the software GPU, with the browser's own input events: letting go outside the window, both mouse buttons at once, and keys with Caps Lock, Shift, Ctrl or Alt. The portrait and the buttons fit six small windows, and four autumns in a row piled up no GPU buffers.
