# Reviews

## 2027-01-08, at 36e6765

### Bug: a crane that's stranded 20 seconds before sunset can't always be lifted
**Input.** Open the page at 960 × 600, with four frames a second as in `visit_unseen`, and press Hurry at once. Counting the journey's seconds, press at (166, 420) for three seconds in every twelve, first at 8 s. That keeps one stair going, about 500 m past the middle of each morning's lake. Stop at 590 s, which is day 5 and 20 seconds before sunset. Father Anabar (crane 7) is stranded on a small snowy summit, at (221, 365). Hold the sun on him until night.

**Right answer.** He takes off. README.md says that "a stranded crane always has a last chance", and the ticket in 5b23e87 that one that's still stranded then "can be lifted then, wherever on dry land it is".

**What it did.** He never moves, under a clear sky, while the page says "Warm the ground there before sunset." The journey ends with him stranded. No other place for the sun lifts him either, of one every 10 m to 300 m on each side. Without the last two touches on the stair, the same hold lifts him within four seconds.

**Without the page.** Play `Migration(36)` with no sun on days 1 to 3, and then with the tests' `helpful_aim`. From clock 1500 of day 5, aim at crane 15. It stays stranded.

**How often.** I tried all 45,135 cranes that were stranded at that time, on seeds 1 to 600 with five players, and 32 couldn't be lifted. All were on day 5, 750 to 960 m past the morning's lake, and none was in a journey left alone. For the player just above, it happens on 17 of the 600 seeds.

### For the owner to decide
- **A young crane may drop its mother's way one tick after setting off.** README.md says so, but the ticket has it make for her slope "even if it would have picked another". "Going after Mother Yana." then lasts a fifteenth of a second, as on seed 2 left alone, at clock 1376 of day 3. That was 1 in 40 of 174,603 departures after a mother. In the five that I looked at, the new target was within 125 m of the old.
- **A crane that comes down after sunset gets no last chance.** Left alone, cranes are stranded that late about five times in a journey.
- **A circling crane can sit on the ground, and still count as flying.** Left alone on seed 16, Young Maya has done so for three seconds at clock 1707 of day 4. The longest that I saw was over six. It happens to cranes with fat too, and no claim rules it out.
- **At 740 × 340, the nightfall toast covers the tally's last two figures.**

### What else I tried, and found nothing in
- 4,800 whole journeys: seeds 1 to 400 with twelve players, some of whom draw cranes backward or onward, warm the shores, or only rescue. Each ended within 14 minutes and stayed ended. No crane got past its lake, which is one of README.md's known limits, or dropped into one. Left alone, no more than half ever arrived. The means of 8.4 and 47.65 are right.
- The spec's three rules, and when a young crane sets off after its mother, checked from outside in every tick of 500 journeys.
- The page, in Chromium on the software GPU: letting go of the mouse or a finger under the help, or the mouse over a button; keys while the help is open; "Next autumn" twice, and while paused; losing the GPU or hiding the tab at the ending; windows from 200 × 250 to 3,800 × 1,200; huge turns of the wheel; and random steps.
