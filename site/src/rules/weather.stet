// Now and then the clouds part by themselves, which gives the cranes some lift but seldom enough.
import random
import ./air { Patch }
import ./land { meter }
import ./route { Stage }

const gap_count = 3
const cycle_ticks = 700
const open_ticks = 330
const fading_ticks = 50

// The patches of sunlight that fall on a stage at a tick of its day. Each gap keeps to its own part
// of the climb, and opens somewhere new each time.
pub fn gaps(stage: Stage, tick: Size, seed: Int) -> List<Patch> {
  List
    .filled_by(gap_count, number => gap(number, stage, tick, seed))
    .filter(patch => patch.strength > 0)
}

fn gap(number: Size, stage: Stage, tick: Size, seed: Int) -> Patch {
  elapsed = max(tick - number * 170, 0)
  age = elapsed % cycle_ticks
  openness = min(age, open_ticks - age).clamp(0, fading_ticks)

  var rng = random.stream(seed, (Int(stage) * 100 + elapsed / cycle_ticks) * gap_count + number)
  part = (stage.crest_at - 600) / gap_count
  brightest = rng.between(74, 86) - Int(stage) * 4
  Patch {
    x: stage.start().x + (600 + number * part + rng.below(part * 2 / 3)) * meter,
    strength: brightest * openness / fading_ticks,
  }
}
