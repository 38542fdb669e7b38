// Now and then the clouds part by themselves, which gives the cranes some lift but seldom enough.
// Nearer clouds drift through, and shade the slopes.
import random
import ./air { Patch }
import ./cloud { Cloud }
import ./land { Land, meter }
import ./route { Stage, stage_length }

const gap_count = 3
const cycle_ticks = 700
const open_ticks = 330
const fading_ticks = 50

// A drifting cloud lasts this long, and goes this many centimeters in each tick.
const drifting_ticks = 750
const wind = 133

// The patches of sunlight that fall on a stage at a tick of its day. Each gap keeps to its own part
// of the climb, and opens somewhere new each time.
pub fn gaps(stage: Stage, tick: Size, seed: Int) -> List<Patch> {
  List
    .filled_by(gap_count, number => gap(number, stage, tick, seed))
    .filter(patch => patch.strength > 0)
}

fn gap(number: Size, stage: Stage, tick: Size, seed: Int) -> Patch {
  elapsed = max(tick - number * 170, 0)
  age = elapsed % cycle_ticks
  openness = min(age, open_ticks - age).clamp(0, fading_ticks)

  var rng = random.stream(seed, (Int(stage) * 100 + elapsed / cycle_ticks) * gap_count + number)
  part = (stage.crest_at - 600) / gap_count
  brightest = rng.between(74, 86) - Int(stage) * 4
  Patch {
    x: stage.start().x + (600 + number * part + rng.below(part * 2 / 3)) * meter,
    strength: brightest * openness / fading_ticks,
  }
}

table cloud_count(stage: Stage) -> Int {
  :first            => 0
  :second           => 1
  :third or :fourth => 2
  :fifth            => 3
}

// The clouds that are drifting over a stage at a tick of its day. Each sets out from its own part
// of the stage, and as it fades away another forms.
pub fn drifting(stage: Stage, tick: Size, seed: Int, ground: Land) -> List<Cloud> {
  count = cloud_count(stage)
  List.filled_by(count, number => {
    elapsed = tick + number * drifting_ticks / count
    age = elapsed % drifting_ticks

    // The gaps and the cranes have the streams from 0 up.
    var rng = random.stream(seed, -1 - (Int(stage) * 100 + elapsed / drifting_ticks) * 10 - number)
    part = (stage_length * meter - drifting_ticks * wind) / count
    x = stage.start().x + number * part + rng.below(part) + age * wind
    Cloud.over(x, min(2 * min(tick, min(age, drifting_ticks - age)), 100), ground)
  })
}
