// The promise to a crane that's stranded as evening comes. This is only here to be proved.
import ./flock { flock_size }
import ./land { meter }
import ./migration { Migration, sunset, ticks_per_second }

// From 20 seconds before sunset until 11, three seconds of sun within 30 m of a stranded crane get
// it off the ground. The journey is any at all, so any other ground may be warm.
pub fn is_lifted(journey: Migration, id: Size, aim: Int) -> Bool {
  proved require id < flock_size and journey.birds.cranes[id].activity is :stranded
  proved require sunset - 20 * ticks_per_second <= journey.clock <= sunset - 11 * ticks_per_second
  proved require (aim - journey.birds.cranes[id].at.x).abs() <= 30 * meter
  proved require journey.ground.has_footing(journey.birds.cranes[id].at.x)
  claim result
  claim never panics

  var held = copy journey
  at = journey.birds.cranes[id].at
  spec plot = journey.ground.plot_at(at.x)
  for tick in 0..3 * ticks_per_second {
    invariant identical(held.ground, journey.ground) and held.clock == journey.clock + tick
    invariant held.birds.cranes[id].activity is :stranded and held.birds.cranes[id].at == at
    invariant held.above.columns[plot].warmth >= min(tick * 1500, 47_000)
    invariant held.above.columns[plot].reach >= min((tick - 9) * 13, 450) * meter

    held.tick(aim)
    if held.birds.cranes[id].at.height > at.height { return true }
  }

  false
}
