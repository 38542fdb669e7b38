// How many cranes are doing what, and how much fat they have.
import ./flock { Flock, flock_size }

// `mean_fat` leaves out the cranes that were left behind.
pub data Census {
  waiting: Size = 0,
  flying: Size = 0,
  roosting: Size = 0,
  stranded: Size = 0,
  left_behind: Size = 0,
  mean_fat: Int = 0,
}

pub fn Census.of(birds: Flock) -> Census {
  claim result.waiting + result.flying + result.roosting + result.stranded + result.left_behind
    == flock_size
  claim result.waiting == birds.cranes.count(bird => bird.activity is :waiting(_))
  claim result.flying == birds.cranes.count(bird => bird.is_airborne())
  claim result.roosting == birds.cranes.count(bird => bird.activity is :roosting)
  claim result.stranded == birds.cranes.count(bird => bird.activity is :stranded)
  claim result.left_behind == birds.cranes.count(bird => bird.activity is :left_behind)
  claim never panics

  var count = Census {}, fat = 0
  for k, bird in birds.cranes {
    invariant count.waiting + count.flying + count.roosting + count.stranded + count.left_behind
      == k

    match bird.activity {
      :waiting(_) => count.waiting += 1
      :flapping | :circling | :gliding(_) | :spiraling(_) | :spent => count.flying += 1
      :roosting => count.roosting += 1
      :stranded => count.stranded += 1
      :left_behind => count.left_behind += 1
    }

    if bird.activity is not :left_behind { fat += bird.fat }
  }

  Census { ..count, mean_fat: fat / max(flock_size - count.left_behind, 1) }
}
