import shading
import ./rules/crane
import ./rules/land

expect day(:fourth) == "Day 4 of 5 · The White Wall, 5,000 m"

expect nightfall(:first, Census { roosting: 48 }) == "48 cranes reached Mirror Tarn."

expect nightfall(:second, Census { roosting: 1, stranded: 7, left_behind: 40 })
  == "1 crane reached Salt Lake. 7 will be left behind."

test "the player is only asked to warm anything while the sun is up" {
  stuck = Census { stranded: 2 }
  expect advice(:third, stuck, true, true, Outlook {})
    == "2 cranes have no fat left. Warm the ground there before sunset."
  expect advice(:third, stuck, false, each(false, true), Outlook {}) is none
}

test "a wisp or a shadow over the player's sun comes ahead of all other advice" {
  count = each(Census { waiting: 48 }, Census { stranded: 2 }, Census { flying: 48 })
  expect advice(:third, count, true, true, Outlook { is_wisp_gathering: true })
    == "A cloud is gathering over your sun. Move on."
  expect advice(:third, count, true, true, Outlook { is_patch_shaded: true })
    == "Your patch is in shade, and warms nothing there. Try another slope."
}

test "the player is told to wait if every stranded crane is in shade, even while shining there" {
  (stuck, sky) = (Census { stranded: 1 }, Outlook { are_all_stranded_shaded: true })
  expect advice(:fourth, stuck, true, each(false, true), sky)
    == "1 crane has no fat left. Wait for the cloud to pass."
  expect advice(:fourth, stuck, true, true, Outlook { ..sky, is_patch_shaded: true })
    == "Your patch is in shade, and warms nothing there. Wait for the cloud to pass."
}

test "a day's tip shows until the last crane has left the lake" {
  expect advice(:fourth, Census { waiting: 1, flying: 47 }, true, true, Outlook {})
    == morning_tip(:fourth)
  expect advice(:fourth, Census { flying: 48 }, true, true, Outlook {}) is none
}

test "every crane has a name of its own" {
  expect Set.of(List.filled_by(flock_size, name)).size == flock_size
  expect gliding(:climber(26)) == "Saw Young Lena climbing, and thinks it can get there."
}

expect outcome(Census { roosting: 48 }) == "All 48 cranes reached the marsh"

expect outcome(Census { roosting: 17, stranded: 1, left_behind: 30 })
  == "17 of 48 cranes reached the marsh"

expect cost(12_340) == "The crossing cost them 12.3 kg of fat."

test "a followed crane says that it's spiraling down" {
  at = land.Point { x: 0, height: 0 }
  expect doing(Crane { id: 0, at, activity: :spiraling(at) })
    == "Has height to spare, and is spiraling down to the lake."
}

test "a young crane that's going after its mother names her, wherever she's leading it" {
  at = land.Point { x: 0, height: 0 }
  target = crane.Target { at, goal: each(Goal.climber(3), :slope, :roost), is_after_mother: true }
  bird = Crane { id: 26, at, activity: :gliding(target) }
  expect doing(bird) == "Going after Mother Lena."
  expect doing(Crane { ..bird, id: 47 }) == "Going after Mother Yana."
}

test "a marker says how many cranes it points to, and where" {
  marker = Marker { edge: :top, count: 1, nearest: shading.Vec2.zero() }
  expect stranded_beyond(marker) == "1 stranded crane above"
  expect stranded_beyond(Marker { ..marker, edge: :right, count: 9 })
    == "9 stranded cranes to the right"
}
