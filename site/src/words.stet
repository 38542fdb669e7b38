// What the page says about the migration.
import ./markers { Edge, Marker }
import ./rules/census { Census }
import ./rules/crane { Crane, Goal, family_size }
import ./rules/flock { flock_size }
import ./rules/outlook { Outlook }
import ./rules/route { Stage }

pub fn day(stage: Stage) -> Text {
  "Day {Int(stage) + 1} of {Stage.all.size} · {stage.ridge}, {stage.crest_height.with_commas()} m"
}

// The most useful thing to tell the player now, if there is one.
pub fn advice(stage: Stage, count: Census, is_sunny: Bool, has_shone: Bool, sky: Outlook) -> Text? {
  if warning(sky) is some(urgent) { return urgent }
  if not is_sunny {
    return if count.flying > 0 { "The sun has set, and the slopes are cooling." } else { none }
  }

  if count.stranded > 0 {
    remedy = if sky.are_all_stranded_shaded {
      waiting_it_out
    } else {
      "Warm the ground there before sunset."
    }

    return "{count.stranded.with_noun("crane has", "cranes have")} no fat left. {remedy}"
  }

  if not has_shone {
    return "Press a slope ahead of the cranes to warm it. Use short touches, of about three seconds."
  }

  if count.waiting > 0 { morning_tip(stage) } else { none }
}

const waiting_it_out = "Wait for the cloud to pass."

// What's wrong with where the player is holding the sun, if anything.
pub fn warning(sky: Outlook) -> Text? {
  if sky.is_wisp_gathering { return "A cloud is gathering over your sun. Move on." }
  if not sky.is_patch_shaded { return none }
  remedy = if sky.are_all_stranded_shaded { waiting_it_out } else { "Try another slope." }
  "Your patch is in shade, and warms nothing there. {remedy}"
}

table morning_tip(stage: Stage) -> Str {
  :first  => "Warm air is invisible. One crane has to find it, and the rest will see it climb."
  :second => "A red trail is fat being burned. Warm the shore, and they needn't flap far."
  :third  => "A slope stays warm for a while, so you can keep several stairs going in turn."
  :fourth => "Snow throws the sunlight back. Dark rock makes the tallest stairs."
  :fifth  => "One more ridge, and it's downhill to the marsh."
}

pub fn stranded_beyond(marker: Marker) -> Text {
  "{marker.count.with_noun("stranded crane", "stranded cranes")} {whereabouts(marker.edge)}"
}

table whereabouts(edge: Edge) -> Str {
  :left   => "to the left"
  :right  => "to the right"
  :top    => "above"
  :bottom => "below"
}

pub fn nightfall(stage: Stage, count: Census) -> Text {
  arrived = "{count.roosting.with_noun("crane", "cranes")} reached {stage.lake}."
  if count.stranded == 0 { arrived } else { "{arrived} {count.stranded} will be left behind." }
}

// A crane is known by its family's name, which is that of a northern river.
const families: [Str; _] = [
  "Alazeya", "Amga", "Anabar", "Chukochya", "Indigirka", "Khroma", "Kolyma", "Kunovat", "Lena",
  "Maya", "Ob", "Olenyok", "Omolon", "Tura", "Vilyuy", "Yana",
]

const members: [Str; _] = ["Mother", "Father", "Young"]

pub fn name(id: Size) -> Text { "{members[id % family_size]} {families[id / family_size]}" }

pub fn doing(bird: Crane) -> Text {
  match bird.activity {
    :waiting(_) => "Waiting for its turn to leave."
    :flapping => "Too low to glide anywhere, and burning fat."
    :circling if bird.idle_ticks > 20 => "The lift is fading. Watching for another bird to climb."
    :circling => "Feels the air rising, and is circling in it."
    :gliding(target) if target.is_after_mother and bird.mother() is some(mother) =>
      "Going after {name(mother)}."
    :gliding(target) => gliding(target.goal)
    :spiraling(_) => "Has height to spare, and is spiraling down to the lake."
    :spent => "Out of fat, and coming down."
    :stranded => "Stranded. Only warm air can lift it now."
    :roosting => "Safe at the lake."
    :left_behind => "Left behind."
  }
}

fn gliding(goal: Goal) -> Text {
  match goal {
    :climber(other) => "Saw {name(other)} climbing, and thinks it can get there."
    :roost => "Thinks it's high enough to reach the lake."
    :slope => "Sees no climb within reach, so is going to try a slope."
  }
}

pub fn outcome(count: Census) -> Text {
  if count.roosting == flock_size { return "All {flock_size} cranes reached the marsh" }
  "{count.roosting} of {flock_size} cranes reached the marsh"
}

// `burned` is all the fat that the flock spent, in grams.
pub fn cost(burned: Int) -> Text {
  "The crossing cost them {(F64(burned) / 1000.0).to_fixed(1)} kg of fat."
}
