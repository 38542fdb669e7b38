// What the page says about the migration.
import ./rules/migration { Census }
import ./rules/route { Stage }

pub fn day(stage: Stage) -> Text {
  "Day {Int(stage) + 1} of {Stage.all.size} · {stage.ridge}, {stage.crest.with_commas()} m"
}

// The most useful thing to tell the player now, if there is one.
pub fn advice(stage: Stage, count: Census, is_sunny: Bool, has_shone: Bool) -> Text? {
  if not is_sunny {
    return if count.flying > 0 { "The sun has set, and the slopes are cooling." } else { none }
  }

  if not has_shone {
    return "Press and hold a slope ahead of the cranes to warm it."
  }

  if count.stranded > 0 {
    return "{count.stranded.with_noun("crane has", "cranes have")} no fat left. Warm the ground there before sunset."
  }

  if count.waiting > 0 { morning_tip(stage) } else { none }
}

table morning_tip(stage: Stage) -> Str {
  :first  => "Warm air is invisible. One crane has to find it, and the rest will see it climb."
  :second => "A red trail is fat being burned. Warm the shore, and they needn't flap far."
  :third  => "A slope stays warm for a while, so you can keep several stairs going in turn."
  :fourth => "Snow throws the sunlight back. Dark rock makes the tallest stairs."
  :fifth  => "One more ridge, and it's downhill to the marsh."
}

pub fn nightfall(stage: Stage, count: Census) -> Text {
  arrived = "{count.roosting.with_noun("crane", "cranes")} reached {stage.lake}."
  if count.stranded == 0 { arrived } else { "{arrived} {count.stranded} will be left behind." }
}
