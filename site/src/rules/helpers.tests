// Small landscapes for the tests of the rules. Everything here is given in meters.
import ./air { Air, Patch }
import ./cloud { Cloud }
import ./course { Course }
import ./crane { Activity, Crane, Goal, Target }
import ./land { Cover, Land, Plot, Point, meter }

pub fn point(x: Int, height: Int) -> Point { Point { x: x * meter, height: height * meter } }

// Ten kilometers of level ground.
pub fn plain(cover: Cover = :rock) -> Land {
  Land { plots: List.filled(500, Plot { height: 0, cover }) }
}

pub fn plain_with_wall(x: Int, height: Int) -> Land {
  var walled = plain()
  plot = walled.plot_at(x * meter)
  walled.plots[plot].height = height * meter
  walled
}

// The way to a lake at x, with no crest before it.
pub fn course_to(x: Int, ground: Land) -> Course {
  Course { ground, roost: point(x, 0), crest_x: none }
}

// The air once full sunlight has raised a whole column from each of these places.
pub fn warmed(ground: Land, places: [Int]) -> Air {
  var above = Air(ground)
  for _ in 0..120 {
    above.tick([])
    for x in places {
      above.warm(ground, Patch { x: x * meter, strength: 100 }, [])
    }
  }

  above
}

pub fn climber(id: Size, x: Int, height: Int, rise: Int = 400) -> Crane {
  Crane { id, at: point(x, height), activity: :circling, rise }
}

// A glide ends on the lake, or else 150 m above the plain.
pub fn target_at(x: Int, goal: Goal) -> Target {
  Target { at: point(x, if goal is :roost { 0 } else { 150 }), goal }
}

pub fn glide_to(x: Int, goal: Goal) -> Activity { :gliding(target_at(x, goal)) }

pub fn after_mother(x: Int, goal: Goal) -> Activity {
  :gliding(Target { ..target_at(x, goal), is_after_mother: true })
}

pub fn glider(id: Size, x: Int, height: Int, target: Target) -> Crane {
  Crane { id, at: point(x, height), activity: :gliding(target) }
}

pub const mother_lena = 24
pub const father_lena = 25
pub const young_lena = 26
pub const mother_maya = 27

pub fn cloud_at(x: Int, height: Int = 500) -> Cloud { Cloud { at: point(x, height) } }

// The thickest that a wisp can be.
pub fn wisp_at(x: Int, height: Int = 500) -> Cloud { Cloud { at: point(x, height), density: 49 } }
