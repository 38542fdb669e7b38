// The scene is drawn in meters, with y running up from the sea.
import shading { Camera2d, Vec2, saturate, vec2 }
import ../rules/land { Point, meter }

// The part of the world that's in the window. `pixel` is how many meters one pixel covers.
pub data Lens { center: Vec2, size: Vec2, pixel: F32 = 1 }

pub fn in_meters(point: Point) -> Vec2 { vec2(F32(point.x), F32(point.height)) / F32(meter) }

pub fn in_centimeters(meters: F32) -> Int { (meters * meter).to_int_clamped() }

// `uv` runs from (0, 0) at the window's top left to (1, 1).
pub fn Lens.place(self, uv: Vec2) -> Vec2 { @center + vec2(uv.x - 0.5, 0.5 - uv.y) * @size }

pub fn Lens.uv(self, place: Vec2) -> Vec2 { (place - @center) / vec2(@size.x, -@size.y) + 0.5 }

pub fn Lens.projection(self) -> Camera2d {
  Camera2d { top_left: @place(Vec2.zero()), size: vec2(@size.x, -@size.y) }
}

// How much of a pixel a shape covers, given how many meters inside the shape's edge it is.
pub fn Lens.coverage(self, inside: F32) -> F32 { saturate(inside / @pixel + 0.5) }

// Where a place in the window falls on a layer of scenery that slides by at `pace` times the speed
// of the route. The layers climb with the route, so heights on them count from the level of its
// lakes.
pub fn Lens.on_layer(self, place: Vec2, pace: F32) -> Vec2 {
  lake_level = 1270 + min(@center.x, 21_500) * 0.125
  eye = vec2(@center.x, @center.y - lake_level - usual_eye_height)
  place - @center + eye * pace + vec2(0, usual_eye_height)
}

const usual_eye_height: F32 = 700
