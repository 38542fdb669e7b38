// Sorts the places that are out of the window by the edge that they lie beyond.
import shading { Vec2, abs }
import ./scene/lens { Lens }

pub type Edge = left | right | top | bottom

// `nearest` is the place beyond this edge that's nearest to the window.
pub data Marker { key edge: Edge, count: Size, nearest: Vec2 }

pub fn pointing_to(places: [Vec2], window: Lens) -> List<Marker> {
  Edge.all.filter_map(edge => {
    beyond = places.filter(place => edge_of(place, window) == edge)
    nearest = try beyond.min_by(place => overshoot(place, window).length())
    Marker { edge, count: beyond.size, nearest }
  })
}

// A place that's off a corner belongs to the edge that it's farther beyond.
fn edge_of(place: Vec2, window: Lens) -> Edge? {
  outside = overshoot(place, window)
  if outside == Vec2.zero() { return none }
  if outside.x >= outside.y {
    return if place.x < window.center.x { :left } else { :right }
  }

  if place.y > window.center.y { :top } else { :bottom }
}

// How many meters out of the window a place is, sideways and up or down.
fn overshoot(place: Vec2, window: Lens) -> Vec2 {
  ((place - window.center).map(abs) - window.size / 2).max(Vec2.zero())
}
