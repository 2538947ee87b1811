// The outermost of any number of points: those that a string pulled tight around them would touch.
// Whatever the leg, the point that's farthest to its side is one of these.
import vectors { Vec2, vec2 }
import ./geo { Leg, Point }

// Points move to a grid of about a millimeter, so that even a perfect circle has few corners.
const steps_per_degree = 1e8

// No point moves by as many meters as this.
const grid_error = 0.001

// The corners are in whole steps of longitude (x) and latitude (y).
pub type Rim { corners: List<Vec2<F64>> = [] }

pub fn new() -> Rim { Rim {} }

pub fn Rim.extend(edit self, points: [Point]) {
  added = points.map(point => {
    vec2(point.longitude, point.latitude).scale(steps_per_degree).map(F64.round)
  })

  west_to_east = (@corners + added).sorted_by(spot => (spot.x, spot.y))
  @corners = left_turns(west_to_east) + left_turns(west_to_east.reversed())
}

// Goes from the first spot to the last, and leaves out each one where the way doesn't turn left.
fn left_turns(spots: [Vec2<F64>]) -> List<Vec2<F64>> {
  var way = List<Vec2<F64>>()
  for spot in spots {
    while way is [.., before, corner] and (corner - before).cross(spot - corner) <= 0.0 {
      _ = way.pop()
    }

    way.push(spot)
  }

  way
}

// Returns the farthest that a point lies to the side of the leg, or up to 2 mm more.
pub fn Rim.stray_from(self, leg: Leg) -> F64 {
  strays = @corners.map(corner => {
    point = Point { latitude: corner.y / steps_per_degree, longitude: corner.x / steps_per_degree }
    leg.meters_aside(point) + grid_error
  })

  strays.max() else 0.0
}
