// The yard has three dimensions, and is seen from above and in front with no perspective.
import math { tau }
import ../rules/lap { Spot, spots_per_lap }

pub const path_radius = 340.0

// From the middle of the yard, x goes right, y comes toward the viewer and z goes up.
pub data Place { x: F64 = 0.0, y: F64 = 0.0, z: F64 = 0.0 }
pub Place is vector

// A position on the flat picture.
pub data Point { x: F64 = 0.0, y: F64 = 0.0 }
pub Point is vector

pub const up = Place { z: 1.0 }

pub fn Place.length(self) -> F64 { (@x * @x + @y * @y + @z * @z).sqrt() }
pub fn Place.toward(self, other: Place, share: F64) -> Place { self + (other - self) * share }
pub fn Point.length(self) -> F64 { (@x * @x + @y * @y).sqrt() }

pub fn on_ground(angle: F64, distance: F64) -> Place {
  Place { x: angle.cos(), y: angle.sin() } * distance
}

pub fn on_picture(angle: F64, distance: F64) -> Point {
  Point { x: angle.cos(), y: angle.sin() } * distance
}

// The path starts nearest to the viewer, and runs clockwise.
pub fn angle_of(spots: F64) -> F64 { tau * (spots / F64(spots_per_lap) + 0.25) }

pub fn on_path(spots: F64, outward: F64 = 0.0) -> Place {
  on_ground(angle_of(spots), path_radius + outward)
}

// The height of a throw that peaks at 1, as `share` goes from 0 to 1.
pub fn arch(share: F64) -> F64 { 4.0 * share * (1.0 - share) }

// `center` is in pixels, and `scale` is pixels for each unit of the picture. `squash` is how much
// the ground is foreshortened, and `rise` is the same for heights.
pub data Camera { width: F64, height: F64, center: Point, scale: F64, squash: F64, rise: F64 }

// Fits the crab's widest step and the pan's highest flip into a canvas. On a tall one, the camera
// looks down more steeply.
pub fn Camera.new(width: F64, height: F64) -> Camera {
  squash = (0.7 * height / width + 0.15).clamp(0.52, 0.8)
  scale = min(width / 1090.0, height / (1080.0 * squash + 160.0))
  center = Point { x: width / 2.0, y: height / 2.0 + 68.0 * scale }
  Camera { width, height, center, scale, squash, rise: (1.0 - squash * squash).sqrt() }
}

// The size of the canvas, in the picture's units.
pub fn Camera.view_size(self) -> Point { Point { x: @width, y: @height } / @scale }

pub fn Camera.project(self, place: Place) -> Point {
  Point { x: place.x, y: place.y * @squash - place.z * @rise }
}

// This is greater for a place that's nearer to the viewer.
pub fn Camera.nearness(self, place: Place) -> F64 { place.y * @rise + place.z * @squash }

// What has a greater one is drawn later.
pub fn Camera.drawing_order_of(self, place: Place) -> Int { @nearness(place).to_int_clamped() }

pub fn Camera.spot_nearest(self, point: Point) -> Spot {
  turns = ((point.y / @squash).atan2(point.x) - angle_of(0.0)) / tau
  lap.spot_after(0, (turns * F64(spots_per_lap)).round().to_int_clamped())
}

test "a point inside or outside the path leads to the spot beside it" (spot: Spot) {
  camera = Camera(1280.0, 650.0)
  place = on_path(F64(spot) + each(-0.4, 0.4), outward: each(-200.0, 200.0))
  expect camera.spot_nearest(camera.project(place)) == spot
}

test "the whole path is in view on any screen" {
  (width, height) = each((1280.0, 650.0), (390.0, 520.0), (844.0, 240.0), (3440.0, 1200.0))
  camera = Camera(width, height)
  for spot in 0..spots_per_lap {
    pixel = camera.center + camera.project(on_path(F64(spot), outward: 100.0)) * camera.scale
    expect 0.0 < pixel.x < width and 0.0 < pixel.y < height
  }
}
