// An orthographic camera: each pixel has one line of sight, and they're all parallel.
//
// View space has x to the right, y down and z away from the viewer. It's in micrometres, and has
// the scene's origin.
import vectors { vec3 }
import ./remains
import ./scene { Extent, Scene, Vector, Wedge }
import ./spans { lanes }

// A depth is a whole number of ticks, each a tenth of the scene's smallest length.
pub const ticks_per_micrometre = 10.0

pub const max_side = 8192

// A picture's width or height.
pub type Side = Int where 1 <= it <= max_side

// Where the viewer is, in degrees: around z from the x axis, and above the horizon.
pub data Viewpoint { azimuth: F64, elevation: F64 }

pub data Camera {
  width: Side,
  height: Side,
  right: Vector,
  down: Vector,
  forward: Vector,
  // Where the first pixel's line of sight is in view space, and the distance to the next.
  left: F64,
  top: F64,
  pitch: F64,
}

// Shares of the picture's width or height. The added shapes fill the first. If what the holes leave
// would then fill less than the second, it's framed by itself, and fills the third.
const added_fill = 0.9
const least_fill = 0.8
const trimmed_fill = 0.85

// Lines of sight are slightly off their pixels' centers. Otherwise the round numbers in a scene
// would put some exactly along a face, where rounding would decide which side they're on.
const x_in_pixel = 0.5031415
const y_in_pixel = 0.4972817

// Frames all the metal, even what the wedge cuts away, so that no overlap is outside the picture.
pub fn Camera.new(scene: Scene, viewpoint: Viewpoint, width: Side, height: Side) -> Camera {
  (turn, tilt) = (viewpoint.azimuth.to_radians(), viewpoint.elevation.to_radians())
  forward = vec3(-turn.cos() * tilt.cos(), -turn.sin() * tilt.cos(), -tilt.sin())
  right = vec3(-turn.sin(), turn.cos(), 0.0)
  down = forward.cross(right)

  var xs = added_extent(scene, right), ys = added_extent(scene, down)
  var pitch = pitch_to_fit(xs, ys, width, height) / added_fill
  if remains.extent(scene.parts, right) is some(metal_xs)
      and remains.extent(scene.parts, down) is some(metal_ys) {
    tightest = pitch_to_fit(metal_xs, metal_ys, width, height)
    if tightest < least_fill * pitch {
      (xs, ys, pitch) = (metal_xs, metal_ys, tightest / trimmed_fill)
    }
  }

  left = (xs.low + xs.high) / 2.0 + (x_in_pixel - F64(width) / 2.0) * pitch
  top = (ys.low + ys.high) / 2.0 + (y_in_pixel - F64(height) / 2.0) * pitch
  Camera { width, height, right, down, forward, left, top, pitch }
}

fn pitch_to_fit(xs: Extent, ys: Extent, width: Side, height: Side) -> F64 {
  max((xs.high - xs.low) / F64(width), (ys.high - ys.low) / F64(height))
}

fn added_extent(scene: Scene, direction: Vector) -> Extent {
  var all = Extent { low: F64.infinity(), high: -F64.infinity() }
  for part in scene.parts {
    for step in part.steps {
      if step.operation is :subtract { continue }
      extent = step.shape.extent(direction)
      all = Extent { low: min(all.low, extent.low), high: max(all.high, extent.high) }
    }
  }

  all
}

// Looks into the wedge, a little from one side and one end, so that both cut faces show.
pub fn default_viewpoint(wedge: Wedge?) -> Viewpoint {
  cut = wedge else return Viewpoint { azimuth: -55.0, elevation: 25.0 }
  var edge = [0, 0, 0]
  edge[Int(cut.axis)] = 1
  eye = cut.spoke(cut.start + cut.opening * 3 / 5) + scene.vector(edge).scale(0.45)
  Viewpoint {
    azimuth: eye.y.atan2(eye.x).to_degrees(),
    elevation: eye.z.atan2(eye.x.hypot(eye.y)).to_degrees(),
  }
}

pub fn Camera.view_x(self, column: Int) -> F64 { @left + F64(column) * @pitch }

pub fn Camera.view_y(self, row: Int) -> F64 { @top + F64(row) * @pitch }

// The same for a column or a row in each lane, from `first` on.
pub inline fn Camera.view_xs(self, first: Int) -> [F64; lanes] { @steps(@left, i16(first)) }

pub inline fn Camera.view_ys(self, first: Int) -> [F64; lanes] { @steps(@top, i16(first)) }

inline fn Camera.steps(self, origin: F64, first: i16) -> [F64; lanes] {
  var all = [0.0; lanes]
  for k in 0..lanes { all[k] = origin + F64(i32(first) + i32(k)) * @pitch }
  all
}

pub fn Camera.to_view(self, v: Vector) -> Vector {
  vec3(v.dot(@right), v.dot(@down), v.dot(@forward))
}

// Returns the point of the scene that's at a depth on a pixel's line of sight.
pub fn Camera.point_at(self, column: Int, row: Int, ticks: F64) -> Vector {
  @from_view(@view_x(column), @view_y(row), ticks)
}

pub fn Camera.from_view(self, x: F64, y: F64, ticks: F64) -> Vector {
  @right.scale(x) + @down.scale(y) + @forward.scale(ticks / ticks_per_micrometre)
}
