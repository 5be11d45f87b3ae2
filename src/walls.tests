import ./camera { Viewpoint }
import ./scene_file

// In degrees above level. From this view, a line along x falls by 30 degrees.
fn slants_of(steps: Str) -> List<Int> {
  built = scene_file.parse("""
    wedge z through 0,0,0 from -90 to 0
    part frame steel
    add sphere 0,0,0 diameter 200
    part a brass
    add {steps}
    """)
  view = Camera(built, Viewpoint { azimuth: -45.0, elevation: 35.264 }, 1600, 1200)
  all = headings(built.parts[1], built.wedge else panic("there's a wedge"), view, 40.0)
    .map(it => (-it.y).atan2(it.x).to_degrees().round().to_int_clamped(-180, 180).floor_mod(180))
  Set.of(all).keys().sorted()
}

test slants_of {
  "block 5,-9,0 60,9,1"                                     => [150]
  "block -60,-60,0 60,60,1"                                 => [30, 150]
  "block -60,-60,0 60,60,30"                                => []
  "block 5,1,0 60,9,1"                                      => []
  "block -60,-9,0 -5,9,1"                                   => []
  "block 5,-20,0 60,20,40\nsubtract block 5,-19,1 60,19,39" => [150]
  "block 5,-20,0 60,20,40\nsubtract cylinder 0,0,20 70,0,20 diameter 1" => []
  "cylinder 0,0,0 0,0,1 diameter 80"                        => [30, 150]
  "cylinder 5,0,0 60,0,0 diameter 2"                        => [150]
  "cylinder 5,0,0 60,0,0 diameter 40"                       => []
  "cylinder 5,0,0 60,0,0 diameter 40\nsubtract cylinder 4,0,0.1 61,0.1,0 diameter 38" => [150]
}
