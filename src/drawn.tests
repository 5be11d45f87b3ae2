// Draws a scene as the command does, and reads the PNG file back.
import gzip
import ./filling
import ./camera { Camera }
import ./draw
import ./png
import ./reference/picture { Picture }
import ./scene { Scene }

pub fn picture(scene: Scene, camera: Camera) -> Picture {
  drawing = draw.draw(scene, camera, filling.run(scene.parts, scene.stoppers, scene.waters))
  var file = List<u8>(), rgb = List<u8>()
  png.write(camera.width, camera.height, drawing.pieces, bytes => file.extend(bytes))
  size = 3 * camera.width
  lines = gzip.decompress(file[41..file.size - 16], format: :zlib)
  for line in lines.chunks(size + 1) {
    expect line[0] == 2
    for byte in line[1..] { rgb.push(byte +% (rgb.get(rgb.size - size) else 0)) }
  }

  found = drawing.overlaps.by_pair.map((pair, it) => (pair, (it.pixel_count, it.longest)))
  Picture { rgb, overlaps: Map.of_pairs(found) }
}
