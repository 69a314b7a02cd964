// The camera that the canvas is painted through.
import ./rules/camera { Camera }
import ./rules/vector { Vector }

pub var shown = Camera.home(Vector(1.0, 1.0))

pub fn advance(size: Vector) {
  if size != @shown.size { @shown = Camera.home(size) }
}
