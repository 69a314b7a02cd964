// Which part of the hillside is on the canvas.
import ./vector { Area, Vector }

// The part of the world that's worth looking at.
const world_middle = Vector(815.0, 195.0)
const world_size = Vector(1690.0, 790.0)

const closest_scale = 4.0

// Below this, the block is too small to work on.
const smallest_working_scale = 0.5

// The block's corners stay below this in their first swing.
const top_of_swing = -120.0

// `size` is the canvas's, and `scale` is how many of its pixels a unit of the world takes.
pub data Camera { size: Vector, center: Vector, scale: F64 }

// The whole hill if there's room for it, and otherwise its top.
pub fn Camera.home(size: Vector) -> Camera {
  scale = if widest_scale(size) < smallest_working_scale { 0.66 } else { widest_scale(size) }
  y = min(60.0, top_of_swing + size.y / 2.0 / scale)
  Camera { size, center: Vector(330.0, y), scale }.confined()
}

fn widest_scale(size: Vector) -> F64 { min(size.x / world_size.x, size.y / world_size.y) }

pub fn Camera.to_world(self, pixel: Vector) -> Vector { @center + (pixel - @size / 2.0) / @scale }
pub fn Camera.to_pixel(self, point: Vector) -> Vector { (point - @center) * @scale + @size / 2.0 }

pub fn Camera.aimed(self, center: Vector, scale: F64) -> Camera {
  Camera { size: @size, center, scale }.confined()
}

// This view on another canvas. Home stays home, and the whole hill stays whole.
pub fn Camera.resized(self, size: Vector) -> Camera {
  if size == @size { return self }
  if self == Camera.home(@size) { return Camera.home(size) }
  Camera { size, center: @center, scale: if @shows_all() { 0.0 } else { @scale } }.confined()
}

// The slow replay keeps the stone in the middle, clear of the cards, even at the ends of the hill.
pub fn Camera.close_up(size: Vector, stone: Vector) -> Camera {
  Camera { size, center: stone, scale: min(size.x, size.y) / 300.0 }
}

// Moves and zooms so that what was under the pixel `from` is under `to`.
pub fn Camera.dragged(self, from: Vector, to: Vector, zoom: F64) -> Camera {
  scale = @aimed(@center, @scale * zoom).scale
  center = @to_world(from) - (to - @size / 2.0) / scale

  // A wide view takes in more than the world, and the player may close in on any of what it shows.
  offset = @center - world_middle
  seen = Vector(offset.x.abs(), offset.y.abs()) * 2.0 + @size / @scale
  extent = Vector(max(world_size.x, seen.x), max(world_size.y, seen.y))
  Camera { size: @size, center, scale }.confined(extent: extent)
}

pub fn Camera.shows(self, point: Vector) -> Bool {
  pixel = @to_pixel(point)
  20.0 <= pixel.x <= @size.x - 20.0 and 20.0 <= pixel.y <= @size.y - 20.0
}

pub fn Camera.shows_all(self) -> Bool {
  seen = Area.around(@to_world(Vector {}), @to_world(@size), margin: 1.0)
  seen.holds(Area.around(world_middle - world_size / 2.0, world_middle + world_size / 2.0))
}

// A view of all the places, in which none is behind one of the `covers`, which are in pixels. It's
// this view if that will do, and it's no further out than home unless the places are far apart.
pub fn Camera.showing(self, places: [Area], covers: [Area]) -> Camera {
  scale = max(@scale, Camera.home(@size).scale)
  if scale == @scale and @has_roomy_view(places, covers) { return self }
  @moved_to(places, covers, scale)
}

// The same, but this view will do however far out it is, and however little room it leaves.
pub fn Camera.uncovering(self, places: [Area], covers: [Area]) -> Camera {
  is_clear = places.all(place => {
    pixels = Area.around(@to_pixel(place.low), @to_pixel(place.high))
    Area.around(Vector {}, @size).holds(pixels) and not covers.any(cover => cover.overlaps(pixels))
  })

  if is_clear { self } else { @moved_to(places, covers, @scale) }
}

// It zooms out from `closest` only as far as it must.
fn Camera.moved_to(self, places: [Area], covers: [Area], closest: F64) -> Camera {
  var scale = closest
  middle = middle_of(places)
  while scale > widest_scale(@size) / 4.0 {
    // To get clear of a cover, it may have to look to one side, or past the end of the world.
    usual = @aimed(middle, scale)
    centers = [0.0, 0.2, -0.2].map(share => middle + Vector(share * @size.x / scale, 0.0))
    for share in [0.0, 0.25, 0.5, 0.75, 1.0] {
      for center in centers {
        trial = usual.toward(Camera { size: @size, center, scale }, share)
        if trial.has_roomy_view(places, covers) { return trial }
      }
    }

    scale *= 0.9
  }

  @aimed(middle, widest_scale(@size))
}

fn Camera.has_roomy_view(self, places: [Area], covers: [Area]) -> Bool {
  places.all(place => {
    pixels = Area.around(@to_pixel(place.low), @to_pixel(place.high), margin: 16.0)
    @shows(place.low) and @shows(place.high) and not covers.any(cover => cover.overlaps(pixels))
  })
}

fn middle_of(places: [Area]) -> Vector {
  var whole = places[0]
  for place in places {
    whole.low = Area.around(whole.low, place.low).low
    whole.high = Area.around(whole.high, place.high).high
  }

  whole.low.toward(whole.high, 0.5)
}

pub fn Camera.toward(self, target: Camera, share: F64) -> Camera {
  scale = @scale + (target.scale - @scale) * share
  Camera { size: target.size, center: @center.toward(target.center, share), scale }
}

fn Camera.confined(self, extent: Vector = world_size) -> Camera {
  scale = max(min(@scale, closest_scale), widest_scale(@size))
  room = (extent - @size / scale) / 2.0
  offset = @center - world_middle
  center = world_middle + Vector(within(offset.x, room.x), within(offset.y, room.y))
  Camera { size: @size, center, scale }
}

fn within(offset: F64, room: F64) -> F64 {
  if room > 0.0 { offset.clamp(-room, room) } else { 0.0 }
}
