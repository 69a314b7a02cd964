// Bringing something into view, which means onto the canvas and out from behind the `covers`. Those
// are the cards and the buttons, in pixels. A place is a part of the hillside that has to be seen.
import ./camera { Camera, edge_room, widest_scale }
import ./hills { Hill }
import ./piece { Piece }
import ./plan { Step }
import ./vector { Area, Vector }

// The ring or the outline that marks a piece of the miller's step reaches about this far beyond it.
const mark_margin = 10.0

// How many pixels a place has to have to spare.
table Clearance | from_edge: F64 | from_covers: F64 {
  bare          | 0.0            | 0.0
  roomy         | edge_room      | 16.0
}

// The player knows where their own piece is, so the view is disturbed as little as it can be. Only
// the piece itself has to be seen, however barely and from however far out.
pub fn view_of_piece(current: Camera, hill: Hill, piece: Piece, covers: [Area]) -> Camera {
  places = piece.extent(hill)
  if is_clear(current, places, covers, :bare) { return current }
  roomy_view(current, places, covers, current.scale)
}

// The miller's step is news, so it has to stand out. A whole box round each of its pieces has to be
// seen, with room to spare, and from no further out than home unless they're far apart.
pub fn view_of_step(current: Camera, hill: Hill, step: Step, covers: [Area]) -> Camera {
  places = step.pieces().map(piece => {
    (start, end) = piece.ends(hill)
    Area.around(start, end, margin: mark_margin)
  })

  scale = max(current.scale, Camera.home(current.size).scale)
  if scale == current.scale and is_clear(current, places, covers, :roomy) { return current }
  roomy_view(current, places, covers, scale)
}

fn is_clear(seen: Camera, places: [Area], covers: [Area], clearance: Clearance) -> Bool {
  canvas = Area.around(Vector {}, seen.size, margin: -clearance.from_edge)
  places.all(place => {
    (low, high) = (seen.to_pixel(place.low), seen.to_pixel(place.high))
    with_room = Area.around(low, high, margin: clearance.from_covers)
    canvas.holds(Area.around(low, high)) and not covers.any(cover => cover.overlaps(with_room))
  })
}

// It zooms out from `closest` only as far as it must.
fn roomy_view(current: Camera, places: [Area], covers: [Area], closest: F64) -> Camera {
  var scale = closest
  (size, middle) = (current.size, middle_of(places))
  while scale > widest_scale(size) / 4.0 {
    // To get clear of a cover, it may have to look to one side, or past the end of the world.
    usual = current.looking_at(middle, scale)
    centers = [0.0, 0.2, -0.2].map(share => middle + Vector(share * size.x / scale, 0.0))
    for share in [0.0, 0.25, 0.5, 0.75, 1.0] {
      for center in centers {
        trial = usual.toward(Camera { size, center, scale }, share)
        if is_clear(trial, places, covers, :roomy) { return trial }
      }
    }

    scale *= 0.9
  }

  current.widest(middle)
}

fn middle_of(places: [Area]) -> Vector {
  var whole = places[0]
  for place in places {
    whole.low = Area.around(whole.low, place.low).low
    whole.high = Area.around(whole.high, place.high).high
  }

  whole.low.toward(whole.high, 0.5)
}
