// What's shown over the hillside: the forecast's trails, the tags and the numbers. This works out
// what they say and where they go, and scene.stet paints them.
import ./advice
import ./art/labels { tag_area }
import ./hand
import ./playback
import ./rules/badges { badges }
import ./rules/forecast { cut_if_added, stops_in_sight }
import ./rules/run { Cut }
import ./rules/vector { Area, Vector }
import ./viewport
import ./words
import ./workshop

// The words of a tag, and the point of the hillside that it stands on.
pub data Note { text: Text, foot: Vector }

pub live trails = forecast.trails(workshop.forecast)
pub live standing_notes = notes_on_the_forecast()
pub live numbers = badges(workshop.layout, workshop.forecast, viewport.shown, marked_areas())

// The cut that's under consideration: the one that a click would add, or else the selected
// chisel's.
pub live considered_cut = @ghost_cut else @selected_cut

live ghost_cut = if hand.ghost is some(chisel) {
  cut_if_added(workshop.layout, chisel)
} else {
  none
}

live selected_cut = if workshop.selected is some(index) {
  workshop.layout.cut_by(index, workshop.forecast)
} else {
  none
}

fn notes_on_the_forecast() -> List<Note> {
  var notes = List<Note>()
  if stops_in_sight(workshop.forecast) {
    foot = workshop.forecast.last().pose.origin - Vector(0.0, 64.0)
    notes.push(Note { text: "Stops here", foot })
  }

  for index, piece in workshop.layout.pieces {
    if piece is :chisel(x, y) and workshop.tags[index] is some(found) {
      notes.push(Note { text: found.label, foot: Vector(F64(x) + 16.0, F64(y) - 10.0) })
    }
  }

  notes
}

pub fn note_on(cut: Cut) -> Note {
  Note { text: words.loss(cut), foot: Vector(cut.place().x, cut.frame.pose.origin.y - 68.0) }
}

// In the replay, each cut is tagged for a while after it's made.
pub fn note_on_the_replay() -> Note? {
  cut = try workshop.run.cuts_by(playback.time).last()
  if playback.time - cut.frame.time < 0.5 { note_on(cut) } else { none }
}

// What the numbers keep clear of. They'd hop about if that included the tag that follows the mouse.
fn marked_areas() -> List<Area> {
  camera = viewport.shown
  var notes = copy @standing_notes
  if @selected_cut is some(cut) { notes.push(note_on(cut)) }
  var areas = notes.map(note => tag_area(note.text, camera.to_pixel(note.foot)))
  for piece in advice.step?.pieces() else [] {
    if piece.kind() != :chisel { continue }
    (tip, end) = piece.ends(workshop.hill)
    margin = 8.0 * camera.scale + 6.0
    areas.push(Area.around(camera.to_pixel(tip), camera.to_pixel(end), margin: margin))
  }

  areas
}
