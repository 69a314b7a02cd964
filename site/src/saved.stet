// The player's progress, in the browser's storage.
import storage
import ./rules/layout { Layout }
import ./rules/progress { Best, Progress }

live slot = storage.slot("knocking-off-the-corners", Progress {})
pub live progress = @slot.value

pub fn keep_draft(layout: Layout) {
  @slot.change(it => {
    it.hill = layout.hill.name
    it.drafts[layout.hill.name] = copy layout.pieces
  })
}

pub fn keep_score(layout: Layout, kilograms: Int) {
  @slot.change(it => it.deliver(layout.hill.name, Best { kilograms, pieces: layout.pieces }))
}
