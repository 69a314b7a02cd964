// The player's progress, in the browser's storage.
import storage
import ./rules/hills { Hill }
import ./rules/layout { Layout }
import ./rules/piece { Piece }
import ./rules/progress { Best, Progress }

live slot = storage.slot("knocking-off-the-corners", Progress {})
pub live progress = @slot.value

pub fn keep_hill(hill: Hill) { @slot.change(it => it.hill = hill.name) }

pub fn keep_draft(seen: Layout, changed: [Piece]) {
  @slot.change(it => {
    it.hill = seen.hill.name
    it.redraft(seen, changed)
  })
}

pub fn keep_score(layout: Layout, kilograms: Int) {
  @slot.change(it => it.deliver(layout.hill.name, Best { kilograms, pieces: layout.pieces }))
}
