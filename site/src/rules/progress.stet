// What's kept between visits: how each hill was left, and the best stone that it has made.
import json { Json }
import ./hills { Hill }
import ./layout { Layout }
import ./piece { Piece }

pub data Best { kilograms: Int, pieces: List<Piece> }
pub Best is Json

// Both maps go by the hill's name.
pub data Progress {
  hill: Text = "bank",
  drafts: Map<Text, List<Piece>> = Map(),
  bests: Map<Text, Best> = Map(),
}

pub Progress is Json

pub fn Progress.last_hill(self) -> Hill { Hill.from_name(@hill) else :bank }
pub fn Progress.best(self, hill: Hill) -> Best? { @bests.get(hill.name) }

pub fn Progress.draft(self, hill: Hill) -> Layout {
  Layout(hill, @drafts.get(hill.name) else List<Piece>())
}

// `seen` is the layout that the change was made to. If another tab has saved a different one since,
// that one stays.
pub fn Progress.redraft(edit self, seen: Layout, changed: [Piece]) {
  claim identical(@bests, old @bests)
  claim every name: Text {
    name == seen.hill.name or @drafts.get(name) == (old @drafts).get(name)
  }

  if @draft(seen.hill) == seen { @drafts[seen.hill.name] = changed }
}

pub fn Progress.deliver(edit self, hill: Str, stone: Best) {
  // The record is the heavier of the two, and no hill's record is ever lost or lowered.
  claim @bests.get(hill)?.kilograms
    == max(stone.kilograms, (old @bests).get(hill)?.kilograms else stone.kilograms)
  claim every name, best in old @bests {
    @bests.get(name) is some(now) and now.kilograms >= best.kilograms
  }

  // A record keeps the layout that made it, and a tie keeps the older one.
  spec is_better = (old @bests).get(hill).map(best => stone.kilograms > best.kilograms) else true
  claim every name: Text {
    @bests.get(name)
      == if name == hill and is_better { some(stone) } else { (old @bests).get(name) }
  }

  if @bests.get(hill) is some(best) and best.kilograms >= stone.kilograms { return }
  @bests[hill] = stone
}
