// What the player has set out on a hill.
import ./hills { Hill }
import ./piece { Kind, Piece, fitted, plank }
import ./run { Cut, Run, are_by_different_chisels }
import ./tumble { Course }
import ./vector { Vector }

pub fn supply(hill: Hill, kind: Kind) -> Int {
  if kind == :chisel { hill.chisels } else { hill.ramps }
}

pub type Layout { pub readonly hill: Hill, pub readonly pieces: List<Piece> }
  claim @pieces.count(piece => piece.kind() == :chisel) <= @hill.chisels
  claim @pieces.count(piece => piece.kind() == :ramp) <= @hill.ramps

// The pieces may come from storage, so each is fitted to the hill, and any surplus is left out.
pub fn Layout.new(hill: Hill, pieces: [Piece] = []) -> Layout {
  var layout = Layout { hill, pieces: [] }
  for piece in pieces { _ = layout.add(piece) }

  layout
}

pub fn Layout.spare(self, kind: Kind) -> Int {
  supply(@hill, kind) - @pieces.count(piece => piece.kind() == kind)
}

// Returns false if there's none of that kind left.
pub fn Layout.add(edit self, piece: Piece) -> Bool {
  claim result == (old @spare(piece.kind()) > 0)
  claim @pieces.size == old @pieces.size + (if result { 1 } else { 0 })
  claim every i in 0..old @pieces.size { @pieces[i] == old @pieces[i] }

  if @spare(piece.kind()) <= 0 { return false }
  @pieces.push(fitted(piece, @hill))
  true
}

pub fn Layout.move(edit self, index: Int, piece: Piece) {
  require 0 <= index < @pieces.size, @pieces[index].kind() == piece.kind()
  claim @pieces.size == old @pieces.size
  claim every i in 0..@pieces.size { i == index or @pieces[i] == old @pieces[i] }

  @pieces[index] = fitted(piece, @hill)
}

pub fn Layout.remove(edit self, index: Int) {
  claim @pieces.size == old @pieces.size - 1
  claim every i in 0..@pieces.size {
    @pieces[i] == old @pieces[if i < index { i } else { i + 1 }]
  }

  _ = @pieces.remove(index)
}

pub fn Layout.course(self) -> Course {
  var surface = @hill.ground(), chisels = List<Vector>()
  for piece in @pieces {
    match piece {
      :chisel(x, y) => chisels.push(Vector(F64(x), F64(y)))
      :ramp(left, right) => surface = surface.with_plank(plank(@hill, left, right))
    }
  }

  Course { ground: surface, chisels, brink: F64(hills.brink), mill: F64(hills.mill) }
}

pub fn Layout.roll(self) -> Run { tumble.roll(@course()) }

// The cut that one of the pieces makes in this layout's run.
pub fn Layout.cut_by(self, index: Int, run: Run) -> Cut? {
  if @pieces[index].kind() != :chisel { return none }
  chisel = @pieces[..index].count(piece => piece.kind() == :chisel)
  run.cuts.first_where(cut => cut.chisel == chisel)
}

// Which of the run's cuts a piece makes, counting from 1.
pub fn Layout.cut_number(self, index: Int, run: Run) -> Int? {
  spec chisel = @pieces[..index].count(piece => piece.kind() == :chisel)
  claim (result is not none)
    == (@pieces[index].kind() == :chisel and any cut in run.cuts { cut.chisel == chisel })
  claim if result is some(number) {
    1 <= number <= run.cuts.size and run.cuts[number - 1].chisel == chisel
  }

  made = try @cut_by(index, run)
  run.cuts.find_where(cut => cut.chisel == made.chisel).map(position => position + 1)
}

// How long a piece has been spent. It's none for a chisel that's still sharp, and for a ramp.
pub fn Layout.since_cut(self, index: Int, run: Run, time: F64) -> F64? {
  // The chisels that are spent are exactly those that have cut by then.
  spec chisel = @pieces[..index].count(piece => piece.kind() == :chisel)
  spec has_cut = any cut in run.cuts { cut.chisel == chisel and cut.frame.time <= time }
  claim if are_by_different_chisels(run.cuts) {
    (result is not none) == (@pieces[index].kind() == :chisel and has_cut)
  }

  cut = try @cut_by(index, run)
  if cut.frame.time <= time { time - cut.frame.time } else { none }
}
