// The layouts that tests share, and the ways to make more from generated numbers.
import random
import ./hills { Hill }
import ./layout { Layout }
import ./piece { Piece }

pub fn chisels_at(tips: [(Int, Int)]) -> List<Piece> { tips.map(((x, y)) => Piece.chisel(x, y)) }

// On the first hill, these knock off three corners, and the stone sticks in the last stretch.
pub fn the_three() -> List<Piece> { chisels_at([(255, -48), (320, -50), (410, 25)]) }

// These cut 25%, 16%, 38% and 22.7% along the sides of the four corners. Half the square of each is
// its share of the block, which leaves 859 kg, and that stone gets down the first hill.
pub fn the_four() -> List<Piece> { the_three() + [:chisel(450, 45)] }

pub fn four_chisels_and(x: Int, y: Int) -> List<Piece> { the_four() + [:chisel(x, y)] }

// On the first hill, two of these are each a unit from getting the stone to the mill.
pub fn near_miss() -> List<Piece> {
  chisels_at([(690, 240), (450, 120), (424, 44), (301, -71), (254, -60)])
}

// On the last hill, these make a stone that's round enough to win, given a ramp.
pub fn last_hills_chisels() -> List<Piece> {
  chisels_at([
    (288, -69), (304, -48), (317, 17), (323, 0), (338, -24), (338, -9), (406, 34), (456, 77),
    (469, 119), (517, 122), (682, 291), (702, 221),
  ])
}

// These win the last hill, and use every one of its pieces.
pub fn busiest_pieces() -> List<Piece> { [Piece.ramp(1034, 1297)] + last_hills_chisels() }

// On the last hill, these all cut, and the stone then stops dead in the ditch.
pub fn twelve_chisels() -> List<Piece> {
  var chisels = last_hills_chisels()
  chisels[6] = :chisel(611, 173)
  chisels
}

// Whatever the numbers, this is a chisel that a player might set.
pub fn chisel_near_track(across: u8, down: u8) -> Piece {
  :chisel(240 + 2 * Int(across), Int(across) + Int(down) / 2 - 110)
}

pub fn scattered(hill: Hill, ramps: [(u8, u8)], tips: [(u8, u8)]) -> Layout {
  planks = ramps.map(((x, span)) => Piece.ramp(240 + 4 * Int(x), 300 + 4 * Int(x) + span))
  Layout(hill, planks + tips.map(((across, down)) => chisel_near_track(across, down)))
}

// Numbers for `scattered`, in a test that's too slow to take generated ones.
pub fn seeded_pairs(seed: Int) -> List<(u8, u8)> {
  var rng = random.new(seed)
  List.filled_by(14, _ => (u8(rng.below(256)), u8(rng.below(256))))
}

pub fn shuffled(pieces: [Piece], seed: Int) -> List<Piece> {
  var rng = random.new(seed), mixed: List<Piece> = pieces
  rng.shuffle(edit mixed)
  mixed
}
