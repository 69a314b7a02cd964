import ./layout { Layout }
import ./outline
import ./piece { Piece }
import ./samples { busiest_pieces }

// A search found these. They spoil the puzzles.
fn solution(hill: Hill) -> List<Piece> {
  match hill {
    :bank => [
      :chisel(254, -60), :chisel(301, -71), :chisel(424, 44), :chisel(450, 120), :chisel(690, 249),
    ]
    :ditch => [
      :chisel(256, -93), :chisel(359, -31), :chisel(492, 111), :chisel(529, 96), :chisel(677, 187),
      :ramp(814, 1094),
    ]
    :meadow => [
      :chisel(343, -41), :chisel(430, 14), :chisel(451, 113), :chisel(485, 61), :chisel(502, 163),
      :chisel(609, 161), :chisel(614, 174), :chisel(618, 240),
    ]
    :terraces => [
      :chisel(582, 160), :chisel(589, 146), :chisel(640, 180), :chisel(738, 179), :ramp(1087, 1331),
      :ramp(705, 973),
    ]
    :barrow => [
      :chisel(255, -75), :chisel(334, -45), :chisel(370, 12), :chisel(473, 63), :chisel(580, 163),
      :chisel(659, 172), :chisel(689, 229), :chisel(843, 332), :ramp(1001, 1277), :ramp(615, 891),
    ]
    :rise => busiest_pieces()
  }
}

test "every hill can be won with three stars" {
  hill = each(Hill.all)
  expect Layout(hill, solution(hill)).roll().score().map(score => hill.stars(score)) == 3
}

test "the square reaches no mill uncut" {
  hill = each(Hill.all)
  expect Layout(hill).roll().score() is none
  expect Layout(hill, solution(hill).filter(piece => piece.kind() == :ramp)).roll().score() is none
}

test "a star is earned at exactly its weight" {
  expect [879, 880, 934, 935].map(kilograms => Hill.bank.stars(kilograms)) == [1, 2, 2, 3]
}

expect Hill.all.all(hill => hill.chisels <= outline.max_cuts)
