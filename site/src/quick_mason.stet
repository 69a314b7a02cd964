// The mason rolls some 230 layouts for one chisel, which on a crowded hill is too slow without
// Wasm. The page waits for his answer, so nothing can come between a press and its chisel.
import ./rules/aim
import ./rules/hills { Hill }
import ./rules/layout { Layout }
import ./rules/piece { Piece }

export fn aimed(hill: Hill, pieces: List<Piece>) -> Piece { aim.aimed(Layout(hill, pieces)) }
