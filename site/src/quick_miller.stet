// The miller may roll thousands of layouts, which is some seven times as quick in Wasm.
import ./rules/hills { Hill }
import ./rules/miller
import ./rules/piece { Piece }
import ./rules/plan { Step }

export fn advise(hill: Hill, pieces: List<Piece>) -> List<Step> { miller.advise(hill, pieces) }
