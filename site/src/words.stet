// What the page says about a run.
import ./rules/hills { Hill }
import ./rules/run { Run }
import ./rules/stone { block_side }

// The block is a meter across.
pub fn shortfall(run: Run) -> Text {
  meters = (F64(hills.mill) - run.last().pose.origin.x) / block_side
  "{max(meters, 0.1).to_fixed(1)} m short"
}

pub fn next_star(hill: Hill, kilograms: Int) -> Text {
  match hill.stars(kilograms) {
    1 => "Keep {hill.silver - kilograms} kg more for a second star."
    2 => "Keep {hill.gold - kilograms} kg more for a third star."
    else => "The miller has never seen a finer one."
  }
}
