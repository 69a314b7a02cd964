// What the page says about a run.
import ./art/block { paint_on }
import ./rules/forecast { meters_short, stops_in_sight }
import ./rules/hills { Hill }
import ./rules/plan { Step }
import ./rules/replay { reading }
import ./rules/run { Cut, Run }

pub fn shortfall(run: Run) -> Text { "{max(meters_short(run), 0.1).to_fixed(1)} m short" }

pub fn how_it_stuck(run: Run) -> Text {
  if not run.has_rocked_back() { return "it came down hard and stopped dead" }
  "it was too slow to get over its next corner, and rocked back"
}

pub fn why_it_stuck(run: Run) -> Text? {
  stall = try run.sticking_point()
  gauge = reading(run, stall.time)
  (spin, needed) = (gauge.spin.to_fixed(1), gauge.needed.to_fixed(1))
  place = stall.corner.map(corner => "a {paint_on(corner).name} corner") else "an edge"
  if spin == needed {
    return "It stuck on {place}, with very nearly the spin it needed."
  }

  "It stuck on {place}, with spin {spin} where it needed {needed}."
}

pub fn loss(cut: Cut) -> Text {
  if cut.kilograms == 0 { "a nick" } else { "−{cut.kilograms} kg" }
}

pub fn commentary(run: Run, cuts_so_far: Int) -> Text {
  if run.cuts.is_empty() { return "No chisel touches it." }
  cut = run.cuts[..cuts_so_far].last() else return "Here comes the first chisel."
  sides = cut.rest.sides()
  "Cut {cuts_so_far} of {run.cuts.size} turns {sides - 1} sides into {sides}."
}

pub fn next_star(hill: Hill, kilograms: Int) -> Text {
  match hill.stars(kilograms) {
    1 => "Keep {hill.silver - kilograms} kg more for a second star."
    2 => "Keep {hill.gold - kilograms} kg more for a third star."
    else => "The miller has never seen a finer one."
  }
}

pub fn outlook(forecast: Run) -> Text {
  if stops_in_sight(forecast) { return "As things stand, it stops {shortfall(forecast)}." }
  "It rolls as far as you can see. Tip it and find out!"
}

pub fn instruction(step: Step) -> Text {
  match step {
    :add(piece) => "Add a {piece.kind().name} at the dashed outline."
    :move(:chisel(x, y), :chisel(to_x, to_y)) => {
      ways = [way(to_x - x, "left", "right"), way(to_y - y, "up", "down")].filter_map(it => it)
      "Move the circled chisel {ways.join(" and ")}."
    }
    :move(piece, _) => "Move the circled {piece.kind().name} to the dashed outline."
    :remove(piece) => "Remove the circled {piece.kind().name}."
  }
}

fn way(units: Int, less: Str, more: Str) -> Text? {
  if units == 0 { return none }
  "{units.abs().with_noun("unit", "units")} {if units < 0 { less } else { more }}"
}

pub table introduction(hill: Hill) -> Str {
  :bank     => "The miller wants a millstone, and you’d rather not get up. The colored arcs show where each corner will swing. Click just under one to set a chisel, and knock off all four."
  :ditch    => "That ditch swallows millstones. Add a ramp, and drag it by its middle or its ends to make a bridge."
  :meadow   => "The meadow is nearly level, so the stone has to be rounder. Work from the top down, since each cut changes all that follows."
  :terraces => "There’s one chisel for each corner, and no more. Ramps spread a short drop over a long flat."
  :barrow   => "A mound, and a ditch behind it. Ease the stone up the one and over the other."
  :rise     => "The last stretch is uphill. Only a stone that’s very nearly round will keep enough speed."
}
