import ../words
import ./hills { Hill }
import ./samples { chisels_at, scattered, seeded_pairs, shuffled, the_three }

fn with_chisel(start: Layout, chisel: Piece) -> Layout {
  Layout(start.hill, start.pieces + [chisel])
}

// What the cards would say once that chisel is set.
fn cards(start: Layout, chisel: Piece) -> Text {
  seen = foreseen(with_chisel(start, chisel).roll())
  distance = if stops_in_sight(seen) { words.shortfall(seen) } else { "out of sight" }
  "{stone_after(seen.cuts).kilograms()} kg, {distance}"
}

test "of two places that are as far short on the card, he takes the one with the lighter stone" {
  (start, taken, nearer) = (Layout(:bank), Piece.chisel(620, 140), Piece.chisel(640, 178))
  expect aimed(start) == taken
  expect cards(start, taken) == "982 kg, 6.7 m short"
  expect cards(start, nearer) == "993 kg, 6.7 m short"
  expect meters_short(with_chisel(start, nearer).roll())
    < meters_short(with_chisel(start, taken).roll())
}

test "of two places with the same figures, he takes the one with the smaller x" {
  start = Layout(:ditch, [:ramp(780, 980), :chisel(720, 245)])
  expect aimed(start) == :chisel(880, 335)
  expect cards(start, each(Piece.chisel(880, 335), :chisel(920, 331))) == "908 kg, 3.3 m short"
}

test "he passes over a place that would make another chisel miss" {
  tips = each([(430, 40), (580, 110)], [(580, 110), (430, 40)])
  start = Layout(:terraces, chisels_at(tips))
  expect aimed(start) == :chisel(560, 145)
  expect cards(start, :chisel(560, 145)) == "928 kg, 8.8 m short"
  expect cards(start, :chisel(240, -94)).ends_with("8.0 m short")
  expect not cutting(with_chisel(start, :chisel(240, -94))).has(:chisel(580, 110))
}

test "if no place will do, the chisel takes the first free place down the hill" {
  start = Layout(:ditch, chisels_at([(240, -5), (240, -87), (240, -86), (240, -97)]))

  // The ground is at 64.8 there.
  expect plain_aim(start) is none and aimed(start) == :chisel(300, -45)
}

// The pieces that the forecast shows cutting.
fn cutting(set_out: Layout) -> List<Piece> {
  chisels = set_out.pieces.filter(piece => piece.kind() == :chisel)
  foreseen(set_out.roll()).cuts.map(cut => chisels[cut.chisel])
}

// The rule as it's worded. It leaves the pieces in their order, and reads its figures off the card.
fn plain_aim(start: Layout) -> Piece? {
  var choices = List<(F64, Int, Int, Int)>()
  cut_before = cutting(start)
  for column in 0..58 {
    x = 240 + 20 * column
    for height in [70, 90, 105, 120] {
      y = start.hill.ground().y_at(F64(x)).floor().to_int_clamped() - height
      if start.pieces.has(:chisel(x, y)) { continue }
      trial = with_chisel(start, :chisel(x, y))
      cut_after = cutting(trial)
      if not cut_after.has(:chisel(x, y)) { continue }
      if cut_before.any(
        was => cut_after.count(it => it == was) < cut_before.count(it => it == was)
      ) {
        continue
      }

      seen = foreseen(trial.roll())
      meters = words.shortfall(seen).cut(' ').0.to_float() else panic("the card has no figure")
      kilograms = stone_after(seen.cuts).kilograms()
      choices.push((if stops_in_sight(seen) { meters } else { 0.0 }, kilograms, x, y))
    }
  }

  choices.min_by(choice => choice).map(choice => Piece.chisel(choice.2, choice.3))
}

// Each press is hundreds of rolls, which is too slow to try on hundreds of generated layouts.
test "each press follows the rule as it's worded, in whatever order the pieces were set" {
  set_time_limit(120s)
  (hill, seed) = (each(Hill.all), each(0..4))
  numbers = seeded_pairs(10 * Int(hill) + seed)
  var set_out = scattered(hill, numbers[..seed % 3], numbers[2..2 + hill.chisels * seed / 4])
  while set_out.spare(:chisel) > 0 {
    chisel = aimed(set_out)
    expect chisel == (plain_aim(set_out) else first_free_place(set_out))
    expect aimed(Layout(hill, shuffled(set_out.pieces, seed))) == chisel
    set_out = with_chisel(set_out, chisel)
  }
}

test "he can't tell a stone that will arrive from one that will stick out of sight" {
  start = Layout(:bank, chisels_at([(620, 140), (480, 53), (980, 319)]))
  expect aimed(start) == :chisel(1220, 401)
  expect cards(start, :chisel(1220, 401)) == "879 kg, out of sight"
  expect cards(start, :chisel(860, 297)) == "935 kg, out of sight"
  expect not with_chisel(start, :chisel(1220, 401)).roll().has_arrived
  expect with_chisel(start, :chisel(860, 297)).roll().has_arrived
}

test "a chisel in the last stretch doesn't sway him, whatever it does to the stone" {
  set_time_limit(120s)
  (start, far) = (Layout(:bank, the_three()), Piece.chisel(1330, each(400, 420, 440)))
  chisel = aimed(start)
  expect with_chisel(with_chisel(start, far), chisel).roll().cuts.size == 5
  expect aimed(with_chisel(start, far)) == chisel
}

type Jam = for_good | for_a_while | slowest_to_aim

// A search found these. Each stone jams in the ditch, between the ramp and the far wall.
fn jammed(way: Jam) -> Layout {
  (ramp, tips) = match way {
    :for_good => (
      Piece.ramp(775, 888),
      [
        (586, 176), (454, 115), (240, -61), (309, -20), (371, 31), (268, -3), (433, 116), (402, 89),
        (243, -35), (483, 129), (452, 139),
      ],
    )
    :for_a_while => (
      Piece.ramp(773, 894),
      [
        (592, 156), (448, 110), (240, -61), (306, -22), (370, 28), (254, -14), (431, 114),
        (401, 89),
        (242, -38), (480, 124), (436, 129),
      ],
    )
    :slowest_to_aim => (
      Piece.ramp(787, 892),
      [
        (586, 176), (454, 109), (246, -56), (305, -21), (371, 31), (264, -5), (427, 122), (402, 90),
        (251, -20), (483, 129), (503, 167),
      ],
    )
  }

  Layout(:rise, chisels_at(tips) + [ramp])
}

test "he stops watching a stone that's wedged, but not one that will rock back out" {
  wedged = jammed(:for_good)
  expect wedged.roll().thuds.size > 900 and quick_forecast(wedged).thuds.size < 100

  // This one is jammed for over 200 swings.
  freed = with_chisel(jammed(:for_a_while), :chisel(260, -65))
  expect freed.roll().thuds.size > 250 and quick_forecast(freed) == freed.roll()
}

test "where stones jam, his shortcuts change no trial and no choice" {
  set_time_limit(120s)
  start = jammed(each(Jam.all))
  expect aimed(start) == plain_aim(start)
  for place in places_in_reach(start, quick_forecast(start)) {
    trial = with_chisel(start, place)
    (quick, whole) = (quick_forecast(trial), foreseen(trial.roll()))
    expect quick.cuts == whole.cuts and meters_short(quick).is_near(meters_short(whole), 1e-8)
  }
}

test "no chisel cuts beyond the places that he tries" (
  hill: Hill,
  ramps: List<(u8, u8)>,
  tips: List<(u8, u8)>,
) {
  set_time_limit(120s)
  start = scattered(hill, ramps, tips[..min(tips.size, hill.chisels - 1)])
  left_out = chisels_up_to(last_x, hill)[places_in_reach(start, quick_forecast(start)).size..]
  for place in left_out[..min(left_out.size, 4)] {
    expect not cutting(with_chisel(start, place)).has(place)
  }
}
