import test_tabs { becomes_true }
import ./helpers { headline, open_game, set_four_chisels }

type Silence {}

Silence is Speaker {
  fn play(self, _frequency: F64, _loudness: F64, _seconds: F64, _delay: F64) {}
}

test "a roll is heard cut by cut, and not at all once it's muted"
    with test_tabs, Speaker = Silence {} {
  set_time_limit(120s)
  is_muted = each(false, true)
  tab = open_game()
  set_four_chisels(tab)
  if is_muted { tab.click("Mute") }
  tab.set_frame_rate(10)
  tab.click("Tip the block")
  expect becomes_true(20s, () => headline(tab) == "859 kg delivered")
  pitches = Speaker.play.calls.map(call => call.args.frequency)
  if is_muted {
    expect pitches.is_empty()
    return
  }

  // There are low thuds, a ring for each of the four cuts, and two notes of the bell for one star.
  expect pitches.any(pitch => pitch < 130.0)
  expect pitches.count(pitch => 1000.0 < pitch <= 2100.0) == 4
  expect pitches[pitches.size - 2..] == [523.25, 659.25]
}
