// Thuds, the ring of a chisel, and the miller's bell.
import browser
import storage
import ./rules/run { Run }

live muted = storage.slot("knocking-off-the-corners.muted", false)
pub live is_on = not @muted.value

var audio: AudioContext? = none

pub fn toggle() { @muted.set(@is_on) }

// A browser allows sound only after a click or a key press, so this is called from one.
pub fn wake() {
  if @audio is none and window.supports("AudioContext") { @audio = AudioContext() }
}

pub fn play_between(run: Run, from: F64, to: F64) {
  thuds = run.thuds.filter(thud => from < thud.time <= to and thud.force > 0.1)
  if thuds.map(thud => thud.force).max() is some(force) {
    tone(130.0 - 12.0 * min(force, 5.0), min(0.06 + 0.08 * force, 0.4), 0.16)
  }

  // The smaller the chip, the higher it rings.
  if run.cuts.first_where(cut => from < cut.frame.time <= to) is some(cut) {
    pitch = 2100.0 - 70.0 * F64(cut.kilograms).sqrt()
    tone(pitch, 0.09, 0.35)
    tone(pitch * 2.76, 0.04, 0.15)
  }
}

// The bell rings a note higher for each star.
pub fn ring_bell(stars: Int) {
  for i, pitch in [523.25, 659.25, 783.99, 1046.5] {
    if i <= stars { tone(pitch, 0.12, 1.2, delay: 0.14 * F64(i)) }
  }
}

fn tone(frequency: F64, loudness: F64, seconds: F64, delay: F64 = 0.0) {
  if not @is_on { return }
  Speaker.play(frequency, loudness, seconds, delay)
}

// It's a port so that a test can hear what's played.
pub port Speaker {
  play(frequency: F64, loudness: F64, seconds: F64, delay: F64)
}

pub data WebAudio {}

pub WebAudio is Speaker {
  fn play(self, frequency: F64, loudness: F64, seconds: F64, delay: F64) {
    context = sound.audio else return
    start = context.current_time + delay
    source = OscillatorNode(context, frequency: frequency, type: :triangle)
    volume = GainNode(context)
    volume.gain.set_value_at_time(loudness, start)
    volume.gain.exponential_ramp_to_value_at_time(0.001, start + seconds)
    source.connect(volume)
    volume.connect(context.destination)
    source.start(start)
    source.stop(start + seconds)
  }
}
