// The slow replay's commentary and its timeline.
import ../playback
import ../rules/replay { reading }
import ../words
import ../workshop

live cuts_so_far = workshop.run.cuts_by(playback.time).size

pub view Commentary() {
  <h2>"Slow replay"</h2>
  <p>{words.commentary(workshop.run, @cuts_so_far)}</p>
  <div class="cuts">
    for i, cut in workshop.run.cuts key i {
      <button
        class="small"
        aria-label="Show cut {i + 1}"
        aria-pressed={i + 1 == @cuts_so_far}
        on.click={playback.pause_at(cut.frame.time)}
      >
        {words.loss(cut)}
      </button>
    }
  </div>
  <Gauge/>
}

// It changes in every frame, which is too often to be read aloud.
view Gauge() {
  live now = reading(workshop.run, playback.time)

  <div class="gauge" aria-live="off" class.onward={@now.status.is_going_well}>
    <strong>{@now.status.label}</strong>
    if not @now.status.is_over {
      <span>"Spin {@now.spin.to_fixed(1)}, needs {@now.needed.to_fixed(1)}"</span>
    }
    <div class="track">
      <div class="spin" style.width="{percent(@now.spin)}%"></div>
      if not @now.status.is_over {
        <div class="needed" style.left="{percent(@now.needed)}%"></div>
      }
    </div>
  </div>
}

fn percent(spin: F64) -> F64 { min(spin / 8.0, 1.0) * 100.0 }

pub view Timeline() {
  live duration = workshop.run.duration()
  live thousandths = (playback.time / @duration * 1000.0).round().to_int_clamped(0, 1000)

  <input
    type="range"
    aria-label="Moment in the replay"
    min="0"
    max="1000"
    value={@thousandths}
    on.input={playback.pause_at(F64(value) / 1000.0 * @duration)}
  />
}
