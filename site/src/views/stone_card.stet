// The block as it began, with the chips that it has lost, and what it weighs.
import ../art/block { daub }
import ../playback
import ../rules/run { Cut, stone_after }
import ../rules/vector { Vector }
import ../workshop
import ./stars { Stars }

live cuts: List<Cut> = if playback.phase == :adjusting {
  workshop.forecast.cuts
} else {
  workshop.run.cuts_by(playback.time)
}

live stone = stone_after(@cuts)
live is_unsure = workshop.tags.any(tag => tag is some(:too_far))

pub view StoneCard() {
  <aside class="stone-card" aria-label="The stone">
    <svg viewBox="-54 -54 108 108" aria-hidden="true">
      for i, cut in @cuts key i {
        <polygon
          class="chip-off"
          points={svg_points(cut.chip, cut.chip_center() * 0.16)}
          fill={daub(cut.chip[1])}
        />
      }
      <polygon class="rest" points={svg_points(@stone.corners, Vector {})}/>
      <circle r="6" fill="#5d5148"/>
      for i, corner in @stone.corners key i {
        <circle cx={corner.x} cy={corner.y} r="3" fill={daub(corner)}/>
      }
    </svg>
    <div>
      <p class="weight">"{@stone.kilograms()} kg"</p>
      <p class="sides">
        "{@stone.sides()} sides"
        if playback.phase == :adjusting {
          if @is_unsure { ", so far" } else { ", as planned" }
        }
      </p>
    </div>
    <ul class="goals">
      <li><Stars count={1}/>"Arrive"</li>
      <li><Stars count={2}/>"{workshop.hill.silver} kg"</li>
      <li><Stars count={3}/>"{workshop.hill.gold} kg"</li>
      if workshop.best is some(best) {
        <li class="best"><small>"Your best"</small>"{best.kilograms} kg"</li>
      }
    </ul>
  </aside>
}

fn svg_points(shape: [Vector], offset: Vector) -> Text {
  shape
    .map(point => "{(point.x + offset.x).to_fixed(1)},{(point.y + offset.y).to_fixed(1)}")
    .join(" ")
}
