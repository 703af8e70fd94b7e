// A chart of both men's balance through the bout, which is also the replay's slider.
import ../pace { seconds_at }
import ../replay
import ../rules/balance
import ../rules/bout { Bout, Side }
import ../rules/film { Film }
import ../rules/ring { cm }
import ../rules/roster { Rikishi }
import ../rules/wrestler { base_radius, tipping_lean }

// The chart's units are ticks across, and centimeters of sway down from the top.
const deepest_sway = 110
const most_points = 240

pub view Timeline(film: Film, rival: Rikishi) {
  <div class="timeline">
    <div class="legend">
      <b>"Balance"</b>
      <span class="key colors-aozora">"You"</span>
      <span class="key colors-{rival.name}">"Him"</span>
      <span class="wide-only">
        "In the green he stands firm. In the red, he can't stop by himself."
      </span>
      <span class="clock">"{seconds_at(replay.playhead)} s"</span>
    </div>
    <div class="chart">
      <Chart film={film} rival={rival}/>
      <input
        type="range"
        aria-label="Replay position"
        aria-valuetext="{seconds_at(replay.playhead)} seconds"
        min="0"
        max={replay.last_tick}
        value={replay.playhead}
        on.input={replay.seek(value)}
      />
    </div>
  </div>
}

view Chart(film: Film, rival: Rikishi) {
  <svg
    viewBox="0 -4 {replay.last_tick} {deepest_sway + 8}"
    preserveAspectRatio="none"
    aria-hidden="true"
  >
    <rect class="safe" y="-4" width={replay.last_tick} height={base_radius / cm + 4}/>
    <rect class="doomed" y={tipping_lean / cm} width={replay.last_tick} height={deepest_sway}/>
    <rect
      class="lost"
      x={replay.moment}
      y="-4"
      width={replay.last_tick - replay.moment}
      height={deepest_sway + 8}
    />
    <polyline class="colors-{rival.name}" points={trace_of(film.frames, :west)}/>
    <polyline class="colors-aozora" points={trace_of(film.frames, :east)}/>
  </svg>
}

fn trace_of(frames: [Bout], side: Side) -> Text {
  var points = List<Text>()
  for tick in 0..frames.size by frames.size.ceil_div(most_points) {
    // A man whose legs give out may fall with hardly any sway, but he still belongs in the red.
    least = if frames[tick].man(side).is_falling() { tipping_lean } else { 0 }
    sway = max(balance.sway(frames[tick], side).length(), least)
    points.push("{tick},{min(sway / cm, deepest_sway)}")
  }

  points.join(" ")
}
