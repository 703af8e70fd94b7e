// The end of the tournament, when the champion stands by the cup and the crowd throws its cushions.
import ../picture/frame
import ../picture/hall { Hall, Referee }
import ../picture/wrestlers { Champion }
import ../rules/ranks { Place }
import ../rules/roster { Rikishi, player }
import ../rules/schedule
import ../season
import ../words { name_of, rank_name }
import ./key_guards

const cushion_count = 14

live old_place = season.current.banzuke.place_of(player)
live new_place = season.current.latest_banzuke().place_of(player)
live is_new_yokozuna = @new_place.rank == :yokozuna and @old_place.rank != :yokozuna

pub view Ceremony(champion: Rikishi) {
  <div class="ceremony" class.grand={@is_new_yokozuna}>
    <svg viewBox={frame.view_box} role="img" aria-label="{name_of(champion)} with the cup">
      <Hall/>
      <g transform="translate(-170 20)"><Referee winner={:west}/></g>
      <g transform="translate(-20 50) scale(1.35)">
        if @is_new_yokozuna { <Rays/> }
        <Champion who={champion}/>
        if @is_new_yokozuna { <Rope/> }
      </g>
      <Cup/>
      for i in 0..cushion_count {
        <g transform="translate({i * 47 - 310} 0)">
          <rect
            class="cushion"
            style.animation-delay="{i * 11 % cushion_count * -260}ms"
            x="-17"
            y="-12"
            width="34"
            height="24"
            rx="5"
          />
        </g>
      }
    </svg>
    if @is_new_yokozuna { <p class="banner" role="status">"You are Yokozuna"</p> }
  </div>
  <div class="deck">
    <p>"Your rivals will remember what they've seen of you."</p>
    <NextButton/>
  </div>
}

view NextButton() {
  live guard = key_guards.fresh_keys_only()

  <button
    class="primary"
    autofocus
    on.keydown={@guard.key_down(event)}
    on.keyup={@guard.key_up(event)}
    on.click={season.start_next()}
  >
    "Next tournament"
  </button>
}

view Rays() {
  <g class="rays" transform="translate(0 -85)">
    for i in 0..18 {
      <path transform="rotate({i * 20})" d="M 0 0 L -50 -600 h 100 Z"/>
    }
  </g>
}

// The white rope that only a Yokozuna wears, with its zigzags of paper.
view Rope() {
  waist = "M -33 -66 q 33 24 66 0"

  <g class="rope">
    for i in -2..=2 {
      <path
        class="streamer"
        transform="translate({i * 12} {-50 - i * i * 2})"
        d="M -3 0 h 6 v 8 h 3 v 8 h -3 v 9 h -6 v -10 h 3 v -6 h -3 Z"
      />
    }
    <path class="edge" d={waist}/>
    <path class="hemp" d={waist}/>
    <path class="twists" d={waist}/>
  </g>
}

view Cup() {
  <g class="cup" transform="translate(135 60)">
    <path class="plinth" d="M -30 0 v -20 h 60 v 20 Z"/>
    <path
      class="handles"
      d="M -26 -104 q -30 -6 -22 20 q 6 16 28 20 M 26 -104 q 30 -6 22 20 q -6 16 -28 20"
    />
    <path d="M -20 -20 q 16 -6 15 -28 q -27 -10 -25 -66 h 60 q 2 56 -25 66 q -1 22 15 28 Z"/>
    <circle class="crest" cy="-88" r="10"/>
  </g>
}

pub view Honors(champion: Rikishi) {
  live score = schedule.score_of(season.current.wins, player)

  <section class="paper" aria-label="Final result">
    <p class="eyebrow">"The tournament is over"</p>
    <h2>
      if champion == player { "You take the cup" } else { "{name_of(champion)} takes the cup" }
    </h2>
    <p>
      "You won {@score} and lost {schedule.days - @score}. "
      if @score == schedule.days {
        "That's zensho, a perfect record."
      } else if @score * 2 > schedule.days {
        "That's kachi-koshi, a winning record."
      } else {
        "That's make-koshi, a losing record. Try changing how you start."
      }
    </p>
    <p class="promotion">{news_of(@old_place, @new_place)}</p>
  </section>
}

fn news_of(was: Place, now: Place) -> Text {
  rank = rank_name(now.rank)
  if now.is_kadoban {
    return "You stay Ozeki, but kadoban. Another losing record means Sekiwake."
  }

  if now.rank == was.rank {
    return if was.is_kadoban { "You stay Ozeki, no longer kadoban." } else { "You stay {rank}." }
  }

  if now.rank == :yokozuna {
    return "You rise to Yokozuna, the highest rank, and it's yours for good."
  }

  if Int(now.rank) > Int(was.rank) { "You rise to {rank}." } else { "You drop to {rank}." }
}
