// The end of the tournament, when the champion stands by the cup and the crowd throws its cushions.
import ../picture/frame
import ../picture/hall { Hall, Referee }
import ../picture/wrestlers { Champion }
import ../rules/roster { Rikishi, player }
import ../rules/schedule
import ../season
import ../words { name_of }

const cushion_count = 14

pub view Ceremony(champion: Rikishi) {
  <div class="ceremony">
    <svg viewBox={frame.view_box} role="img" aria-label="{name_of(champion)} with the cup">
      <Hall/>
      <g transform="translate(-170 20)"><Referee winner={:west}/></g>
      <g transform="translate(-20 50) scale(1.35)"><Champion who={champion}/></g>
      <Cup/>
      for i in 0..cushion_count {
        <g transform="translate({i * 47 - 310} 0)">
          <rect
            class="cushion"
            style.animation-delay="{i * 11 % cushion_count * -260}ms"
            x="-17"
            y="-12"
            width="34"
            height="24"
            rx="5"
          />
        </g>
      }
    </svg>
  </div>
  <div class="deck">
    <p>"Your rivals will remember what they've seen of you."</p>
    <button class="primary" autofocus on.click={season.start_next()}>"Next tournament"</button>
  </div>
}

view Cup() {
  <g class="cup" transform="translate(135 60)">
    <path class="plinth" d="M -30 0 v -20 h 60 v 20 Z"/>
    <path
      class="handles"
      d="M -26 -104 q -30 -6 -22 20 q 6 16 28 20 M 26 -104 q 30 -6 22 20 q -6 16 -28 20"
    />
    <path d="M -20 -20 q 16 -6 15 -28 q -27 -10 -25 -66 h 60 q 2 56 -25 66 q -1 22 15 28 Z"/>
    <circle class="crest" cy="-88" r="10"/>
  </g>
}

pub view Honors(champion: Rikishi) {
  live score = schedule.score_of(season.current.wins, player)

  <section class="paper" aria-label="Final result">
    <p class="eyebrow">"The tournament is over"</p>
    <h2>
      if champion == player { "You take the cup" } else { "{name_of(champion)} takes the cup" }
    </h2>
    <p>
      "You won {@score} and lost {schedule.days - @score}. "
      if @score == schedule.days {
        "That's zensho, a perfect record."
      } else if @score * 2 > schedule.days {
        "That's kachi-koshi, a winning record."
      } else {
        "That's make-koshi, a losing record. Try changing how you start."
      }
    </p>
  </section>
}
