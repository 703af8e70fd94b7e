// The gauges at the top of the stage. A rival can't see the player's breath, so the player isn't
// shown his.
import ../rules/bout { Bout }
import ../rules/roster { Rikishi }
import ../rules/stance { full_breath }
import ../rules/wrestler { Poise, Wrestler, tipping_lean }
import ../words

pub view Meters(bout: Bout, poises: (Poise, Poise), rival: Rikishi) {
  <div class="meters">
    <Plate who={roster.player} man={bout.east} poise={poises.0}>
      <Gauge
        label="Your breath"
        word="Breath"
        percent={bout.east.stance.breath * 100 / full_breath}
      />
    </Plate>
    if bout.east.lean_limit() < tipping_lean { <p class="weary">"Legs are giving out"</p> }
    <Plate who={rival} man={bout.west} poise={poises.1}></Plate>
  </div>
}

view Plate(who: Rikishi, man: Wrestler, poise: Poise, children: view()) {
  live is_player = who == roster.player

  // The gauge is full at the lean that would topple him.
  live lean = min(man.lean().length() * 100 / max(man.lean_limit(), 1), 100)

  <div class="plate colors-{who.name}">
    <b>
      if @is_player { "You" } else { {words.name_of(who)} }
    </b>
    <div class={poise.name}>
      <Gauge label={if @is_player { "Your lean" } else { "His lean" }} word="Lean" percent={@lean}/>
    </div>
    children()
  </div>
}

view Gauge(label: Str, word: Str, percent: Int) {
  <div class="gauge" role="meter" aria-label={label} aria-valuenow={percent}>
    <span>{word}</span>
    <span class="track"><span class="fill" style.width="{percent}%"></span></span>
  </div>
}
