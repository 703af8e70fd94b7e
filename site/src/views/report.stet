// What happened in the bout that has just ended.
import ../pace { seconds_at }
import ../replay
import ../contest { Contest }
import ../ringside
import ../rules/balance { Spell }
import ../rules/basho { Change }
import ../rules/finish { Finish }
import ../rules/roster { player, style_of }
import ../season
import ../words { capitalized, name_of, subject }

pub view Report(contest: Contest, finish: Finish) {
  live rival = contest.card.opponent
  live loser = subject(if finish.beaten == :east { player } else { @rival })
  live winner = subject(if finish.beaten == :east { @rival } else { player })
  live end = seconds_at(replay.last_tick)
  live overtaken_by = if contest.card.occasion is :tournament(_) {
    season.overtaken_by
  } else {
    none
  }

  <section class="paper" aria-label="Result">
    if contest.film.verdict() is some(:tied) {
      <p class="eyebrow">"Torinaoshi · {@end} s"</p>
      <h2>"A tie"</h2>
      if @overtaken_by is some(change) {
        <Uncounted change={change}/>
        <p>"You were both beaten on the same tick."</p>
      } else {
        <p>"You were both beaten on the same tick, so the bout is fought again."</p>
      }
    } else {
      <p class="eyebrow">"{capitalized(finish.technique.name)} · {@end} s"</p>
      <h2>"{capitalized(@winner)} beat {@loser}"</h2>
      if @overtaken_by is some(change) { <Uncounted change={change}/> }
      <p>{words.how(finish.technique, @winner, @loser)}</p>
    }
    <p class="moment">
      if finish.spell is some(Spell { moment, recovery }) {
        "{capitalized(@loser)} went off balance at "
        <button class="link" on.click={replay.seek(moment)}>"{seconds_at(moment)} s"</button>
        match (recovery, finish.beaten) {
          (none, _) => ", and never got it back."
          (some(_), :east) => ", and steadied yourself too late."
          (some(_), :west) => ", and steadied himself too late."
        }
      } else {
        "{capitalized(@loser)} stayed in balance, but ran out of ring."
      }
    </p>
    if contest.card.occasion is :tournament(basho)
        and basho.reading(@rival, player).opening is some(expected)
        and style_of(@rival).answer(expected) == contest.card.plan.opening {
      <p>
        "You had mostly {words.past_tense(expected)} at the start of the bouts he studied, "
        "so he {words.past_tense(contest.card.plan.opening)}."
      </p>
    }
    if contest.card.plan.is_stalking {
      <p>
        "He had seen you keep away, so he came to cut you off instead of throwing himself after you."
      </p>
    }
  </section>
}

view Uncounted(change: Change) {
  <p class="uncounted" role="alert">
    <b>"This bout doesn't count,"</b>
    " because the tournament {words.what_happened(change)} in another tab after it began."
  </p>
}
