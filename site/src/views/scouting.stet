// Before a bout: who the rival is, what he has been doing, and what he has seen of the player.
import ../ringside
import ../rules/basho { Basho }
import ../rules/habits { Reading }
import ../rules/roster { Rikishi, build_of, player }
import ../rules/schedule
import ../season
import ../words

pub view Scouting(rival: Rikishi, basho: Basho) {
  live openings = basho.habits_of(rival).map(it => words.past_tense(it.opening))
  live tally = basho.career().against(rival)

  <section class="paper colors-{rival.name}" aria-label="Next bout">
    <header>
      <p class="eyebrow">
        if schedule.day_after(basho.wins) is some(day) {
          "Day {day} of {schedule.days}"
        } else {
          "Playoff"
        }
      </p>
      <p class="tournament">"Tournament {basho.number()}"</p>
    </header>
    <hgroup>
      <h2><span class="swatch"></span>{words.name_of(rival)}</h2>
      <p>"{words.title_of(rival)} · {build_of(rival).mass} kg to your {build_of(player).mass}"</p>
    </hgroup>
    <p class="billing">
      "He's "<b>{words.place_name(basho.banzuke.place_of(rival))}</b>". "
      "You're "<b>{words.place_name(basho.banzuke.place_of(player))}</b>", "
      "and "<b>"{@tally.won}–{@tally.lost}"</b>" against him."
    </p>
    <p>{words.sketch_of(rival)}</p>
    <dl>
      if not @openings.is_empty() {
        <dt>"His last starts"</dt>
        <dd>"{words.capitalized(@openings[max(@openings.size - 3, 0)..].join(", "))}."</dd>
      }
      <dt>"What he has on you"</dt>
      <dd>{notes_in(basho.reading(rival, player))}</dd>
    </dl>
    if season.is_new_career and ringside.phase == :waiting {
      <p>
        "New to the ring? "
        <button class="link" on.click={ringside.clear_for(:drive)}>
          "Try three short drills first."
        </button>
      </p>
    }
  </section>
}

fn notes_in(reading: Reading) -> Text {
  if reading.bouts == 0 {
    return "Nothing yet, but every rival will be watching this bout."
  }

  var notes: List<Text> = [
    match reading.opening {
      some(opening) => "you {words.past_tense(opening)} at the start"
      none => "your starts were mixed"
    },
  ]

  if reading.leans_hard { notes.push("you lean hard") }
  if reading.gives_way { notes.push("you give way") }
  if reading.keeps_away { notes.push("you keep away") }
  watched = if reading.bouts == 1 { "bout" } else { "{reading.bouts} bouts" }
  "From your last {watched}: {notes.join(", ")}."
}
