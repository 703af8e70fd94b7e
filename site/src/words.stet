// The names and sentences that the page uses for things in the rules.
import ./rules/finish { Technique }
import ./rules/roster { Rikishi }

pub fn name_of(rikishi: Rikishi) -> Text { capitalized(rikishi.name) }

pub fn how(technique: Technique, winner: Str, loser: Str) -> Text {
  capitalized(match technique {
    :oshidashi => "{winner} pushed {loser} out of the ring."
    :okuridashi => "{winner} slipped aside and sent {loser} out."
    :isamiashi => "{winner} gave way, and {loser} ran on over the edge."
    :fumidashi => "{loser} stepped out with nobody pushing."
    :oshitaoshi => "{winner} knocked {loser} over backward."
    :hatakikomi => "{winner} gave way, and {loser} went down with nobody to lean on."
    :hikiotoshi => "{winner} gave ground, and {loser} pitched forward."
    :tsukite => "{loser} fell without being touched."
    :koshikudake => "{loser} collapsed on tired legs."
  })
}

// The player is spoken to, and everyone else is spoken of.
pub fn subject(rikishi: Rikishi) -> Text {
  if rikishi == roster.player { "you" } else { name_of(rikishi) }
}

pub fn capitalized(text: Str) -> Text { text[..1].upper_ascii() + text[1..] }
