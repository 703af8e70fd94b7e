// The names and sentences that the page uses for things in the rules.
import ./rules/basho { Change }
import ./rules/ranks { Place, Rank }
import ./rules/rival { Opening }
import ./rules/roster { Rikishi }
import ./rules/technique { Technique }

pub fn name_of(rikishi: Rikishi) -> Text { capitalized(rikishi.name) }

// "Maegashira 4" for maegashira_4.
pub fn rank_name(rank: Rank) -> Text { capitalized(rank.name.replace("_", " ")) }

pub fn place_name(place: Place) -> Text {
  if place.is_kadoban { "{rank_name(place.rank)}, kadoban" } else { rank_name(place.rank) }
}

pub fn how(technique: Technique, winner: Str, loser: Str) -> Text {
  capitalized(match technique {
    :oshidashi => "{winner} pushed {loser} out of the ring."
    :okuridashi => "{winner} slipped aside and sent {loser} out."
    :isamiashi => "{winner} gave way, and {loser} ran on over the edge."
    :fumidashi => "{loser} stepped out with nobody pushing."
    :oshitaoshi => "{winner} knocked {loser} over backward."
    :hatakikomi => "{winner} gave way, and {loser} went down with nobody to lean on."
    :hikiotoshi => "{winner} gave ground, and {loser} pitched forward."
    :tsukihiza => "{loser} overreached and fell."
    :tsukite => "{loser} fell with nobody near."
    :koshikudake => "{loser} collapsed on tired legs."
  })
}

// The player is spoken to, and everyone else is spoken of.
pub fn subject(rikishi: Rikishi) -> Text {
  if rikishi == roster.player { "you" } else { name_of(rikishi) }
}

pub fn capitalized(text: Str) -> Text { text[..1].upper_ascii() + text[1..] }

pub table past_tense(opening: Opening) -> Str {
  :charge   => "charged"
  :meet     => "held back"
  :sidestep => "sidestepped"
}

pub table what_happened(change: Change) -> Str {
  :moved_on     => "moved on"
  :started_over => "was started over"
}

pub table title_of(rikishi: Rikishi) -> Str {
  :aozora    => "Blue Sky"
  :mochiyama => "Rice Cake Mountain"
  :inoshishi => "The Wild Boar"
  :yanagi    => "The Willow"
  :iwakabe   => "The Rock Wall"
  :kitsunebi => "Foxfire"
  :kaminari  => "Thunder"
  :shirotaka => "The White Hawk"
}

pub table sketch_of(rikishi: Rikishi) -> Str {
  :aozora    => "A newcomer, with everything to prove."
  :mochiyama => "Soft, cheerful and slow to react. He never gives way, so lean on him all you like."
  :inoshishi => "You won't outpush him. But once he's moving, he's the last to know that you've gone."
  :yanagi    => "Light enough to shove around, and he knows it. Lean too hard, and he won't be there."
  :iwakabe   => "The heaviest man here. He never gives way, and he's short of breath."
  :kitsunebi => "Quick and sly. He remembers only your last bout, and has an answer to it."
  :kaminari  => "He drives in long bursts, and gives way just when you've stopped expecting it."
  :shirotaka => "The grand champion. He sees a sidestep coming, so wear him down or use the edge."
}

// A man whose notes say so is one of those whom Contest never credits with a sidestep.
claim every rikishi: Rikishi {
  if sketch_of(rikishi).contains("never gives way") { roster.style_of(rikishi).never_gives_way() }
}
