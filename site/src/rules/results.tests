// Results that are made up and not fought, for other tests to use.
import ./ranks { Banzuke }
import ./roster { Rikishi }
import ./schedule { Pairing, Win }

// The seven days of a first tournament, in which `beats` says who wins.
pub fn seven_days(beats: fn(Rikishi, Rikishi) -> Bool) -> List<Win> {
  var wins = List<Win>()
  while wins.size < 28
      and schedule.next_pairing(wins, Banzuke().lineup()) is some(Pairing { east, west }) {
    (winner, loser) = if beats(east, west) { (east, west) } else { (west, east) }
    wins.push(Win { winner, loser })
  }

  wins
}

table victims_of(rikishi: Rikishi) -> List<Rikishi> {
  :aozora    => [:mochiyama, :inoshishi, :yanagi, :iwakabe, :kitsunebi, :kaminari, :shirotaka]
  :yanagi    => [:mochiyama, :inoshishi, :iwakabe, :kitsunebi, :kaminari, :shirotaka]
  :mochiyama => [:inoshishi, :iwakabe, :kitsunebi, :kaminari]
  :kitsunebi => [:inoshishi, :iwakabe, :kaminari]
  :kaminari  => [:inoshishi, :iwakabe, :shirotaka]
  :shirotaka => [:mochiyama, :inoshishi, :kitsunebi]
  :inoshishi => [:iwakabe]
  :iwakabe   => [:shirotaka]
}

// The player wins 7, Yanagi 6, Mochiyama 4, Kitsunebi, Kaminari and Shirotaka 3, and the others 1.
pub fn upsets() -> List<Win> { seven_days((one, other) => victims_of(one).has(other)) }

// Enough results to bring a tournament to the player's bout on this day. Who's due depends only on
// how many there are, and no rival's plan depends on them at all, so one will do for all four a
// day.
pub fn before_day(day: Int) -> List<Win> {
  List.filled((day - 1) * 4, Win { winner: :yanagi, loser: :iwakabe })
}
