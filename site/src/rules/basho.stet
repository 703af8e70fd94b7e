// A tournament: its results so far, and what the wrestlers have seen of each other in it.
import json { Json }
import ./film { Film }
import ./habits { Habits, Reading }
import ./ranks { Banzuke }
import ./rival { Plan }
import ./roster { Rikishi, build_of, player, style_of }
import ./schedule { Pairing, Win }

pub data Sighting { rikishi: Rikishi, habits: Habits }
pub Sighting is Json

pub type Basho {
  pub readonly wins: List<Win> = [],
  // Each completed bout, even a tied one, adds a sighting of each man.
  pub readonly sightings: List<Sighting> = [],
  // The length of the latest bout, which gives the rivals' timing some variety.
  latest_ticks: u16 = 0,
  // This tells it from an earlier tournament that had come to the very same point.
  restarts: Int = 0,
  // The ranks that they fight at, which stay as they are even once it's over.
  pub readonly banzuke: Banzuke = Banzuke(),
}

pub Basho is Json

pub fn Basho.new() -> Basho { Basho {} }

// A new tournament to take this one's place.
pub fn Basho.restarted(self) -> Basho {
  claim result.wins.is_empty() and result.sightings.is_empty()
  claim result.change_since(self) == some(:started_over)

  Basho { ..Basho(), restarts: @restarts + 1 }
}

pub type Change = moved_on | started_over

// What has become of a tournament that stood as `before`.
pub fn Basho.change_since(self, before: Basho) -> Change? {
  claim (result is none) == (self == before)

  if self == before { return none }

  // A save that was erased starts over too, but loses its count of restarts.
  is_same_one = @restarts == before.restarts and @sightings.size >= before.sightings.size
  if is_same_one { :moved_on } else { :started_over }
}

pub fn Basho.next_pairing(self) -> Pairing? { schedule.next_pairing(@wins, @banzuke.lineup()) }

pub fn Basho.habits_of(self, rikishi: Rikishi) -> List<Habits> {
  @sightings.filter(it => it.rikishi == rikishi).map(it => it.habits)
}

pub fn Basho.reading(self, by: Rikishi, of: Rikishi) -> Reading {
  Reading.of(@habits_of(of), style_of(by).memory)
}

pub fn Basho.plan(self, by: Rikishi, against: Rikishi) -> Plan {
  style_of(by).plan(@reading(by, against), @latest_ticks)
}

// Enters a film as that of the next bout.
pub fn Basho.record(edit self, film: Film) {
  spec due = old @next_pairing()

  // Nothing is scored or studied until a bout is over.
  claim if film.verdict() is none or due is none { identical(self, old self) }

  // All that's remembered of it is each man's habits, under his own name, and how long it lasted.
  claim if due is some(Pairing { east, west })
      and Habits.seen_in(film, :east) is some(of_east)
      and Habits.seen_in(film, :west) is some(of_west) {
    @sightings
        == old @sightings + [
          Sighting { rikishi: east, habits: of_east },
          Sighting { rikishi: west, habits: of_west },
        ]
      and @latest_ticks == film.frames.size - 1
  }

  // A tie scores nothing, and the same two men are up next.
  claim if film.verdict() is some(:tied) { @wins == old @wins and @next_pairing() == due }
  claim if due is some(Pairing { east, west }) and film.verdict() is some(:won(side)) {
    spec win = if side == :east {
      Win { winner: east, loser: west }
    } else {
      Win { winner: west, loser: east }
    }

    @wins == old @wins + [win]
  }

  Pairing { east, west } = @next_pairing() else return
  east_habits = Habits.seen_in(film, :east) else return
  west_habits = Habits.seen_in(film, :west) else return
  @sightings.push(Sighting { rikishi: east, habits: east_habits })
  @sightings.push(Sighting { rikishi: west, habits: west_habits })
  @latest_ticks = u16(film.now().tick())
  match film.verdict() {
    some(:won(:east)) => @wins.push(Win { winner: east, loser: west })
    some(:won(:west)) => @wins.push(Win { winner: west, loser: east })
    else => {}
  }
}

// Fights every bout up to the player's next one, by the same rules as his.
pub fn Basho.play_rivals(edit self) {
  claim terminates
  claim @next_pairing() is none or @next_pairing() is some(due) and due.east == player

  // No result is changed, and none of the player's bouts is fought for him.
  claim adds_only_rivals(old @wins, @wins)

  while @next_pairing() is some(pairing) and pairing.east != player {
    decreases schedule.most_bouts_left(@wins)

    spec before = @wins
    @settle(pairing)
    proof schedule.each_win_counts_down(before, @wins[before.size])
  }
}

spec fn adds_only_rivals(before: [Win], after: [Win]) -> Bool {
  after.size >= before.size
    and after[..before.size] == before
    and every i in before.size..after.size {
      after[i].winner != player and after[i].loser != player
    }
}

// Two rivals fight until one of them wins. Their bouts have no chance in them, so their plans could
// lead from tie to tie for ever. After `most_ties`, both drop them and fight in their usual way.
fn Basho.settle(edit self, pairing: Pairing, most_ties: Size = 5) {
  proved require @next_pairing() == pairing
  claim @wins == old @wins + [Win { winner: pairing.east, loser: pairing.west }]
    or @wins == old @wins + [Win { winner: pairing.west, loser: pairing.east }]

  Pairing { east, west } = pairing
  for _ in 0..most_ties {
    film = rival.fight(Film(build_of(east), build_of(west)), @plan(east, west), @plan(west, east))
    @record(film)
    if film.verdict() is some(:won(_)) { return }
  }

  // This bout depends only on who the two are, and a test fights it for every pair.
  film = usual_bout(east, west)
  if film.verdict() is some(:tied) { panic("no two rivals tie in their usual way") }
  @record(film)
}

fn usual_bout(east: Rikishi, west: Rikishi) -> Film {
  rival.fight(Film(build_of(east), build_of(west)), style_of(east).habit, style_of(west).habit)
}
