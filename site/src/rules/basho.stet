// A tournament: its results so far, what the wrestlers have seen of each other, and the career that
// led up to it.
import json { Json }
import ./career { Career, times_beaten }
import ./film { Film }
import ./habits { Habits, Reading }
import ./ranks { Banzuke, Rank }
import ./rival { Plan }
import ./roster { Rikishi, build_of, player, style_of }
import ./schedule { Pairing, Win }

pub data Sighting { rikishi: Rikishi, habits: Habits }
pub Sighting is Json

pub type Basho {
  pub readonly wins: List<Win> = [],
  // Each completed bout, even a tied one, adds a sighting of each man. The first are those that
  // are remembered from earlier tournaments.
  pub readonly sightings: List<Sighting> = [],
  // The length of the latest bout, which gives the rivals' timing some variety.
  latest_ticks: u16 = 0,
  // This tells it from one in an earlier career that had come to the very same point.
  restarts: Int = 0,
  // The ranks that they fight at, which stay as they are even once it's over.
  pub readonly banzuke: Banzuke = Banzuke(),
  // The player's record as it stood before the first day.
  earlier: Career = Career(),
}

pub Basho is Json

pub fn Basho.new() -> Basho { Basho {} }

pub fn Basho.number(self) -> Int { @earlier.finished.size + 1 }

// The new ranks and the record are worked out from the results each time, and saved only as the
// start of the next tournament. So nothing can enter a result in them twice, or leave one out.
pub fn Basho.latest_banzuke(self) -> Banzuke { @banzuke.after(@wins) }

pub fn Basho.career(self) -> Career { @earlier.including(@wins, @banzuke.place_of(player).rank) }

pub fn Basho.highest_rank(self) -> Rank {
  var highest = @latest_banzuke().place_of(player).rank
  for entry in @career().finished {
    if Int(entry.rank) > Int(highest) { highest = entry.rank }
  }

  highest
}

// The next tournament, which there isn't until this one has a champion.
pub fn Basho.following(self) -> Basho? {
  claim (result is none) == (schedule.champion(@wins) is none)
  claim if result is some(next) {
    next.number() == @number() + 1
      and next.wins.is_empty()
      and next.change_since(self) == some(:moved_on)
  }

  // It's fought at the ranks that this one gave, and starting it moves nobody again.
  claim if result is some(next) {
    next.banzuke == @banzuke.after(@wins) and next.latest_banzuke() == @latest_banzuke()
  }

  // Starting it changes nothing in the record, or in what anyone believes.
  claim if result is some(next) and next.career() returns now and @career() returns was {
    now.finished == was.finished
      and every rival: Rikishi { now.against(rival) == was.against(rival) }
  }

  claim if result is some(next) {
    every by: Rikishi {
      every of: Rikishi { next.reading(by, of) == @reading(by, of) }
    }
  }

  if schedule.champion(@wins) is none { return none }
  Basho {
    ..self,
    wins: [],
    sightings: still_remembered(@sightings),
    banzuke: @latest_banzuke(),
    earlier: @career(),
  }
}

// The rest are dropped, so that the save doesn't grow with them.
fn still_remembered(sightings: [Sighting]) -> List<Sighting> {
  claim every of: Rikishi {
    result.filter(it => it.rikishi == of) == latest_of(sightings, of)
  }

  var kept = List<Sighting>()
  for i, rikishi in Rikishi.all {
    invariant every of: Rikishi {
      kept.filter(it => it.rikishi == of)
        == (if Int(of) < i { latest_of(sightings, of) } else { [] })
    }

    kept.append(latest_of(sightings, rikishi))
  }

  kept
}

fn latest_of(sightings: [Sighting], rikishi: Rikishi) -> List<Sighting> {
  claim every sighting in result { sighting.rikishi == rikishi }

  seen = sightings.filter(it => it.rikishi == rikishi)
  seen[max(seen.size - roster.longest_memory, 0)..]
}

// The first tournament of a new career, to take this one's place.
pub fn Basho.restarted(self) -> Basho {
  claim result.wins.is_empty() and result.sightings.is_empty()
  claim result.banzuke == Banzuke() and result.earlier == Career()
  claim result.change_since(self) == some(:started_over)

  Basho { ..Basho(), restarts: @restarts + 1 }
}

pub type Change = moved_on | started_over

// What has become of a tournament that stood as `before`.
pub fn Basho.change_since(self, before: Basho) -> Change? {
  claim (result is none) == (self == before)

  if self == before { return none }

  // A save that was erased starts over too, but loses its count of restarts.
  is_further_on = (@number(), @sightings.size) >= (before.number(), before.sightings.size)
  if @restarts == before.restarts and is_further_on { :moved_on } else { :started_over }
}

pub fn Basho.next_pairing(self) -> Pairing? { schedule.next_pairing(@wins, @banzuke.lineup()) }

pub fn Basho.habits_of(self, rikishi: Rikishi) -> List<Habits> {
  @sightings.filter(it => it.rikishi == rikishi).map(it => it.habits)
}

pub fn Basho.reading(self, by: Rikishi, of: Rikishi) -> Reading {
  Reading.of(@habits_of(of), style_of(by).memory)
}

pub fn Basho.plan(self, by: Rikishi, against: Rikishi) -> Plan {
  style_of(by).plan(@reading(by, against), @latest_ticks)
}

// Enters a film as that of the next bout.
pub fn Basho.record(edit self, film: Film) {
  spec due = old @next_pairing()

  // Nothing is scored or studied until a bout is over.
  claim if film.verdict() is none or due is none { identical(self, old self) }

  claim @banzuke == old @banzuke and @earlier == old @earlier

  // All that's remembered of it is each man's habits, under his own name, and how long it lasted.
  claim if due is some(Pairing { east, west })
      and Habits.seen_in(film, :east) is some(of_east)
      and Habits.seen_in(film, :west) is some(of_west) {
    @sightings
        == old @sightings + [
          Sighting { rikishi: east, habits: of_east },
          Sighting { rikishi: west, habits: of_west },
        ]
      and @latest_ticks == film.frames.size - 1
  }

  // A tie scores nothing, and the same two men are up next.
  claim if film.verdict() is some(:tied) { @wins == old @wins and @next_pairing() == due }
  claim if due is some(Pairing { east, west }) and film.verdict() is some(:won(side)) {
    spec win = if side == :east {
      Win { winner: east, loser: west }
    } else {
      Win { winner: west, loser: east }
    }

    @wins == old @wins + [win]
  }

  Pairing { east, west } = @next_pairing() else return
  east_habits = Habits.seen_in(film, :east) else return
  west_habits = Habits.seen_in(film, :west) else return
  @sightings.push(Sighting { rikishi: east, habits: east_habits })
  @sightings.push(Sighting { rikishi: west, habits: west_habits })
  @latest_ticks = u16(film.now().tick())
  match film.verdict() {
    some(:won(:east)) => @wins.push(Win { winner: east, loser: west })
    some(:won(:west)) => @wins.push(Win { winner: west, loser: east })
    else => {}
  }
}

// A bout adds one win or loss to the record, against the man who was due. A tie adds nothing.
pub fn counts_once(basho: Basho, film: Film, rival: Rikishi) -> Bool {
  claim result

  var after = basho
  after.record(film)
  (was, now) = (basho.career().against(rival), after.career().against(rival))
  is_due = basho.next_pairing() == Pairing { east: player, west: rival }
  now.won == was.won + Int(is_due and film.verdict() == some(:won(:east)))
    and now.lost == was.lost + Int(is_due and film.verdict() == some(:won(:west)))
}

// Fights every bout up to the player's next one, by the same rules as his.
pub fn Basho.play_rivals(edit self) {
  claim terminates
  claim @next_pairing() is none or @next_pairing() is some(due) and due.east == player

  // No result is changed, and none of the player's bouts is fought for him.
  claim adds_only_rivals(old @wins, @wins)
  claim has_same_player_bouts(old @wins, @wins)
  claim @banzuke == old @banzuke and @earlier == old @earlier

  while @next_pairing() is some(pairing) and pairing.east != player {
    decreases schedule.most_bouts_left(@wins)

    spec before = @wins
    @settle(pairing)
    proof schedule.each_win_counts_down(before, @wins[before.size])
  }
}

spec fn has_same_player_bouts(before: [Win], after: [Win]) -> Bool {
  every rival: Rikishi {
    times_beaten(after, rival, player) == times_beaten(before, rival, player)
      and times_beaten(after, player, rival) == times_beaten(before, player, rival)
  }
}

spec fn adds_only_rivals(before: [Win], after: [Win]) -> Bool {
  after.size >= before.size
    and after[..before.size] == before
    and every i in before.size..after.size {
      after[i].winner != player and after[i].loser != player
    }
}

// Two rivals fight until one of them wins. Their bouts have no chance in them, so their plans could
// lead from tie to tie for ever. After `most_ties`, both drop them and fight in their usual way.
fn Basho.settle(edit self, pairing: Pairing, most_ties: Size = 5) {
  proved require @next_pairing() == pairing
  claim @wins == old @wins + [Win { winner: pairing.east, loser: pairing.west }]
    or @wins == old @wins + [Win { winner: pairing.west, loser: pairing.east }]
  claim @banzuke == old @banzuke and @earlier == old @earlier

  Pairing { east, west } = pairing
  for _ in 0..most_ties {
    film = rival.fight(Film(build_of(east), build_of(west)), @plan(east, west), @plan(west, east))
    @record(film)
    if film.verdict() is some(:won(_)) { return }
  }

  // This bout depends only on who the two are, and a test fights it for every pair.
  film = usual_bout(east, west)
  if film.verdict() is some(:tied) { panic("no two rivals tie in their usual way") }
  @record(film)
}

fn usual_bout(east: Rikishi, west: Rikishi) -> Film {
  rival.fight(
    Film(build_of(east), build_of(west)),
    style_of(east).usual_plan,
    style_of(west).usual_plan,
  )
}
