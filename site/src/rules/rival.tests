import ./finish { Finish }
import ./roster { Rikishi }
import ./scripted { Script, against_rival, average, charge }

const steady = Plan { opening: :meet, effort: 600, drive_ticks: 60, pause_ticks: 100, reaction: 30 }
const reckless = Plan { ..steady, opening: :charge, drive_ticks: 1000, reaction: 50 }

test "a rival pushes out a man who just stands there" {
  expect against_rival(:stand, steady).verdict() == some(:won(:west))
}

test "a rival who opens with a sidestep drops a man who charges" {
  bout = against_rival(charge, Plan { ..steady, opening: :sidestep }).now()
  expect bout.east.has_touched_down() and bout.tick() < 200
}

test "a rival gives way once he has been leaned on for long enough" {
  expect against_rival(charge, steady).verdict() == some(:won(:east))
  expect against_rival(charge, Plan { ..steady, patience: 40 }).now().east.has_touched_down()
}

test "a slow rival falls for a sidestep that a quick one survives" {
  sidestep: Script = :sidestep(1000, 150)
  expect against_rival(sidestep, reckless).now().west.has_touched_down()
  expect not against_rival(sidestep, Plan { ..reckless, reaction: 10 }).now().west.is_falling()
}

test "a rival can't answer a sidestep before he has had time to see it" {
  var pushed = Film(average, average), dodged = Film(average, average)
  var one = Rival(Plan { ..reckless, reaction: 20 }), other = copy one
  var first_recovery: Int? = none
  for tick in 0..200 {
    pushed.advance(charge.intent(pushed.now(), :east), one.decide(pushed, :west))
    dodged.advance(
      Script.sidestep(1000, 150).intent(dodged.now(), :east),
      other.decide(dodged, :west),
    )
    if one.tactic != other.tactic and first_recovery is none { first_recovery = tick }
  }

  // The twist takes eight ticks to show, and he takes twenty more to see it.
  expect first_recovery == 178
}

test "two rivals fight to a verdict" {
  expect fight(Film(average, average), reckless, steady).verdict() == some(:won(:east))
}

test "in a long bout between rivals, each decides for himself, and neither side has an advantage" {
  (light, heavy) = (roster.build_of(:kitsunebi), roster.build_of(:shirotaka))
  (sly, patient) = (roster.style_of(:kitsunebi).usual_plan, roster.style_of(:shirotaka).usual_plan)
  var by_hand = Film(light, heavy), east = Rival(sly), west = Rival(patient)
  while by_hand.verdict() is none {
    (one, other) = (east.decide(by_hand, :east), west.decide(by_hand, :west))
    by_hand.advance(one, other)
  }

  expect by_hand.now().tick() > 2500
  expect fight(Film(light, heavy), sly, patient) == by_hand
  swapped = fight(Film(heavy, light), patient, sly).now()
  expect swapped.tick() == by_hand.now().tick()
  expect swapped.east.position == by_hand.now().west.position.reversed()
  expect swapped.west.position == by_hand.now().east.position.reversed()
}

fn stalking_plan(rikishi: Rikishi) -> Plan {
  Plan { ..roster.style_of(rikishi).usual_plan, opening: :meet, is_stalking: true }
}

test "a stalker keeps his feet against a man who goes round him, and beats him" {
  (rikishi, hand) = (each(Rikishi.all[1..]), each(Hand.all))
  film = scripted.circling(hand, stalking_plan(rikishi), roster.build_of(rikishi))
  expect film.verdict() == some(:won(:west)) and not film.now().west.is_falling()
  expect film.now().tick() < 2000
}

test "a stalker still comes for a man who just stands there, and pushes him out" {
  rikishi = each(Rikishi.all[1..])
  bout = against_rival(:stand, stalking_plan(rikishi), build: roster.build_of(rikishi)).now()
  expect bout.east.has_stepped_out() and bout.tick() < 500
}

test "a stalker doesn't pitch after a man who backs away" {
  plan = Plan { ..stalking_plan(:inoshishi), opening: :charge }
  (script, boar) = (Script.go_straight(-620, false), roster.build_of(:inoshishi))
  expect against_rival(script, Plan { ..plan, is_stalking: false }, build: boar)
    .now().west
    .is_falling()
  expect not against_rival(script, plan, build: boar).now().west.is_falling()
}

test "a single sidestep drops even a stalker, once a push has drawn him all in" {
  bout = against_rival(:sidestep(1000, 250), Plan { ..reckless, is_stalking: true }).now()
  expect bout.west.has_touched_down()
}

test "in 600 drawn bouts, a rival wins by a sidestep only if he chose to make one" {
  set_time_limit(120s)
  var credits = 0
  for seed in 0..600 {
    (plan, build) = scripted.drawn_rival(seed)
    var film = Film(average, build), rival = Rival(plan), has_chosen = false
    while film.verdict() is none {
      film.advance(Script.random_keys(seed).intent(film.now(), :east), rival.decide(film, :west))
      if rival.tactic is :give_way(_) { has_chosen = true }
    }

    if Finish.of(film) is some(finish) and finish.credits_sidestep_to(:west) {
      expect has_chosen
      credits += 1
    }
  }

  expect credits > 20
}

// One number that depends on both men's place, push and breath on every tick, against every rival.
fn fingerprint(script: Script) -> Int {
  var hash = 0
  for rival in Rikishi.all[1..] {
    film = against_rival(script, roster.style_of(rival).usual_plan, build: roster.build_of(rival))
    for bout in film.frames {
      for side in Side.all {
        man = bout.man(side)
        for n in [man.position.x, man.position.y, man.push.x, man.push.y, man.stance.breath] {
          hash = (hash * 31 + n).floor_mod(1_000_000_007)
        }
      }
    }
  }

  hash
}

test "every tick of six scripts against each of the seven rivals matches its recorded fingerprint" {
  scripts: List<Script> = [
    :stand,
    charge,
    :push(400, true),
    :back_away,
    :swerve(600, false),
    :sidestep(800, 125),
  ]
  expect scripts.map(fingerprint)
    == [191308558, 828276221, 862982449, 630601006, 646046695, 334786035]
}
