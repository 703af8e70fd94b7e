// The eight wrestlers, and how each one turns what he has studied into a plan.
import json { Json }
import ./habits { Reading }
import ./rival { Opening, Plan }
import ./stance { Build }
import ./vector { Share }

// The player comes first, and then his rivals in the order that he first meets them.
pub type Rikishi =
  | aozora
  | mochiyama
  | inoshishi
  | yanagi
  | iwakabe
  | kitsunebi
  | kaminari
  | shirotaka

pub Rikishi is Json

pub const player = Rikishi.aozora

pub table build_of(rikishi: Rikishi) -> Build {
  :aozora    => Build { mass: 150 }
  :mochiyama => Build { mass: 132, quickness: 96, stamina: 70 }
  :inoshishi => Build { mass: 172, quickness: 96, stamina: 100 }
  :yanagi    => Build { mass: 122, quickness: 120 }
  :iwakabe   => Build { mass: 196, quickness: 96, stamina: 70 }
  :kitsunebi => Build { mass: 142, quickness: 110, stamina: 110 }
  :kaminari  => Build { mass: 168, stamina: 90 }
  :shirotaka => Build { mass: 166, quickness: 105, stamina: 105 }
}

// `memory` is how many of an opponent's bouts he studies, and `usual_plan` is how he fights when
// those tell him nothing.
pub data Style { memory: Size, usual_plan: Plan }

pub fn Style.never_gives_way(self) -> Bool { @usual_plan.patience is none }

fn style(
  memory: Size,
  opening: Opening,
  effort: Share,
  drive: Size,
  pause: Size,
  patience: Size?,
  reaction: Size,
) -> Style {
  Style {
    memory,
    usual_plan: Plan {
      opening,
      effort,
      drive_ticks: drive,
      pause_ticks: pause,
      patience,
      reaction,
    },
  }
}

// The player's row is never used to fight, since he makes his own choices.
pub table style_of(rikishi: Rikishi) -> Style {
  :aozora or :mochiyama => style(1, :meet, 480, drive: 60, pause: 190, patience: none, reaction: 60)
  :inoshishi            => style(1, :charge, 750, drive: 260, pause: 50, patience: none, reaction: 55)
  :yanagi               => style(2, :meet, 600, drive: 50, pause: 140, patience: 70, reaction: 36)
  :iwakabe              => style(3, :meet, 520, drive: 110, pause: 150, patience: none, reaction: 44)
  :kitsunebi            => style(1, :sidestep, 600, drive: 80, pause: 100, patience: 80, reaction: 30)
  :kaminari             => style(3, :charge, 620, drive: 130, pause: 80, patience: 170, reaction: 28)
  :shirotaka            => style(6, :meet, 680, drive: 120, pause: 80, patience: 100, reaction: 22)
}

pub const longest_memory: Size = 6

claim every rikishi: Rikishi { style_of(rikishi).memory <= longest_memory }

// Other claims depend on who these are, so they're named here apart from their plans.
claim every rikishi: Rikishi {
  style_of(rikishi).never_gives_way() == (rikishi is :aozora | :mochiyama | :inoshishi | :iwakabe)
}

// A charge flattens a careful start, a sidestep drops a charge, and care exposes a sidestep. A man
// who never gives way can only answer a charge with another.
table answer_to(expected: Opening, never_gives_way: Bool) -> Opening {
  :meet     | _     => :charge
  :charge   | false => :sidestep
  :charge   | true  => :charge
  :sidestep | _     => :meet
}

pub fn Style.answer(self, expected: Opening) -> Opening { answer_to(expected, @never_gives_way()) }

// `whim` is any number from the completed bouts. It varies the timing and the side of a sidestep,
// so that those can't be learned by heart.
pub fn Style.plan(self, reading: Reading, whim: Size) -> Plan {
  claim if reading.keeps_away {
    result.is_stalking and result.opening == :meet
  } else {
    not result.is_stalking
  }

  var plan = @usual_plan
  if reading.opening is some(expected) { plan.opening = @answer(expected) }

  // He neither charges at a man who won't be there, nor steps aside from him.
  plan.is_stalking = reading.keeps_away
  if plan.is_stalking { plan.opening = :meet }

  // Against a man who gives way, he pushes in short bursts. A man who leans is soon let through.
  if reading.gives_way { plan.drive_ticks = plan.drive_ticks * 2 / 3 }
  plan.patience =
    plan.patience.map(ticks => (if reading.leans_hard { ticks / 2 } else { ticks }) + whim % 37)
  plan.pause_ticks += whim % 41
  plan.favorite_side = if whim % 2 == 0 { :left } else { :right }
  plan
}
