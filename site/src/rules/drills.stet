// Practice bouts, each of which teaches one thing. They aren't scored, and no rival watches them.
import ./rival { Plan }
import ./roster { Rikishi }

pub table Drill | title: Str       | partner: Rikishi {
  drive         | "Drive him out"  | :mochiyama
  give_way      | "Give way"       | :inoshishi
  keep_feet     | "Keep your feet" | :yanagi
}

pub table advice_for(drill: Drill) -> Str {
  :drive     => "Point through him and hold Space. Keep the pointer beyond him as he goes back."
  :give_way  => "He's too heavy to stop. When his lean turns red, point well above or below yourself."
  :keep_feet => "He'll drop you if your lean stays red. Hold Space, and point at him but not through him."
}

pub fn Drill.plan(self) -> Plan {
  passive = Plan { opening: :meet, effort: 350, drive_ticks: 0, pause_ticks: 9000, reaction: 60 }
  match self {
    :drive => passive
    :give_way => Plan { ..passive, opening: :charge, effort: 900 }
    :keep_feet => Plan { ..passive, effort: 450, patience: 40, reaction: 36 }
  }
}

pub fn Drill.following(self) -> Drill? { Drill.all.get(Int(self) + 1) }
