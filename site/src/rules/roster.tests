import ./film { Film }
import ./habits { Habits }

fn plan_against(rikishi: Rikishi, watched: [Habits]) -> Plan {
  style_of(rikishi).plan(Reading.of(watched, style_of(rikishi).memory), 0)
}

test "with nothing to study, a rival fights in his usual way" (rikishi: Rikishi) {
  expect plan_against(rikishi, []) == style_of(rikishi).usual_plan
}

test "a rival answers the opening that he expects" {
  expect plan_against(:yanagi, [Habits { opening: :charge }]).opening == :sidestep
  expect plan_against(:yanagi, [Habits { opening: :meet }]).opening == :charge
  expect plan_against(:inoshishi, [Habits { opening: :sidestep }]).opening == :meet
  expect plan_against(:iwakabe, [Habits { opening: :charge }]).opening == :charge
}

test "a rival gives way sooner to a man who leans, and drives less against one who gives way" {
  expect plan_against(:yanagi, [Habits { opening: :meet, leaned_hard: true }]).patience == 35
  expect plan_against(:shirotaka, [Habits { opening: :meet, gave_way: true }]).drive_ticks == 80
}

test "a rival is seen to open in the way that he planned to" {
  rikishi = each(Rikishi.all)
  opening = each(Opening.all)
  plan = Plan { ..style_of(rikishi).usual_plan, opening }
  film = rival.fight(Film(build_of(player), build_of(rikishi)), style_of(player).usual_plan, plan)
  expect Habits.seen_in(film, :west)?.opening == opening
}

test "a rival who believes that a man keeps away stalks him, and holds back at the start" {
  circled = Habits { opening: :meet, kept_away: true }
  expect plan_against(:inoshishi, [circled])
    == Plan { ..style_of(:inoshishi).usual_plan, opening: :meet, is_stalking: true }
  expect plan_against(:kitsunebi, [Habits { ..circled, opening: :charge }]).opening == :meet
  expect not plan_against(:yanagi, [circled, Habits { opening: :meet }]).is_stalking
}
