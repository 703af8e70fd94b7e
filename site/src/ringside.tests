import test_tabs { css }
import ./playing { open_page, waits_for }
import ./rules/film { Film }
import ./rules/rival { Rival }
import ./rules/roster { build_of, player, style_of }
import ./rules/vector { Vector }
import ./rules/wrestler { Intent }

with test_tabs

test "a long bout on the page ends on the very tick that the rules alone give" {
  set_time_limit(120s)
  is_sinking = each(false, true)
  var played = Film(build_of(player), build_of(:mochiyama))
  var opponent = Rival(style_of(:mochiyama).usual_plan)
  while played.verdict() is none {
    played.advance(Intent { lean: Vector { x: 620 }, is_sinking }, opponent.decide(played, :west))
  }

  expect played.now().tick() > 600

  tab = open_page()
  tab.click("Fight")
  tab.key_down("right")
  if is_sinking { tab.key_down("space") }
  expect waits_for(tab, "Continue")
  expect tab.texts(css("h2")) == ["You beat Mochiyama"]
  expect tab.attribute("Replay position", "max") == "{played.now().tick()}"
}
