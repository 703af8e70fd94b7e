// The tournament that's under way, which is kept in the browser.
import storage
import ./rules/basho { Basho, Change }
import ./rules/film { Film }
import ./rules/roster { Rikishi }
import ./rules/schedule

live saved = storage.slot("basho", Basho())

// A save only ever stops at the player's turn, but one that was changed by hand may not.
pub live current: Basho = caught_up(@saved.value)
pub live champion: Rikishi? = schedule.champion(@current.wins)

// Why this tab's latest tournament bout didn't count. It's none if it did.
pub var overtaken_by: Change? = none

fn caught_up(take basho: Basho) -> Basho {
  var played = basho
  played.play_rivals()
  played
}

// `before` is the tournament as it stood when the bout began. If another tab has changed it since,
// the film isn't that of the next bout, and doesn't count.
pub action record(film: Film, before: Basho) {
  queue if running

  @overtaken_by = @current.change_since(before)
  if @overtaken_by is not none { return }

  // The rest of the day's bouts take a moment to fight, so this lets the verdict be shown first.
  // Another tab may get in meanwhile.
  await sleep(50ms)
  @overtaken_by = @current.change_since(before)
  if @overtaken_by is not none { return }
  var after = before
  after.record(film)
  @saved.set(caught_up(after))
}

pub fn start_over() { @saved.set(@current.restarted()) }
