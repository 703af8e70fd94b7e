// The tournament that's under way and the career behind it, which are kept in the browser.
import storage
import ./rules/basho { Basho, Change }
import ./rules/film { Film }
import ./rules/roster { Rikishi }
import ./rules/schedule

live saved = storage.slot("basho", Basho())

// A save only ever stops at the player's turn, but one that was changed by hand may not.
pub live current: Basho = caught_up(@saved.value)
pub live champion: Rikishi? = schedule.champion(@current.wins)

pub live is_new_career =
  @current.number() == 1 and @current.wins.is_empty() and @current.sightings.is_empty()

// Why this tab's latest tournament bout didn't count. It's none if it did.
pub var overtaken_by: Change? = none

fn caught_up(take basho: Basho) -> Basho {
  var played = basho
  played.play_rivals()
  played
}

// `before` is the tournament as it stood when the bout began. If another tab has changed it since,
// the film isn't that of the next bout, and doesn't count.
pub action record(film: Film, before: Basho) {
  queue if running

  @overtaken_by = @current.change_since(before)
  if @overtaken_by is not none { return }

  // The rest of the day's bouts take a moment to fight, so this lets the verdict be shown first.
  // Another tab may get in meanwhile.
  await sleep(50ms)
  var after = before
  after.record(film)
  @overtaken_by = save_step(before, caught_up(after))
}

// If another tab has got there first, this one only catches up with it.
pub fn start_next() {
  if @current.following() is some(next) { _ = save_step(@current, next) }
}

// Saves `after` only if the newest save is still `before`, and otherwise says what became of that.
fn save_step(before: Basho, after: Basho) -> Change? {
  @saved.change(it => {
    change = caught_up(it).change_since(before)
    if change is none { it = after }
    change
  })
}

pub fn start_over() { @saved.set(@current.restarted()) }
