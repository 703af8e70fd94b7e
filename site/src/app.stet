// A sumo career, in which the player shifts a wrestler's weight with the pointer.
import widgets/dialog
import ./commands
import ./contest
import ./controls
import ./ringside
import ./rules/basho
import ./rules/film
import ./rules/rival
import ./season
import ./views/ceremony { Ceremony }
import ./views/deck { Deck }
import ./views/masthead { Masthead }
import ./views/sidebar { Sidebar }
import ./views/stage { Stage }

// No handler can play a bout by rules of its own, or make a rival's moves for him.
claim never uses film.Film.advance except [contest.Contest.advance, rival.fight]

// A career is never erased until the player has said yes to that.
claim before season.start_over() { dialog.confirm returned true }
claim never uses basho.Basho.restarted except [season.start_over]

view Page() {
  <div class="app dark" on.keydown={press_key(event)} on.keyup={release_key(event)}>
    <header><Masthead/></header>
    <main>
      if ringside.contest is some(contest) {
        <Stage contest={contest}/>
        <Deck contest={contest}/>
      } else if season.champion is some(champion) {
        <Ceremony champion={champion}/>
      }
    </main>
    <aside><Sidebar/></aside>
  </div>
}

fn press_key(event: KeyEvent) {
  // A Mac never reports a key that's let go while Command is down.
  if event.meta or not controls.is_control(event.key) { return commands.press(event) }

  // A key that's still down when a bout ends mustn't press the button that comes up next.
  if ringside.is_under_way or event.key == " " and event.repeat { event.prevent_default() }
  controls.hold(event.key)
}

fn release_key(event: KeyEvent) {
  // A browser clicks the focused button as Space is let go, even if it's the mouse that holds it
  // down. In a bout, Space only sinks.
  if ringside.is_under_way and event.key == " " { event.prevent_default() }
  controls.release(event.key)
}
