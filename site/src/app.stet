// A sumo career, in which the player shifts a wrestler's weight with the pointer.
import widgets/dialog
import ./commands
import ./contest
import ./controls
import ./ringside
import ./rules/basho
import ./rules/film
import ./rules/rival
import ./season
import ./views/ceremony { Ceremony }
import ./views/deck { Deck }
import ./views/key_guards
import ./views/masthead { Masthead }
import ./views/sidebar { Sidebar }
import ./views/stage { Stage }

// No handler can play a bout by rules of its own, or make a rival's moves for him.
claim never uses film.Film.advance except [contest.Contest.advance, rival.fight]

// A career is never erased until the player has said yes to that.
claim before season.start_over() { dialog.confirm returned true }
claim never uses basho.Basho.restarted except [season.start_over]

view Page() {
  <div class="app dark" on.keydown={press_key(event)} on.keyup={release_key(event)}>
    <header><Masthead/></header>
    <main>
      if ringside.contest is some(contest) {
        <Stage contest={contest}/>
        <Deck contest={contest}/>
      } else if season.champion is some(champion) {
        <Ceremony champion={champion}/>
      }
    </main>
    <aside><Sidebar/></aside>
  </div>
}

fn press_key(event: KeyEvent) {
  key_guards.page_key_down(event)
  if controls.is_control(event) { controls.hold(event.key) } else { commands.press(event) }
}

fn release_key(event: KeyEvent) {
  key_guards.page_key_up(event)
  controls.release(event.key)
}
