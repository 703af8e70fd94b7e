// The strip under the stage, which has whatever the player can do next.
import icons { Icon }
import ../controls
import ../replay
import ../contest { Contest }
import ../ringside
import ./key_guards
import ./timeline { Timeline }

pub view Deck(contest: Contest) {
  <div class="deck">
    match ringside.phase {
      :decided => <Hint/>
      :reviewing => {
        <Timeline film={contest.film} rival={contest.card.opponent}/>
        <div class="choices">
          <button class="primary" autofocus on.click={press_continue()}>"Continue"</button>
          <button class="ghost" on.click={replay.start()}>
            <Icon name={icons.rotate_ccw}/>"Replay"
          </button>
        </div>
      }
      :waiting => {
        <Hint/>
        <button class="primary" autofocus on.click={ringside.begin()}>"Fight"</button>
      }
      :crouching | :fighting => {
        <Hint/>
        <button class="ghost pause" on.click={ringside.pause()}>
          <Icon name={icons.pause}/>"Pause"
        </button>
        <SinkButton/>
        <ThrustButton/>
      }
      :paused => {
        <Hint/>
        <button class="primary" autofocus on.click={ringside.resume()}>"Resume"</button>
      }
    }
  </div>
}

fn press_continue() {
  ringside.move_on()
  key_guards.note_continue()
}

view Hint() {
  <ul class="hint">
    <li><b>"Point at him"</b>" to push, and through him to go all in."</li>
    <li><b>"Point to one side"</b>" to let him fall past you."</li>
    <li><b>"Hold Space"</b>" or Sink to grip, while breath lasts."</li>
    <li><b>"Press F"</b>" or Thrust to push harder, using breath."</li>
  </ul>
}

// The empty handler for moves makes the button keep the pointer, so that it hears it let go.
view SinkButton() {
  <button
    class="sink"
    aria-pressed={controls.is_sinking}
    on.pointerdown={controls.set_button(true)}
    on.pointermove={}
    on.pointerup={controls.set_button(false)}
    on.pointercancel={controls.set_button(false)}
    on.contextmenu={event.prevent_default()}
  >
    <Icon name={icons.chevrons_down}/>"Sink"
  </button>
}

// It acts as it goes down, since a tap makes no click while other fingers are on the screen. A
// click with no count comes from a keyboard or a screen reader. It's dimmed without being
// `disabled`, which would lose it the focus in the middle of a bout.
view ThrustButton() {
  <button
    class="thrust"
    aria-disabled={not ringside.can_thrust}
    on.pointerdown={if event.button == 0 { ringside.thrust() }}
    on.click={if event.click_count == 0 { ringside.thrust() }}
    on.keydown={key_guards.thrust_key_down(event)}
    on.contextmenu={event.prevent_default()}
  >
    <Icon name={icons.hand}/>"Thrust"
  </button>
}
