import widgets/dialog
import widgets/shortcuts
import ../commands

pub view Help() {
  <dialog.Dialog aria-label="How to play" class="help" on.close={commands.close_help()}>
    <h2 tabindex="-1" autofocus>"How to play"</h2>
    <p>
      "You're in the blue belt. The first to step outside the straw, or to touch the clay with "
      "anything but his soles, loses. If both go on the same tick, the bout is fought again."
    </p>
    <h3>"Your weight follows the pointer"</h3>
    <p>
      "The further away you point, the harder you lean, and your feet shuffle to keep up. "
      "The arrow keys lean too, and with Shift they go all in."
    </p>
    <h3>"Sink for grip"</h3>
    <p>
      "You can only push as hard as your planted feet allow. Hold Space, the mouse button or Sink "
      "to get lower and grip better. It slows your feet and uses breath, and below half your "
      "breath you weaken. The straw at the edge gives you a last foothold."
    </p>
    <h3>"Thrust for a harder push"</h3>
    <p>
      "Press F or Thrust, and for half a second you push half as hard again, if your feet allow it. "
      "It costs a tenth of your breath, even if you aren't touching him or aren't pushing. You can "
      "thrust once every 1.5 seconds."
    </p>
    <h3>"A hard push needs someone to lean on"</h3>
    <p>
      "When a man's lean is red, the other is holding him up. Point to one side, and he may fall "
      "past you. If you see your rival's chest turn away, point back at yourself at once."
    </p>
    <h3>"They're watching"</h3>
    <p>
      "Rivals study completed bouts. At the start, a charge beats holding back, a sidestep beats a "
      "charge, and holding back is safe against a sidestep. Keep circling, and they'll learn to "
      "cut you off. Don't be predictable."
    </p>
    <h3>"Climb the ranks"</h3>
    <p>
      "Four wins in a tournament move you up, and six move you two steps. Fewer than four move you "
      "down, though an Ozeki gets one more chance, as kadoban. Take the cup as Ozeki, and you're "
      "Yokozuna for good."
    </p>
    <h3>"Keys"</h3>
    <shortcuts.Sheet commands={commands.all}/>
    <footer><button class="primary" on.click={commands.close_help()}>"Got it"</button></footer>
  </dialog.Dialog>
}
