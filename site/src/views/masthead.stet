// The bar along the top of the page.
import icons { Icon }
import widgets/dialog
import widgets/tooltips
import ../commands
import ../ringside
import ../season
import ../sound
import ./help { Help }
import ./record { Record }

pub view Masthead() {
  <h1>"At the Edge of the Ring"</h1>
  if ringside.drill is none {
    <button disabled={ringside.is_at_stake} on.click={ringside.clear_for(:drive)}>
      "Practice"
    </button>
  } else {
    <button on.click={ringside.clear_for(none)}>"Tournament"</button>
  }
  <button class="ghost" aria-label="Career" on.click={commands.open_career()}>
    <Icon name={icons.trophy}/><span class="wide-only">"Career"</span>
  </button>
  <button class="ghost" aria-label="How to play" on.click={commands.perform(:help)}>
    <Icon name={icons.circle_question_mark}/><span class="wide-only">"How to play"</span>
  </button>
  <button
    class="ghost"
    aria-label="New career"
    disabled={season.is_new_career}
    on.click={commands.offer_new_career()}
  >
    <Icon name={icons.refresh_cw}/><span class="wide-only">"New career"</span>
  </button>
  <button
    class="ghost icon"
    data-tip="Sound"
    data-tip-keys="M"
    aria-label={if sound.is_muted { "Unmute" } else { "Mute" }}
    on.click={commands.perform(:mute)}
  >
    <Icon name={if sound.is_muted { icons.volume_x } else { icons.volume_2 }}/>
  </button>
  if commands.shows_help { <Help/> }
  if commands.shows_career { <Record basho={season.current}/> }
  <dialog.ConfirmDialog/>
  <tooltips.Tooltips/>
}
