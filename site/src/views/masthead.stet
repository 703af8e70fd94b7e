// The bar along the top of the page.
import ../ringside

pub view Masthead() {
  <h1>"At the Edge of the Ring"</h1>
  if ringside.drill is none {
    <button disabled={ringside.is_at_stake} on.click={ringside.clear_for(:drive)}>
      "Practice"
    </button>
  } else {
    <button on.click={ringside.clear_for(none)}>"Tournament"</button>
  }
}
