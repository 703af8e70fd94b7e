// A man's name, after the color of his belt.
import ../rules/roster { Rikishi, player }
import ../words { capitalized, subject }

pub view Name(rikishi: Rikishi) {
  <span class="name colors-{rikishi.name}" class.you={rikishi == player}>
    {capitalized(subject(rikishi))}
  </span>
}
