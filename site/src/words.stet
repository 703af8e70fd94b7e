// The names and sentences that the page uses for things in the rules.
import ./rules/roster { Rikishi }

pub fn name_of(rikishi: Rikishi) -> Text { rikishi.name[..1].upper_ascii() + rikishi.name[1..] }

expect name_of(:kitsunebi) == "Kitsunebi"
