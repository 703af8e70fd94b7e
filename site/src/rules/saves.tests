// Saves that are made up and not played for, for other tests to use.
import json
import ./basho { Basho, Sighting }
import ./career { Entry, Tally }
import ./habits { Habits }
import ./ranks { Place, Rank }
import ./rival { Opening }
import ./roster { Rikishi }
import ./schedule { Win }

// The text of a save. What's left out is as in a new career, and `places` and `tallies` are in the
// roster's order.
pub fn save_of(
  wins: List<Win> = [],
  sightings: List<Sighting> = [],
  latest_ticks: u16 = 0,
  restarts: Int = 0,
  places: List<Place> = Rank.all.map(rank => Place { rank }),
  finished: List<Entry> = [],
  tallies: List<Tally> = List.filled(8, Tally {}),
) -> Text {
  json.fill(
    `{"wins": ?, "sightings": ?, "latest_ticks": ?, "restarts": ?, "banzuke": {"places": ?}, "earlier": {"finished": ?, "tallies": ?}}`,
    wins,
    sightings,
    latest_ticks,
    restarts,
    places,
    finished,
    tallies,
  )
}

// He was seen to start a bout in this way.
pub fn seen(rikishi: Rikishi, opening: Opening, leaned_hard: Bool = false) -> Sighting {
  Sighting { rikishi, habits: Habits { opening, leaned_hard } }
}

test "a made-up save with nothing in it is a new career" {
  expect save_of() == json.encode(Basho())
}
