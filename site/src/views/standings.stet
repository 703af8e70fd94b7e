// The table of results. As on a real sumo sheet, a white star is a win and a black one a loss.
import fields
import extra/data_table
import ../rules/ranks { Banzuke }
import ../rules/roster { Rikishi }
import ../rules/schedule { Win }
import ../words { capitalized, place_name, subject }
import ./name { Name }

data Standing { rikishi: Rikishi, name: Text, stars: Text, wins: Int, losses: Int }
Standing is fields.Fields

pub view Standings(wins: List<Win>, banzuke: Banzuke) {
  live columns = [
    data_table.column("name", "Wrestler", sortable: false, width: 128),
    data_table.column("stars", "Day by day", sortable: false, width: 130),
    data_table.column("wins", "Won–lost", sortable: false, width: 76, numeric: true),
  ]
  live rows = Rikishi.all.map(rikishi => standing_of(wins, rikishi)).sorted_by(row => -row.wins)
  live table = data_table.table(@rows, row => row.name, @columns, is_paged: false)

  <section class="standings">
    <data_table.Table table={@table} label="Standings" cards={false}>
      view cell(row, field) {
        match field {
          "name" => {
            <Name rikishi={row.rikishi}/>
            <small class="rank">{place_name(banzuke.place_of(row.rikishi))}</small>
          }
          "stars" => <Stars stars={schedule.stars_of(wins, row.rikishi)}/>
          else => "{row.wins}–{row.losses}"
        }
      }
    </data_table.Table>
    for i, win in schedule.playoff(wins) key i {
      <p class="playoff">"Playoff: {subject(win.winner)} beat {subject(win.loser)}."</p>
    }
  </section>
}

fn standing_of(wins: [Win], rikishi: Rikishi) -> Standing {
  stars = schedule.stars_of(wins, rikishi)
  score = schedule.score_of(wins, rikishi)
  name = capitalized(subject(rikishi))
  Standing { rikishi, name, stars: spelled(stars), wins: score, losses: stars.size - score }
}

fn spelled(stars: [Bool]) -> Text {
  if stars.is_empty() {
    "no bouts yet"
  } else {
    stars.map(won => if won { "won" } else { "lost" }).join(", ")
  }
}

view Stars(stars: List<Bool>) {
  <span class="stars" role="img" aria-label={spelled(stars)}>
    for day in 0..schedule.days {
      <span
        class={match stars.get(day) {
          some(true) => "won"
          some(false) => "lost"
          none => "to-come"
        }}
      ></span>
    }
  </span>
}
