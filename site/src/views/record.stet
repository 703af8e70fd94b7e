// The dialog that "Career" opens.
import fields
import icons { Icon }
import extra/data_table
import widgets/dialog
import ../commands
import ../rules/basho { Basho }
import ../rules/career { Career, Entry }
import ../rules/roster { Rikishi }
import ../rules/schedule
import ../words { rank_name }
import ./name { Name }

pub view Record(basho: Basho) {
  live career = basho.career()

  <dialog.Dialog aria-label="Your career" class="record" on.close={commands.close_career()}>
    <header>
      <h2 tabindex="-1" autofocus>"Your career"</h2>
      <button class="ghost icon" aria-label="Close" on.click={commands.close_career()}>
        <Icon name={icons.x}/>
      </button>
    </header>
    <dl class="totals">
      <div><dt>"Cups"</dt><dd>"{@career.cups()}"</dd></div>
      <div><dt>"Highest rank"</dt><dd>{rank_name(basho.highest_rank())}</dd></div>
    </dl>
    <h3>"Against each rival"</h3>
    <Tallies career={@career}/>
    <h3>"Finished tournaments"</h3>
    if @career.finished.is_empty() {
      <p class="muted">"No finished tournament yet."</p>
    } else {
      <Tournaments finished={@career.finished}/>
    }
  </dialog.Dialog>
}

view Tallies(career: Career) {
  <dl class="tallies">
    for rival in Rikishi.all[1..] {
      tally = career.against(rival)
      <div><dt><Name rikishi={rival}/></dt><dd>"{tally.won}–{tally.lost}"</dd></div>
    }
  </dl>
}

data Line { number: Text, rank: Text, record: Text, champion: Rikishi }
Line is fields.Fields

view Tournaments(finished: List<Entry>) {
  live columns = [
    data_table.column("number", "No.", sortable: false, width: 48),
    data_table.column("rank", "Rank", sortable: false, width: 112),
    data_table.column("record", "Record", sortable: false, width: 56),
    data_table.column("champion", "Champion", sortable: false, width: 104),
  ]
  live rows = List.filled_by(finished.size, i => line_for(finished[i], i + 1)).reversed()
  live table = data_table.table(@rows, row => row.number, @columns, is_paged: false)

  <div class="tournaments">
    <data_table.Table
      table={@table}
      label="Finished tournaments"
      cards={false}
      style.max-height="18rem"
    >
      view cell(row, field) {
        if field == "champion" {
          <Name rikishi={row.champion}/>
        } else {
          "{@table.cell_text(row, field)}"
        }
      }
    </data_table.Table>
  </div>
}

fn line_for(entry: Entry, number: Int) -> Line {
  record = "{entry.wins}–{schedule.days - entry.wins}"
  Line { number: "{number}", rank: rank_name(entry.rank), record, champion: entry.champion }
}
