// The ceremony's table of each man's old and new rank, with the highest first.
import fields
import extra/data_table
import ../rules/ranks { Banzuke }
import ../rules/roster { Rikishi }
import ../words { place_name }
import ./name { Name }

data Move { rikishi: Rikishi, was: Text, now: Text, steps: Int }
Move is fields.Fields

pub view Promotions(before: Banzuke, after: Banzuke) {
  live columns = [
    data_table.column("rikishi", "Wrestler", sortable: false, width: 108),
    data_table.column("was", "Old rank", sortable: false, width: 106),
    data_table.column("now", "New rank", sortable: false, width: 120),
  ]
  live order = Rikishi.all.sorted_by(rikishi => -Int(after.place_of(rikishi).rank))
  live rows = @order.map(rikishi => move_of(rikishi, before, after))
  live table = data_table.table(@rows, row => row.rikishi.name, @columns, is_paged: false)

  <section class="promotions">
    <data_table.Table table={@table} label="New ranks" cards={false}>
      view cell(row, field) {
        match field {
          "rikishi" => <Name rikishi={row.rikishi}/>
          "was" => <span class="was">{row.was}</span>
          else => <span class="now" class.up={row.steps > 0} class.down={row.steps < 0}>
            {row.now}
          </span>
        }
      }
    </data_table.Table>
  </section>
}

fn move_of(rikishi: Rikishi, before: Banzuke, after: Banzuke) -> Move {
  (was, now) = (before.place_of(rikishi), after.place_of(rikishi))
  Move { rikishi, was: place_name(was), now: place_name(now), steps: Int(now.rank) - Int(was.rank) }
}
