// The dialog that lists every town's best.
import fields
import extra/data_table { column }
import widgets/dialog
import ./records { Record }
import ./scoreboard { Laurel }
import ./stored_marks
import ./stored_records
import ./town { TownId }

data Row { id: TownId, town: Text, best: Text, added: Text, mark: Text, has_laurel: Bool }
Row is fields.Fields

pub view RecordsDialog(on.choose: Record, on.close) {
  live bests = stored_records.known.in_order()
  live table = data_table.table(@bests.map(row_of), row => row.town, columns(), is_paged: false)

  // Another tab may have set some since this one last looked.
  task read_records { stored_records.read_all() }

  // The marks take far longer than the older bests, and would keep those waiting for a thread.
  task find_marks {
    run while stored_records.outdated.is_empty()
    restart on @bests.size

    for id, _ in stored_records.known.bests { stored_marks.read_or_work_out(id) }
  }

  fn choose(id: TownId) {
    on.choose(stored_records.known.bests.get(id) else panic("a best is never lost"))
  }

  <dialog.Dialog class="records" aria-label="Records" on.close={on.close()}>
    <h2 tabindex="-1" autofocus>"Records"</h2>
    if not stored_records.outdated.is_empty() {
      <p>"Some older bests are being tried again, and will be listed in a moment."</p>
    } else if @bests.is_empty() {
      <p>"There are none yet. Face the blizzard, and this town's best will be kept here."</p>
    }
    if not @bests.is_empty() {
      <p>"Choose a town to open it on the pipes and the fire of its best."</p>
      <data_table.Table table={@table} label="Each town's best">
        view cell(row, field) {
          if field == "town" {
            <button class="link row-link" on.click={choose(row.id)}>{row.town}</button>
            if row.has_laurel { " " <Laurel/> }
          } else {
            "{@table.cell_text(row, field)}"
          }
        }
      </data_table.Table>
    }
    <footer><button class="primary" on.click={on.close()}>"Back to town"</button></footer>
  </dialog.Dialog>
}

fn columns() -> List<data_table.Column> {
  [
    column("town", "Town", sortable: false, width: 200),
    column("best", "Best", sortable: false),
    column("added", "Heat added", sortable: false, width: 110),
    column("mark", "Keeper's mark", sortable: false),
  ]
}

fn row_of(record: Record) -> Row {
  (id, score) = (record.id(), record.score())
  Row {
    id,
    town: "Town {id.seed}, {id.shape.name}",
    best: score.describe(),
    added: score.added.with_commas(),
    mark: stored_marks.describe(id),
    has_laurel: stored_marks.earns_laurel(id, score),
  }
}
