// A table of talks that have changed places.
import fields
import extra/data_table
import ../../share/whereabouts { in_words }
import ../../src/changes { Change }
import ./days { whereabouts_name }
import ./every_row { EveryRow }

data ChangeRow { id: Text, title: Text, speaker: Text, from: Text, to: Text }

ChangeRow is fields.Fields

const columns = [
  data_table.column("title", "Talk", sortable: false, cell_class: "wrap"),
  data_table.column("speaker", "Speaker", sortable: false, cell_class: "wrap"),
  data_table.column("from", "From", sortable: false, cell_class: "wrap"),
  data_table.column("to", "To", sortable: false, cell_class: "wrap"),
]

// `mark` is drawn after each title, and is given the talk's id.
pub view ChangeTable(changes: List<Change>, label: Str, mark: view(Text) = view(_) {}) {
  live rows = changes.map(row_for)
  live table = data_table.table(@rows, row => row.id, columns, is_paged: false)

  <data_table.Table table={@table} label={label} class="changes">
    view body() {
      <EveryRow table={@table}>
        view cell(change, field) {
          if field == "title" {
            "{change.title} "
            mark(change.id)
          } else {
            {@table.cell_text(change, field)}
          }
        }
      </EveryRow>
    }
  </data_table.Table>
}

fn row_for(change: Change) -> ChangeRow {
  ChangeRow {
    id: change.talk_id,
    title: change.title,
    speaker: change.speaker,
    from: in_words(change.from, whereabouts_name),
    to: change.to.in_words(whereabouts_name),
  }
}
