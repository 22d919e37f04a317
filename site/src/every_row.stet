// The body of a data table that has to be there whole.
import fields
import extra/data_table

// Left to itself, a table draws only the rows in view, and the others can't be searched or printed.
pub view EveryRow<T: fields.Fields + Owned + Copy>(
  table: data_table.table<T>,
  cell: view(T, Text) = view(record, field) { {table.cell_text(record, field)} },
) {
  for index, row in table.page key row.id {
    <data_table.TableRow table={table} index={index} row={row} cell={cell}/>
  }
}
