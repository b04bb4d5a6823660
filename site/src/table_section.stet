// A table under its own heading, as the lists of proposals and of charges are.
import fields
import extra/data_table
import extra/data_table { Column }

// This draws nothing, not even its heading, if there are no rows. `cell` is given a row and the
// name of a column's field.
pub view TableSection<T: fields.Fields + Owned + Copy>(
  heading: Str,
  rows: List<T>,
  id_of: fn(T) -> Text,
  columns: [Column],
  cell: view(T, Text),
) {
  // A phone has a control for sorting if any column is sortable, and one row has no use for that.
  live shown =
    columns.map(column => Column { ..column, sortable: column.sortable and rows.size > 1 })
  live table = data_table.table(rows, id_of, @shown)

  if rows.is_empty() { return }
  <section>
    <h2>{heading}</h2>
    <data_table.Table table={@table} label={heading}>
      // Passing `cell` straight to the Table passes check, but `stet build` refuses it.
      view body() {
        <data_table.Rows table={@table}>
          view row(index, row) {
            <data_table.TableRow table={@table} index={index} row={row} cell={cell}/>
          }
        </data_table.Rows>
      }
    </data_table.Table>
    if @table.page_count > 1 { <data_table.Footer table={@table}/> }
  </section>
}
