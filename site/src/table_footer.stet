import fields
import extra/data_table

const usual_page_size = data_table.Query {}.page_size

// A short table needs no footer. A long one keeps it even when it's all on one page, since that's
// where the size of a page is chosen.
pub view TableFooter<T: fields.Fields + Owned + Copy>(table: data_table.table<T>) {
  if table.page_count > 1 or (table.total else 0) > usual_page_size {
    <data_table.Footer table={table}/>
  }
}
