// One request may read all of the fonts or all of the languages, so the catalog's size is limited.
// Each check follows the write, in its transaction, which a failure rolls back.
import error
import sql { Row }
import server/db { Tx }
import server/row
import ./access { Fonts, Languages }

data Usage is Row { count: Int, bytes: Int }

fn Usage.keep_within(self, quota: Usage) {
  if @count > quota.count or @bytes > quota.bytes {
    fail error.conflict(
      "The catalog has room for {quota.count} of these, and {quota.bytes} bytes.",
      code: "catalog_full",
    )
  }
}

pub fn check_fonts(edit tx: Tx, rows: sql.Rows<Fonts>) {
  used = tx.one<Usage>("select count(*), coalesce(sum(bytes), 0) as bytes from {rows}")
  row.required(used).keep_within(Usage { count: 10_000, bytes: 64 << 20 })
}

pub fn check_languages(edit tx: Tx, rows: sql.Rows<Languages>) {
  used = tx.one<Usage>("select count(*), coalesce(sum(bytes), 0) as bytes from {rows}")
  row.required(used).keep_within(Usage { count: 2_000, bytes: 4 << 20 })
}
