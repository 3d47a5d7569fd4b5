// The lemmas behind the claims in survey.stet.
part of survey

proof fn sorting_keeps_origins(sheet: Sheet, known: [Row], unknown: [Row]) {
  require is_permutation(known, sheet.rows.filter(row => not row.origin.is_unknown()))
  require is_permutation(unknown, sheet.rows.filter(row => row.origin.is_unknown()))

  spec sherd_rows = sheet.rows.filter(row => not is_fragment(row.origin))
  spec fragment_rows = sheet.rows.filter(row => is_fragment(row.origin))
  claim is_permutation(unknown.map(row => row.sample), fragment_rows.map(row => row.sample))
  claim is_permutation(known, sherd_rows)
  claim every key: Text {
    is_permutation(sherds_with(key, known), sherds_with(key, sherd_rows))
  }

  claim every a in known {
    every b in unknown { a.sample.name != b.sample.name }
  }
}

// No two rows have the same name, so there are no ties for the file's order to break.
proof fn one_order_by_name(a: Sheet, b: Sheet, is_kept: fn(Row) -> Bool) {
  require is_permutation(a.rows.filter(is_kept), b.rows.filter(is_kept))

  claim identical(by_name(a.rows.filter(is_kept)), by_name(b.rows.filter(is_kept)))

  spec x = by_name(a.rows.filter(is_kept))
  spec y = by_name(b.rows.filter(is_kept))
  prove a.rows.filter(is_kept).all_distinct(row => row.sample.name)
  permutation_transitive(x, a.rows.filter(is_kept), b.rows.filter(is_kept))
  permutation_transitive(x, b.rows.filter(is_kept), y)
  permutation_distinct(x, a.rows.filter(is_kept), row => row.sample.name)
  permutation_distinct(x, y, row => row.sample.name)
  permutation_sorted(x, y, (p, q) => p.sample.name < q.sample.name)
}

proof fn picking_keeps_order(key: Text, rows: [Row]) {
  require rows.strictly_sorted((a, b) => a.sample.name < b.sample.name)

  claim sherds_with(key, rows).strictly_sorted((a, b) => a.name < b.name)

  spec picked = rows.filter(row => row.origin.key == key)
  prove picked.strictly_sorted((a, b) => a.sample.name < b.sample.name)
}

proof fn sherds_go_by_name(sheet: Sheet, index: Int) {
  require 0 <= index < Survey.of(sheet).groups.size

  spec group = Survey.of(sheet).groups[index]
  claim group.sherds.strictly_sorted((a, b) => a.name < b.name)

  spec rows = sheet.rows.filter(row => not row.origin.is_unknown())
  prove rows.all_distinct(row => row.sample.name)
  names_rise(rows)
  picking_keeps_order(group.key, by_name(rows))
}

proof fn names_rise(rows: List<Row>) {
  require rows.all_distinct(row => row.sample.name)

  claim by_name(rows).strictly_sorted((a, b) => a.sample.name < b.sample.name)
}
