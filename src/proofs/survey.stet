// The lemmas behind the claims in survey.stet.
part of survey

proof fn sorting_keeps_origins(sheet: Sheet, known: [Row], unknown: [Row]) {
  require is_permutation(known, sheet.rows.filter(row => not is_unknown(row)))
  require is_permutation(unknown, sheet.rows.filter(row => is_unknown(row)))

  spec sherd_rows = sheet.rows.filter(row => not is_fragment(row))
  spec fragment_rows = sheet.rows.filter(row => is_fragment(row))
  claim is_permutation(unknown.map(row => row.sample), fragment_rows.map(row => row.sample))
  claim is_permutation(known, sherd_rows)
  claim every key: Text {
    is_permutation(sherds_with(key, known), sherds_with(key, sherd_rows))
  }

  claim every a in known {
    every b in unknown { a.sample.name != b.sample.name }
  }

  prove identical(sheet.rows.filter(row => is_unknown(row)), fragment_rows)
  prove identical(sheet.rows.filter(row => not is_unknown(row)), sherd_rows)
  permutation_map(unknown, fragment_rows, row => row.sample)
  permutation_has_same_items(known, sherd_rows)
  permutation_has_same_items(unknown, fragment_rows)
  prove every row in known {
    not is_fragment(row) and any other in sheet.rows { identical(other, row) }
  }

  prove every row in unknown {
    is_fragment(row) and any other in sheet.rows { identical(other, row) }
  }

  prove every key: Text {
    is_permutation(sherds_with(key, known), sherds_with(key, sherd_rows))
  } by {
    permutation_filter(known, sherd_rows, row => row.origin_key == key)
    permutation_map(
      known.filter(row => row.origin_key == key),
      sherd_rows.filter(row => row.origin_key == key),
      row => row.sample,
    )
  }
}
