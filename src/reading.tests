fn read_cell(cell: Str) -> Reading { Reading.parse(cell) else panic("it's a reading") }

test "a reading is written unrounded, with no exponent or needless zeros" {
  (cell, written) = each(
    ("4.0", "4"),
    ("+040", "40"),
    ("1.2e3", "1200"),
    ("4.10e-3", "0.0041"),
    ("1e-9", "0.000000001"),
    ("1e23", "100000000000000000000000"),
    ("0.123456789012345", "0.123456789012345"),
    ("< 2.30", "<2.3"),
    ("<1e-7", "<0.0000001"),
  )
  expect read_cell(cell).written() == written
}

test "what's written reads back as the same reading" (bits: u64, is_below: Bool) {
  amount = F64.from_bits(bits % F64.max_value().bits() + 1)
  reading: Reading = if is_below { :below_limit(amount) } else { :measured(amount) }
  expect Reading.parse(reading.written()) == reading and not reading.written().contains("e")
}

test "a range goes by the amounts that distances use, in whatever order they come" {
  (cells, expected) = each(
    ("9 10 8.5", "8.5 to 10"),
    ("2 <2.3 2.4", "<2.3 to 2.4"),
    ("<2.3 <2.3", "<2.3 to <2.3"),
    ("3 4 <20", "3 to <20"),
    ("3 4 <5", "3 to 4"),
    ("1.3 <2", "<2 to 1.3"),
  )
  readings = cells.words().map(cell => read_cell(cell))
  range = Range.of(if each(false, true) { readings.reversed() } else { readings })
  expect "{range.lowest.written()} to {range.highest.written()}" == expected
}
