fn read_cell(cell: Str) -> Reading { Reading.parse(cell) else panic("it's a reading") }

test "a reading is written unrounded, with no exponent or needless zeros" {
  (cell, written) = each(
    ("4.0", "4"),
    ("+040", "40"),
    ("1.2e3", "1200"),
    ("4.10e-3", "0.0041"),
    ("1e-9", "0.000000001"),
    ("1e23", "100000000000000000000000"),
    ("0.123456789012345", "0.123456789012345"),
    ("< 2.30", "<2.3"),
    ("<1e-7", "<0.0000001"),
  )
  expect read_cell(cell).written() == written
}

test "what's written reads back as the same reading" (bits: u64, is_below: Bool) {
  amount = F64.from_bits(bits % F64.max_value().bits() + 1)
  reading: Reading = if is_below { :below_limit(amount) } else { :measured(amount) }
  expect Reading.parse(reading.written()) == reading and not reading.written().contains("e")
}

test "a range goes by the amounts that distances use, in whatever order they come" {
  (cells, expected) = each(
    ("9 10 8.5", "8.5 to 10"),
    ("2 <2.3 2.4", "<2.3 to 2.4"),
    ("<2.3 <2.3", "<2.3 to <2.3"),
    ("3 4 <20", "3 to <20"),
    ("3 4 <5", "3 to 4"),
    ("1.3 <2", "<2 to 1.3"),
    ("1.95 <3 1.8", "1.8 to 1.95"),
    ("<1.53846153846154 1", "1 to <1.53846153846154"),
    ("<1.50000000000017 0.97500000000011", "0.97500000000011 to <1.50000000000017"),
  )
  readings = cells.words().map(cell => read_cell(cell))
  range = Range.of(if each(false, true) { readings.reversed() } else { readings })
  expect "{range.lowest.written()} to {range.highest.written()}" == expected
}

// With no more digits than these, the stand-in and its neighbors can be written in 15.
type LimitDigits = Int where 1 <= it < 10_000_000_000_000
type Exponent = Int where -290 <= it <= 290

test "any limit ranks just below its own stand-in, and above the number before that" (
  digits: LimitDigits,
  exponent: Exponent,
) {
  limit = read_cell("<{digits}e{exponent}")
  step = each(-1, 0, 1)
  measured = read_cell("{65 * digits + step}e{exponent - 2}")
  (lowest, highest) = if step < 0 { (measured, limit) } else { (limit, measured) }
  expect Range.of(each([limit, measured], [measured, limit])) == Range { lowest, highest }
}
