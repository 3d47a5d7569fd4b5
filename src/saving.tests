// Which files --out replaces, and which it leaves alone because they hold readings.
import file_details
import server/scenarios {
  CommandResult, main_host, read_file, read_file_bytes, run_command, write_file,
}
import ./command { refusal, with_tool }
import ./samples { valley }

test "the readings are never overwritten, and lost output is reported" with scenarios {
  with_tool(() => {
    expect run_command("in.csv -o ./in.csv") == refusal(2, "--out would overwrite the readings")
    expect read_file("in.csv") == valley
    expect run_command("in.csv -o missing/out").exit_code == 3
  })
}

test "readings that come on standard input aren't overwritten either" with scenarios {
  with_tool(() => {
    expect run_command("-o in.csv", input: valley)
      == refusal(2, "--out would overwrite the readings")
    expect read_file("in.csv") == valley
  })
}

test "readings that are filtered on their way in aren't overwritten" with scenarios {
  with_tool(() => {
    filtered = valley.lines().filter(line => not line.contains("RB")).join("\n")
    expect run_command("-o in.csv", input: filtered)
      == refusal(2, "--out would overwrite the readings")
    expect read_file("in.csv") == valley
  })
}

test "last season's readings aren't overwritten, but its table is" with scenarios {
  with_tool(() => {
    readings = "\u{feff},,,,\r\n\"Sample\", WORKSHOP ,Al,Fe,Cs\r\nk1,Bay,n.d.,4.4,3.9\r\n"
    write_file("old.csv", readings)
    expect run_command("in.csv --distances -o old.csv")
      == refusal(2, "--out would overwrite the readings")
    expect read_file("old.csv") == readings

    write_file(
      "table.csv",
      "fragment,workshop,distance,limit,match,substituted\nsample,workshop,1.00,5.00,likely,\n",
    )
    expect run_command("in.csv --distances -o table.csv") == CommandResult {}
    expect read_file("table.csv") == run_command("in.csv --distances").stdout
  })
}

table Padding | text: Str {
  space       | " "
  tab         | "\t"
  no_break    | "\u{a0}"
  wide        | "\u{3000}"
}

data Spelling { before: List<Padding>, after: List<Padding>, is_upper: Bool, is_quoted: Bool }

fn Spelling.of(self, word: Str) -> Text {
  cell = @before.map(padding => padding.text).join("")
    + (if @is_upper { word.upper_ascii() } else { word })
    + @after.map(padding => padding.text).join("")
  if @is_quoted { "\"{cell}\r\n\"" } else { cell }
}

// How a file begins: any blank rows, and then two cells.
data Opening { has_order_mark: Bool, blank_rows: List<List<Spelling>>, cells: [Spelling; 2] }

fn Opening.of(self, first: Str, second: Str) -> Text {
  var text = if @has_order_mark { "\u{feff}" } else { "" }
  for row in @blank_rows { text.add(row.map(cell => cell.of("")).join(",") + "\r\n") }
  text + "{@cells[0].of(first)},{@cells[1].of(second)}"
}

// What ends the second cell, and the damage that may come straight after it.
table Ending  | bytes: [u8] {
  comma       | ","
  line_feed   | "\n"
  windows     | "\r\n"
  old_mac     | "\r"
  open_quote  | ",\"Al"
  stray_quote | ",A\"l"
  latin       | [',', 0xb5]
}

test "a file that begins with sample,workshop is left alone, whatever follows" (
  opening: Opening,
  rest: (Ending, List<u8>)?,
) with scenarios {
  var contents = copy opening.of("sample", "workshop").bytes
  if rest is some((ending, bytes)) { contents.extend(concat([ending.bytes, bytes])) }
  with_tool(() => {
    write_file("out", contents)
    expect run_command("in.csv -o out {each("", "--distances")}")
      == refusal(2, "--out would overwrite the readings")
    expect read_file_bytes("out") == contents
  })
}

table NearMiss | first: Str        | second: Str {
  no_words     | ""                | ""
  distances    | "fragment"        | "workshop"
  swapped      | "workshop"        | "sample"
  longer       | "sample"          | "workshops"
  shorter      | "sample"          | "works"
  spaced       | "sam ple"         | "workshop"
  accented     | "sample"          | "workshopé"
  shifted      | ",sample"         | "workshop"
  second_row   | "notes\nsample"   | "workshop"
  one_cell     | "sample;workshop" | ""
}

test "a file that begins in any other way is replaced" (
  opening: Opening,
  miss: NearMiss,
  ending: Ending,
) with scenarios {
  with_tool(() => {
    write_file("out", concat([opening.of(miss.first, miss.second), ending.bytes]))
    expect run_command("in.csv --distances -o out") == CommandResult {}
    expect read_file("out") == run_command("in.csv --distances").stdout
  })
}

// With the smaller counts, the header is split between the first two reads of the file.
test "readings are found below any number of blank rows" with scenarios {
  with_tool(() => {
    write_file("out", "\u{3000},\n".repeat(each(817, 818, 819, 50_000)) + valley)
    expect run_command("in.csv -o out") == refusal(2, "--out would overwrite the readings")
  })
}

test "a file that can't be read may hold readings, so it isn't replaced" with scenarios {
  with_tool(() => {
    write_file("out", valley)
    main_host().edit_disk(disk => {
      with Fs, Disk, FileInfo, FileControl = edit disk { file_details.chmod("out", 0o200) }
    })

    expect run_command("in.csv -o out") == refusal(3, "\"out\": access is denied")
    expect read_file("out") == valley
  })
}
