import random
import server/scenarios { CommandResult, run_command }
import ./command { distances_header, with_tool }
import ./samples { bare_header, bay_and_ridge_sherds }
import ./survey { Survey }

test "a sample of unknown origin is a fragment, and never a workshop of its own" {
  survey = Survey.parse(bare_header + "f,{each("", " ", "?", "-", "Unknown", "NA", "n/a")},1,2,3")
  expect survey.groups.is_empty() and survey.fragments.size == 1
}

// What people, spreadsheets and keyboards put around a word, or in place of one.
table Filler | text: Str {
  question   | "?"
  wide       | "？"
  hyphen     | "-"
  en_dash    | "–"
  em_dash    | "—"
  minus      | "−"
  dot        | "."
  ellipsis   | "…"
  slash      | "/"
  underscore | "_"
  hash       | "#"
  star       | "*"
  opening    | "("
  closing    | "]"
  quote      | "'"
  space      | " "
}

fn text_of(fillers: [Filler]) -> Text { fillers.map(filler => filler.text).join("") }

fn survey_with_origin(before: [Filler], word: Str, after: [Filler]) -> Survey {
  Survey.parse(bare_header + "f,{text_of(before)}{word}{text_of(after)},1,2,3")
}

test "a cell that names no workshop is a fragment's, however it's punctuated" (
  before: List<Filler>,
  after: List<Filler>,
) {
  word =
    each("", "unknown", "UNKNOWN", "Unassigned", "NA", "N/A", "n.a", "None", "NULL", "NaN", "Nan")
  survey = survey_with_origin(before, word, after)
  expect survey.groups.is_empty() and survey.fragments.size == 1
}

test "a marker that's typed on a Turkish keyboard is still a marker" {
  expect workshop_count([each("UNASSİGNED", "unassıgned")]) == 0
}

test "a cell that names a workshop is a sherd's, unless its punctuation has a question mark" (
  before: List<Filler>,
  after: List<Filler>,
) {
  word = each("Bay", "7", "0", "N-A", "Nan kilns", "Nonesuch", "Unknown kiln 2", "窑", "△", "¿Bay")
  survey = survey_with_origin(before, word, after)
  is_doubtful = (before + after).any(filler => filler is :question | :wide)
  expect (survey.groups.size, survey.fragments.size) == if is_doubtful { (0, 1) } else { (1, 0) }
}

test "a cell with a question mark anywhere is read as a blank one is" (before: Text, after: Text) {
  known = bare_header + "a,Bay,3,2,1\n"
  cell = "{before}{each("?", "？", "Bay?", "B？ay")}{after}".replace("\"", "\"\"")
  expect Survey.parse(known + "f,\"{cell}\",1,2,3") == Survey.parse(known + "f,,1,2,3")
}

test "each way of marking an unknown origin gives the same findings" with scenarios {
  (workshop, jug, lamp, tile) = each(
    ("Ridge", "", "?", "unknown"),
    ("Nan kilns", "NULL", "NaN", "(none)"),
    ("Ridge", "Bay?", "?Bay", "Bay (?) or Ridge"),
  )
  input = bay_and_ridge_sherds.replace("Ridge", workshop) + """
    jug,{jug},8.3,4.5,4.0,84
    lamp,{lamp},8.5,6.0,2.7,128
    tile,{tile},9.5,3.1,8.8,40
    """
  with_tool(() => {
    expect run_command("--distances", input: input) == CommandResult {
      stdout: distances_header + """
        jug,Bay,0.15,4.58,likely,,
        jug,{workshop},7.14,4.58,no,,
        lamp,{workshop},0.10,4.58,likely,,
        lamp,Bay,8.51,4.58,no,,
        tile,Bay,15.42,4.58,no,,
        tile,{workshop},20.17,4.58,no,,

        """,
    }
  })
}

test "a workshop's name ignores case and the spaces around it" {
  survey = Survey.parse(bare_header + "b, école ,1,2,3\na,École,1,2,3")
  expect survey.groups.map(group => (group.name, group.sherds.size)) == [("École", 2)]
}

fn workshop_count(names: [Text]) -> Int {
  rows = List.filled_by(names.size, i => "s{i},{names[i]},1,2,3\n")
  Survey.parse(bare_header + rows.join("")).groups.size
}

// The ways in which people write what is one letter in a workshop's name.
table Letter | spellings: Str {
  a          | "a A"
  a_umlaut   | "ä Ä"
  i          | "i I ı İ i\u{307}"
  i_acute    | "í Í"
  i_ogonek   | "į Į į\u{307}"
  z          | "z Z"
  z_dot      | "ż Ż"
  s_cedilla  | "ş Ş"
  alpha      | "α Α ά Ά ἀ Ἀ ἅ ᾶ ὰ"
  iota       | "ι Ι ί Ί ϊ Ϊ ΐ ἶ"
  rho        | "ρ Ρ ῥ Ῥ"
  sigma      | "σ ς Σ"
  omega_iota | "ῳ ῷ ῼ ΩΙ"
  cyrillic_i | "и И"
  short_i    | "й Й"
}

// Each accent may be typed with its letter, or after it.
fn spelled(edit rng: random.Rng, letters: [Letter]) -> Text {
  var name = "Kiln "
  for letter in letters {
    spellings = letter.spellings.words().list()
    spelling = spellings[rng.below(spellings.size)]
    name.add(if rng.below(2) == 0 { unicode.nfc(spelling) } else { unicode.nfd(spelling) })
  }

  name
}

test "names are one workshop just if they have the same letters, however those are written" (
  before: List<Letter>,
  letter: Letter,
  after: List<Letter>,
  seed: u32,
) {
  var rng = random.new(seed)
  name = spelled(edit rng, before + [letter] + after)
  for other in Letter.all {
    other_name = spelled(edit rng, before + [other] + after)
    expect workshop_count([name, other_name]) == if other == letter { 1 } else { 2 }
  }
}

test "no letter of any alphabet makes a second workshop by changing its case" {
  for code in 0..0x20000 {
    c = Char.of(u32(code)) else continue
    if not unicode.is_upper(c) and not unicode.is_lower(c) { continue }
    name = "Kiln {c}"
    expect workshop_count([name, unicode.upper(name), unicode.lower(name)]) == 1
  }
}

test "Turkish and Greek names in capitals make no second workshop" with scenarios {
  input = """
    sample,workshop,Al,Fe,Cs,Ni
    A1,İznik,8.1,4.4,3.9,80
    A2,İZNİK,8.4,4.3,4.2,92
    A3,iznik,7.9,4.6,3.6,85
    B1,Sarıkaya,8.3,6.1,2.6,140
    B2,SARIKAYA,8.9,5.7,2.7,131
    B3,Sarıkaya,8.0,6.2,2.4,124
    C1,Κνωσός,9.1,3.0,7.5,45
    C2,ΚΝΩΣΟΣ,9.3,3.2,8.1,41
    C3,Κνωσός,8.8,3.1,7.7,47
    D1,Saby,7.0,5.0,5.5,200
    D2,Säby,7.2,5.1,5.2,210
    jug,,8.3,4.5,4.0,84

    """
  with_tool(() => {
    expect run_command("--distances", input: input) == CommandResult {
      stdout: distances_header + """
        jug,İznik,0.67,4.73,likely,,
        jug,Sarıkaya,14.79,4.73,no,,
        jug,Κνωσός,30.48,4.73,no,,
        jug,Saby,,,too few sherds,,
        jug,Säby,,,too few sherds,,

        """,
    }
  })
}

table Unseen  | text: Str  | is_gap: Bool {
  space       | " "        | true
  tab         | "\t"       | true
  line_break  | "\n"       | true
  no_break    | "\u{a0}"   | true
  thin        | "\u{2009}" | true
  wide        | "\u{3000}" | true
  zero_width  | "\u{200b}" | false
  soft_hyphen | "\u{ad}"   | false
  direction   | "\u{200e}" | false
  order_mark  | "\u{feff}" | false
}

test "workshop cells that read the same are the same, whatever can't be seen in them" (
  unseen: [List<Unseen>; 3],
) {
  [before, between, after] =
    unseen.map(run => run.map(part => part.text).join("")) else panic("it has three")
  survey = Survey.parse(
    bare_header + """
      a,Red Quarry,1,2,3
      b,RedQuarry,1,2,3
      c,"{before}Red{between}Quarry{after}",1,2,3
      d,"{before}{between}{after}",1,2,3
      """
  )
  names = survey.groups.map(group => group.sherds.map(sherd => sherd.name).join(""))
  expect names == if unseen[1].any(part => part.is_gap) { ["ac", "b"] } else { ["a", "bc"] }
  expect survey.fragments.size == 1
}
