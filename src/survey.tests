import random
import ./samples { bare_header }

test "rows and columns are sorted by name, and the readings follow their columns" {
  survey = Survey.parse(
    bare_header + "k3,Ridge,1,1,1\nf2,,1,1,1\nk2,Bay,1,1,1\nf1,,1,2,<3\nk1,Ridge,1,1,1"
  )
  expect survey.elements == ["Al", "Cs", "Fe"]
  expect survey.groups.map(group => group.name) == ["Bay", "Ridge"]
  expect survey.groups[1].sherds.map(sherd => sherd.name) == ["k1", "k3"]
  expect survey.fragments.map(fragment => fragment.name) == ["f1", "f2"]
  expect survey.fragments[0].readings == [:measured(2.0), :below_limit(3.0), :measured(1.0)]
  expect survey.fragments.map(fragment => fragment.has_substitutes()) == [true, false]
}

test "a sample of unknown origin is a fragment, and never a workshop of its own" {
  survey = Survey.parse(bare_header + "f,{each("", " ", "?", "-", "Unknown", "NA", "n/a")},1,2,3")
  expect survey.groups.is_empty() and survey.fragments.size == 1
}

// What people, spreadsheets and keyboards put around a word, or in place of one.
table Filler | text: Str {
  question   | "?"
  wide       | "？"
  hyphen     | "-"
  en_dash    | "–"
  em_dash    | "—"
  minus      | "−"
  dot        | "."
  ellipsis   | "…"
  slash      | "/"
  underscore | "_"
  hash       | "#"
  star       | "*"
  opening    | "("
  closing    | "]"
  quote      | "'"
  space      | " "
}

fn text_of(fillers: [Filler]) -> Text { fillers.map(filler => filler.text).join("") }

fn survey_with_origin(before: [Filler], word: Str, after: [Filler]) -> Survey {
  Survey.parse(bare_header + "f,{text_of(before)}{word}{text_of(after)},1,2,3")
}

test "a cell that names no workshop is a fragment's, however it's punctuated" (
  before: List<Filler>,
  after: List<Filler>,
) {
  word =
    each("", "unknown", "UNKNOWN", "Unassigned", "NA", "N/A", "n.a", "None", "NULL", "NaN", "Nan")
  survey = survey_with_origin(before, word, after)
  expect survey.groups.is_empty() and survey.fragments.size == 1
}

test "a marker that's typed on a Turkish keyboard is still a marker" {
  expect workshop_count([each("UNASSİGNED", "unassıgned")]) == 0
}

test "a cell that names a workshop is a sherd's, unless its punctuation has a question mark" (
  before: List<Filler>,
  after: List<Filler>,
) {
  word = each("Bay", "7", "0", "N-A", "Nan kilns", "Nonesuch", "Unknown kiln 2", "窑", "△", "¿Bay")
  survey = survey_with_origin(before, word, after)
  is_doubtful = (before + after).any(filler => filler is :question | :wide)
  expect (survey.groups.size, survey.fragments.size) == if is_doubtful { (0, 1) } else { (1, 0) }
}

test "a cell with a question mark anywhere is read as a blank one is" (before: Text, after: Text) {
  known = bare_header + "a,Bay,3,2,1\n"
  cell = "{before}{each("?", "？", "Bay?", "B？ay")}{after}".replace("\"", "\"\"")
  expect Survey.parse(known + "f,\"{cell}\",1,2,3") == Survey.parse(known + "f,,1,2,3")
}

test "a workshop's name ignores case and the spaces around it" {
  survey = Survey.parse(bare_header + "b, école ,1,2,3\na,École,1,2,3")
  expect survey.groups.map(group => (group.name, group.sherds.size)) == [("École", 2)]
}

fn workshop_count(names: [Text]) -> Int {
  rows = List.filled_by(names.size, i => "s{i},{names[i]},1,2,3\n")
  Survey.parse(bare_header + rows.join("")).groups.size
}

// The ways in which people write what is one letter in a workshop's name.
table Letter | spellings: Str {
  a          | "a A"
  a_umlaut   | "ä Ä"
  i          | "i I ı İ i\u{307}"
  i_acute    | "í Í"
  i_ogonek   | "į Į į\u{307}"
  z          | "z Z"
  z_dot      | "ż Ż"
  s_cedilla  | "ş Ş"
  alpha      | "α Α ά Ά ἀ Ἀ ἅ ᾶ ὰ"
  iota       | "ι Ι ί Ί ϊ Ϊ ΐ ἶ"
  rho        | "ρ Ρ ῥ Ῥ"
  sigma      | "σ ς Σ"
  omega_iota | "ῳ ῷ ῼ ΩΙ"
  cyrillic_i | "и И"
  short_i    | "й Й"
}

// Each accent may be typed with its letter, or after it.
fn spelled(edit rng: random.Rng, letters: [Letter]) -> Text {
  var name = "Kiln "
  for letter in letters {
    spellings = letter.spellings.words().list()
    spelling = spellings[rng.below(spellings.size)]
    name.add(if rng.below(2) == 0 { unicode.nfc(spelling) } else { unicode.nfd(spelling) })
  }

  name
}

test "names are one workshop just if they have the same letters, however those are written" (
  before: List<Letter>,
  letter: Letter,
  after: List<Letter>,
  seed: u32,
) {
  var rng = random.new(seed)
  name = spelled(edit rng, before + [letter] + after)
  for other in Letter.all {
    other_name = spelled(edit rng, before + [other] + after)
    expect workshop_count([name, other_name]) == if other == letter { 1 } else { 2 }
  }
}

test "no letter of any alphabet makes a second workshop by changing its case" {
  for code in 0..0x20000 {
    c = Char.of(u32(code)) else continue
    if not unicode.is_upper(c) and not unicode.is_lower(c) { continue }
    name = "Kiln {c}"
    expect workshop_count([name, unicode.upper(name), unicode.lower(name)]) == 1
  }
}

table Unseen  | text: Str  | is_gap: Bool {
  space       | " "        | true
  tab         | "\t"       | true
  line_break  | "\n"       | true
  no_break    | "\u{a0}"   | true
  thin        | "\u{2009}" | true
  wide        | "\u{3000}" | true
  zero_width  | "\u{200b}" | false
  soft_hyphen | "\u{ad}"   | false
  direction   | "\u{200e}" | false
  order_mark  | "\u{feff}" | false
}

test "workshop cells that read the same are the same, whatever can't be seen in them" (
  unseen: [List<Unseen>; 3],
) {
  [before, between, after] =
    unseen.map(run => run.map(part => part.text).join("")) else panic("it has three")
  survey = Survey.parse(
    bare_header + """
      a,Red Quarry,1,2,3
      b,RedQuarry,1,2,3
      c,"{before}Red{between}Quarry{after}",1,2,3
      d,"{before}{between}{after}",1,2,3
      """
  )
  names = survey.groups.map(group => group.sherds.map(sherd => sherd.name).join(""))
  expect names == if unseen[1].any(part => part.is_gap) { ["ac", "b"] } else { ["a", "bc"] }
  expect survey.fragments.size == 1
}

test "log ratios compare each element with the geometric mean, whatever the dilution" {
  fragment =
    Survey.parse(bare_header + each("f,,4,1,2", "f,,0.4,0.1,0.2", "f,,2.6,<1,1.3")).fragments[0]
  for i, expected in [0.5, 1.0, 2.0] {
    expect fragment.log_ratios()[i].exp().is_near(expected, 1e-12)
  }
}
