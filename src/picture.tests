import ./axes { NoAxes }
import ./generated { OddRow, odd_file }
import ./samples { bay_and_ridge, one_stray, row_like, study_of, three_strays, valley }
import ./wording

fn picture_of(text: Str) -> Text { render(study_of(text)) }

// The contents of the group that has this id, up to the next group that has one.
fn layer(picture: Str, id: Str) -> Text {
  rest = picture.cut_text("<g id='{id}'").1 else panic("there's no layer {id}")
  rest.cut_text("<g id=").0
}

fn line_with(text: Str, words: Str) -> Text {
  text.lines().first_where(line => line.contains(words)) else panic("no line has {words}")
}

// What a layer shows on paper, where there are no titles to point at. It leaves out the spaces,
// since a line may end at any of them.
fn printed(drawn: Str) -> Text {
  words = drawn.split_text("</text>").map(before => before.cut_last('>').1 else "")
  unspaced(words.join(""))
}

fn unspaced(text: Str) -> Text { text.words().list().join("") }

test "every workshop is outlined, every element has an arrow, and every sherd a dot" {
  picture = picture_of(valley)
  expect layer(picture, "outlines").count("<polygon") == 4
  expect layer(picture, "arrows").count("<polygon") == 10
  expect layer(picture, "sherds").count("<circle") == 57
}

test "a sherd is hollow, and names the element, only if a reading is substituted" {
  sherds = layer(picture_of(valley), "sherds")
  for row in valley.lines()[1..58] {
    drawn = line_with(sherds, "<title>{row.cut(',').0}:")
    expect drawn.contains("fill='{marks.paper}'") == row.contains("<")
    expect drawn.contains("substituted: Cs") == row.contains("<")
  }
}

test "a workshop whose sherds are all alike is still outlined" {
  copies = List.filled_by(3, i => row_like("F7", "C{i}", "Copies")).join("")
  expect layer(picture_of(valley + copies), "outlines").count("<polygon") == 5
}

test "a name can't add markup" {
  picture = picture_of(valley + row_like("F7", "<script>&", "<script>'"))
  expect not picture.contains("<script") and picture.contains("&lt;script&gt;&amp;")
}

test "each fragment's title gives its finding" {
  drawn = layer(picture_of(valley), "fragments").split_text("<title>")[1..]
  expect drawn.map(fragment => fragment.cut('<').0) == [
    "F1 jug handle: likely Harbour",
    "F2 bowl rim: likely Hill Kilns",
    "F3 lamp: likely Red Quarry; substituted: Cs",
    "F4 cup base: likely River Bend",
    "F5 amphora toe: unassigned, only looks like Harbour",
    "F6 lid: unassigned, only looks like Hill Kilns",
    "F7 tile: unassigned",
    "F8 flask: unassigned; off the plot; substituted: Cs",
  ]
}

test "a fragment's symbol agrees with its title" {
  drawn = line_with(layer(picture_of(valley), "fragments"), "<title>F{each(1..9)} ")
  expect drawn.contains(marks.warning) == drawn.contains("only looks like")
  expect drawn.contains(marks.ink) == drawn.contains("unassigned")
  expect drawn.contains("fill='{marks.paper}'") == drawn.contains("substituted")
}

test "a lookalike is ringed even if some of the workshop's sherds are diluted copies of others" {
  var text = "sample,workshop,Al,Ca,Cs,Fe\nf,,8,4,2,8\n"
  for (name, amounts) in [("a", [2, 6, 1, 3]), ("b", [1, 4, 4, 4]), ("c", [8, 4, 2, 1])] {
    for times in [1, 2, 10] {
      text.add("{name}{times},Bay,{amounts.map(amount => "{amount * times}").join(",")}\n")
    }
  }

  drawn = layer(picture_of(text), "fragments")
  expect drawn.contains("f: unassigned, only looks like Bay<") and drawn.contains(marks.warning)
}

test "even the wildest fragment leaves the drawn atlas as it was" {
  wild = picture_of(valley + "F9,,1e308,<5e-324,1,1,1,1,1,1,1,1")
  without = picture_of(valley.lines()[..58].join("\n"))
  id = each("grid", "outlines", "arrows", "sherds")
  expect layer(wild, id) == layer(without, id)
  expect wild.contains("F9: unassigned; off the plot; substituted: Fe")
}

test "a fragment that's just inside the plot's edge isn't called off the plot" {
  picture = picture_of(valley + "F9,,8.63,4.2,22,2.23,0.492,828,173,84.2,95.2,4.14")
  expect picture.contains("<title>F9: likely Harbour</title>")
}

test "the plot names each element, workshop, fragment and finding" {
  picture = picture_of(valley)
  words = each(
    "Cs",
    "Ti",
    "Red Quarry",
    "F1 jug handle",
    "likely Harbour",
    "only looks like Harbour",
    "unassigned",
  )
  expect layer(picture, "labels").contains(">{words}</text>")
  expect not picture.contains("No room")
}

test "a crowded plot says how many labels it left out, and keeps the warnings" {
  picture = picture_of(valley + List.filled_by(100, i => row_like("F1", "Copy {i}", "")).join(""))
  drawn = layer(picture, "labels")
  expect drawn.contains(">only looks like Harbour</text>")
  expect picture.contains("No room for {10 + 4 + 108 - drawn.count("font-weight")} labels")
}

test "the key mentions substitutes and unmeasured workshops only if there are some" {
  plain = layer(picture_of(valley.replace("<", "")), "key")
  expect not plain.contains("Hollow") and not plain.contains("Fewer than")
  full = layer(picture_of(valley + "A1,Annex,8,4,<5,2,0.5,800,140,70,110,4"), "key")
  expect full.contains("substituted by 0.65 times that limit (Ca, Cs)<")
  expect full.contains("Fewer than 3 sherds, so not outlined or measured: Annex<")
}

test "the list gives each fragment's finding, and its distance from every workshop" {
  listing = layer(picture_of(valley), "ledger")
  expect listing.contains(">F5 amphora toe: unassigned, only looks like Harbour<")
  expect listing.contains(">Nearest is Red Quarry, at 3.20 (limit 5.75); substituted: Cs<")
  expect listing.count("<title>") == 8 * 4
  expect not picture_of(valley.lines()[..58].join("\n")).contains("ledger")
}

test "just the unassigned fragments' entries give an odd element, and the plot gives none" {
  picture = picture_of(valley)
  entries = layer(picture, "ledger").split_text(">F")[2..]
  hinted = entries.filter(entry => entry.contains("most at odds"))
  expect hinted.map(entry => entry[..1]) == ["5", "6", "7", "8"]
  expect hinted[0].contains(">most at odds: Ti 0.738 (Harbour has 0.404 to 0.524), 7.75 remains<")
  expect picture.count("most at odds") == 4
}

test "a fragment stays unassigned, however little remains" {
  listing = layer(picture_of(bay_and_ridge + "pot,,8.3,4.5,4.0,8.4"), "ledger")
  expect listing.contains(">pot: unassigned<")
  expect listing.contains(">most at odds: Ni 8.4 (Bay has 78 to 92), 0.15 remains<")
}

test "the list never passes off a detection limit as a measured reading" {
  text = bay_and_ridge.replace("6.2,2.4", "6.2,<3.5") + "cup,,8.5,6.0,<0.2,128"
  expect layer(picture_of(text), "ledger")
    .contains(">most at odds: Cs &lt;0.2 (Ridge has &lt;3.5 to 3), ")
}

test "the list's range begins with a stand-in that equals the lowest measured reading" {
  text = "sample,workshop,Al,Fe,Cs\na,Bay,8.1,4.4,<3\nb,Bay,8.4,4.3,1.95\nc,Bay,7.9,4.6,2.2\n"
  expect layer(picture_of(text + "jug,,8.2,4.4,20"), "ledger").contains("(Bay has &lt;3 to 2.2)")
}

test "with no workshop to measure, fragments are listed as unassigned" {
  picture = picture_of("sample,workshop,A,B,C\na,X,1,2,3\nb,Y,3,1,2\nc,Z,2,3,1\nf,,1,2,3")
  expect picture.contains(">f: unassigned<") and picture.contains("No workshop has enough sherds")
  expect not picture.contains("most at odds")
}

test "odd readings are drawn with finite numbers, or refused for a reason" (rows: List<OddRow>) {
  picture = picture_of(odd_file(rows)) catch NoAxes(reason) {
    expect (reason is :too_few_sherds) == (rows.count(row => row.workshop() != "") < 3)
    return
  }

  expect not picture.lower_ascii().contains("nan") and not picture.lower_ascii().contains("inf")
}

// A distant fragment is pinned 10 pixels from the edge, where it mustn't seem to be in an outline.
test "the plot is fitted to the sherds, and every outline stays well clear of its edge" (
  rows: List<OddRow>,
) {
  atlas = (study_of(odd_file(rows)) catch NoAxes(_) { return }).atlas
  points = atlas.workshops.flat_map(workshop => workshop.sherds.map(sherd => sherd.point))
  across = points.map(point => point.x)
  up = points.map(point => point.y)
  expect across.min() == atlas.low.x and across.max() == atlas.high.x
  expect up.min() == atlas.low.y and up.max() == atlas.high.y

  view = Frame.around(atlas.low, atlas.high)
  expect 0.0 < view.scale <= 1e20
  for workshop in atlas.workshops {
    territory = workshop.territory else continue
    for pixel in territory.outline.border().map(point => view.pixel(point)) {
      expect frame.left + 40.0 < pixel.x < frame.right - 40.0
      expect frame.top + 40.0 < pixel.y < frame.bottom - 40.0
    }
  }
}

test "a damaged file is drawn or refused, and never crashes" (position: u16, new_byte: u8?) {
  var input = copy valley.bytes
  index = Int(position) % input.size
  if new_byte is some(byte) { input[index] = byte } else { input.truncate(index) }
  picture = picture_of(input.utf8_lossy()) catch _ { return }
  expect picture.ends_with("</svg>\n")
}

test "the list still gives all of a finding that's too long for one line" {
  text = valley
    .replace("Harbour", "La Graufesenque calcareous fabric 1")
    .replace("F5 amphora toe", "1987.412.15 amphora toe from trench IV")
  expect printed(layer(picture_of(text), "ledger")).contains(
    unspaced("trench IV: unassigned, only looks like La Graufesenque calcareous fabric 1")
  )
}

type Repeats = Int where 0 <= it <= 30

// The valley with longer names, a twin of Harbour, and a workshop that's too small to measure.
fn wordy_valley(padding: Str) -> Text {
  twins = List.filled_by(9, i => row_like("HB-0{i + 1}", "T{i}", "{padding}Twin")).join("")
  var text = valley + twins + row_like("F7", "A1", "{padding}Annex")
  for name in ["Harbour", "Red Quarry", "Cs", "F3 lamp", "F5 amphora toe"] {
    text = text.replace(name, padding + name)
  }

  text
}

test "however long the names are, the page prints each finding and note whole" (repeats: Repeats) {
  padding = each("Long name ", "1987.4/", "景德镇").repeat(repeats)
  study = study_of(wordy_valley(padding))
  view = Frame.around(study.atlas.low, study.atlas.high)
  picture = render(study)
  listing = printed(layer(picture, "ledger"))
  labeled = printed(layer(picture, "labels"))
  for finding in study.findings {
    name = finding.sample.name
    expect listing.contains(unspaced("{name}: {wording.conclusion(study, finding)} Nearest is"))
    limit = finding.comparisons[0].limit.to_fixed(2)
    remarks = wording.remarks(study, finding, fragments.place(finding, view).is_pinned)
    expect listing.contains(unspaced("(limit {limit}){remarks}"))

    // A label may be left out, or be just a name, but it never gives a part of a finding.
    if labeled.contains(unspaced("{name} likely")) {
      expect labeled.contains(unspaced(name + wording.assignment(study, finding)))
    }
  }

  expect listing.contains(unspaced("Ti 0.738 ({padding}Twin has 0.423 to 0.521), 8.34 remains"))
  notes = printed(layer(picture, "key"))
  expect notes.contains(unspaced("({padding}Cs)")) and notes.contains(unspaced("{padding}Annex"))
  expect not picture.contains("…")
}

test "strays that are set aside are drawn as fragments, and the page says where they came from" {
  picture = render(Study.setting_aside(three_strays))
  blanked =
    picture_of(three_strays.replace("5,Bay", "5,").replace("6,Bay", "6,").replace("5,Ridge", "5,"))
  for id in ["grid", "outlines", "arrows", "sherds", "labels"] {
    expect layer(picture, id) == layer(blanked, id)
  }

  expect picture.contains(">3 stray sherds were set aside, and are treated as fragments<")
  expect picture.contains("<title>B5: likely Ridge; set aside from Bay</title>")
  expect picture.contains("<title>R5: unassigned; set aside from Ridge; off the plot</title>")
  listing = layer(picture, "ledger")
  expect listing.contains(">Nearest is Ridge, at 0.98 (limit 4.58); set aside from Bay<")
  expect listing.count("set aside from") == 3
  expect render(Study.setting_aside(one_stray)).contains(">1 stray sherd was set aside")
  expect not picture_of(three_strays).contains("set aside")
}

test "a stray's workshop is spelled as it is on the plot, whether or not the stray is set aside" {
  text = one_stray.replace("B5,Bay", "A5,BAY")
  expect picture_of(text).contains(">A5: stray in BAY, likely Ridge<")
  aside = render(Study.setting_aside(text))
  expect aside.contains("<title>A5: likely Ridge; set aside from Bay</title>")
  expect not aside.contains("BAY")
}

test "a sherd that's moved to any other workshop is boxed, labeled and listed" {
  row = valley.lines()[each(1..58)]
  [name, workshop, ..] = row.split(',').list() else panic("it has cells")
  wrong = each("Harbour", "Hill Kilns", "Red Quarry", "River Bend")
  if wrong == workshop { return }
  picture = picture_of(valley.replace("{name},{workshop}", "{name},{wrong}"))
  expect printed(layer(picture, "labels")).contains(unspaced("{name} stray in {wrong}"))
  expect layer(picture, "strays").contains(">{name}: stray in {wrong}, ")

  dot = line_with(layer(picture, "sherds"), "<title>{name}:")
  center = vec2(attribute_of(dot, "cx"), attribute_of(dot, "cy"))
  expect layer(picture, "stray-marks").split_text("<rect")[1..].any(box => {
    (vec2(attribute_of(box, "x"), attribute_of(box, "y")) + vec2(7.0, 7.0) - center).length() < 0.15
  })
}

fn attribute_of(element: Str, name: Str) -> F64 {
  rest = element.cut_text(" {name}='").1 else panic("there's no {name}")
  rest.cut('\'').0.to_float() else panic("it's a number")
}

test "a stray's mark is in the key, and is neither red nor round" {
  picture = picture_of(three_strays)
  boxes = layer(picture, "stray-marks")
  expect boxes.count("<rect") == 3
  expect not boxes.contains(marks.warning) and not boxes.contains("<circle")
  expect layer(picture, "key").contains("<rect") and layer(picture, "key").contains(">Stray sherd:")
}

test "the list gives each stray's workshop, figures, likely workshops and substitutes" {
  expect printed(layer(picture_of(three_strays.replace(",2.8,1290", ",<4.3,1290")), "strays"))
    == unspaced("""
      Stray sherds, which still count
      B5: stray in Bay, likely Ridge
      At 9.77 from the kept sherds (99% limit 6.38)
      B6: stray in Bay, likely Ridge
      At 7.80 from the kept sherds (99% limit 6.38)
      R5: stray in Ridge, matches no workshop
      At 27.81 from the kept sherds (99% limit 6.38); substituted: Cs
      """)
}

test "just the fragments that match a workshop with strays are told so" {
  text = valley.replace("HB-01,Harbour", "HB-01,Hill Kilns")
  entries =
    layer(picture_of(text), "ledger").split_text(">F")[2..].map(entry => printed(">{entry}"))
  told = entries.filter(entry => entry.contains("stray"))
  expect told.map(entry => entry[..1]) == ["1", "2", "4"]
  expect told.all(
    entry => entry.contains(unspaced("; matches Hill Kilns, which has 1 stray sherd"))
  )
}

test "a stray keeps its label however many fragments want one" {
  copies = List.filled_by(100, i => row_like("F5", "Copy {i}", "")).join("")
  picture = picture_of(valley.replace("HB-01,Harbour", "HB-01,Hill Kilns") + copies)
  expect picture.contains("No room") and layer(picture, "labels").contains(">HB-01<")
}

test "nothing is marked or listed as a stray if there are none, or they're set aside" {
  expect not picture_of(valley).lower_ascii().contains("stray")
  expect render(Study.setting_aside(three_strays)).lower_ascii().count("stray") == 1
}

test "either picture names the workshops that are too small to check" {
  text = one_stray.replace("R4,Ridge", "R4,Annex")
  picture = render(if each(false, true) { Study.setting_aside(text) } else { study_of(text) })
  expect layer(picture, "key").contains("too small to check for strays: Annex, Ridge<")
}

test "a workshop that's left with three sherds was still checked" {
  picture = render(Study.setting_aside(one_stray.replace("B4,Bay", "B4,")))
  expect picture.contains("set aside from Bay") and not picture.contains("too small")
}
