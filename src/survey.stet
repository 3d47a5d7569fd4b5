// Sorts the file's samples into the workshops' sherds and the loose fragments.
import unicode
import ./matrix { Vector }
import ./reading { Reading }
import ./sheet { Row, Sheet }

// What people write in the workshop column of a loose fragment, in lower case.
const unknown_origins: List<Text> = ["", "?", "-", "unknown", "na", "n/a"]

// `readings` follows the order of the survey's elements.
pub data Sample { name: Text, readings: List<Reading> }

// The sherds, which are the samples of known origin, from one workshop.
pub data Group { name: Text, sherds: List<Sample> }

// Every list is sorted by name, so that no later step can depend on the order of the file's rows or
// columns, even through rounding.
pub data Survey { elements: List<Text>, groups: List<Group>, fragments: List<Sample> }

pub fn Sample.has_substitutes(self) -> Bool { @readings.any(reading => reading.is_substituted()) }

// Centered log ratios: the logarithm of each amount over the geometric mean of them all. Temper
// that dilutes every element alike leaves these unchanged.
pub fn Sample.log_ratios(self) -> Vector {
  logs = @readings.map(reading => reading.log_amount())
  mean = matrix.average(logs)
  logs.map(log => log - mean)
}

pub fn Survey.parse(text: Str) -> Survey { Survey.of(Sheet.parse(text)) }

fn Survey.of(take sheet: Sheet) -> Survey {
  rows = sheet.rows.sorted_by(row => row.sample.name[..])
  Survey {
    elements: sheet.elements,
    groups: group_sherds(rows.filter(row => not is_unknown(row.origin))),
    fragments: rows.filter(row => is_unknown(row.origin)).map(row => row.sample),
  }
}

fn is_unknown(origin: Str) -> Bool { unknown_origins.has(origin.lower_ascii()) }

// "Harbour" and "harbour" are one workshop, which is spelled as its first sherd spells it.
fn group_sherds(rows: [Row]) -> List<Group> {
  var groups = List<Group>()
  for _, members in rows.group_by(row => unicode.name_key(row.origin)) {
    groups.push(Group { name: members[0].origin, sherds: members.map(row => row.sample) })
  }

  groups.sorted_by(group => unicode.name_key(group.name))
}
