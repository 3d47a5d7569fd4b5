// Input that several modules' tests share.
import ./study { Study }
import ./survey { Survey }

// Made-up readings. F1 to F4 come from the four workshops' clays, F5 and F6 from clays that differ
// from Harbour's and Hill Kilns' in ways that the plot hides, and F7 and F8 from unrelated clays.
pub const valley: Str = embed "../examples/valley.csv"

pub fn study_of(text: Str) -> Study { Study.of(Survey.parse(text)) }

// A row to add to the valley, with the same readings as the sample named `like`.
pub fn row_like(like: Str, name: Str, workshop: Str) -> Text {
  line = valley.lines().first_where(line => line.starts_with(like)) else panic("no such sample")
  "{name},{workshop},{line.split(',').list()[2..].join(",")}\n"
}
