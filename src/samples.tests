// Input that several modules' tests share.
import ./study { Study }
import ./survey { Survey }

// Made-up readings. F1 to F4 come from the four workshops' clays, F5 and F6 from clays that differ
// from Harbour's and Hill Kilns' in ways that the plot hides, and F7 and F8 from unrelated clays.
pub const valley: Str = embed "../examples/valley.csv"

pub fn study_of(text: Str) -> Study { Study.of(Survey.parse(text)) }

// A row to add to the valley, with the same readings as the sample named `like`.
pub fn row_like(like: Str, name: Str, workshop: Str) -> Text {
  line = valley.lines().first_where(line => line.starts_with(like)) else panic("no such sample")
  "{name},{workshop},{line.split(',').list()[2..].join(",")}\n"
}

// The least that a file can begin with.
pub const bare_header = "sample,workshop,Fe,Al,Cs\n"

// A workshop that's measured, but is too small to check for strays. Rows can be added to this, and
// to each of the files below.
pub const bay_of_three = """
  sample,workshop,Al,Fe,Cs,Ni
  B1,Bay,8.1,4.4,3.9,80
  B2,Bay,8.4,4.3,4.2,92
  B3,Bay,7.9,4.6,3.6,85

  """

pub const bay = "{bay_of_three}B4,Bay,8.6,4.7,4.4,78\n"

// Two small workshops with no strays.
pub const bay_and_ridge_sherds = bay + """
  R1,Ridge,8.3,6.1,2.6,140
  R2,Ridge,8.9,5.7,2.7,131
  R3,Ridge,8.0,6.2,2.4,124
  R4,Ridge,8.6,5.9,3.0,118

  """

// The jug is of Bay's clay, and the lamp is of Ridge's.
pub const bay_and_ridge = "{bay_and_ridge_sherds}jug,,8.3,4.5,4.0,84\nlamp,,8.5,6.0,2.7,128\n"

// B5 is labeled Bay, but is of Ridge's clay.
pub const one_stray = "{bay_and_ridge}B5,Bay,8.4,6.1,2.5,135\n"

// So is B6, and R5's Ni is mistyped.
pub const three_strays = "{one_stray}R5,Ridge,8.4,6.0,2.8,1290\nB6,Bay,8.7,5.8,2.8,126\n"
