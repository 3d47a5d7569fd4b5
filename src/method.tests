// Worked cases of METHOD.md on awkward readings, run through the whole command.
import server/scenarios { CommandResult, run_command }
import ./command { distances_header, strays_header, with_tool }
import ./samples { bay, valley }

// As if from a glaze, the sherds have 10, 100 and 1000 in turn. Each fragment has 100.
fn valley_with_lead() -> Text {
  var text = "{valley.lines()[0]},Pb\n"
  for index, row in valley.lines()[1..] {
    text.add("{row},{if row.contains(",,") { 100 } else { [10, 100, 1000][index % 3] }}\n")
  }

  text
}

test "lead that varies widely in the sherds gives no false matches" with scenarios {
  with_tool(() => {
    expect run_command("--distances", input: valley_with_lead()) == CommandResult {
      stdout: distances_header + """
        F1 jug handle,Harbour,2.27,5.94,likely,,
        F1 jug handle,River Bend,10.80,5.99,no,,
        F1 jug handle,Red Quarry,14.60,5.95,no,,Cs
        F1 jug handle,Hill Kilns,16.67,5.96,no,,
        F2 bowl rim,Hill Kilns,3.38,5.96,likely,,
        F2 bowl rim,River Bend,13.01,5.99,no,,
        F2 bowl rim,Harbour,14.65,5.94,no,,
        F2 bowl rim,Red Quarry,25.84,5.95,no,,Cs
        F3 lamp,Red Quarry,2.82,5.95,likely,Cs,Cs
        F3 lamp,Harbour,15.26,5.94,no,Cs,
        F3 lamp,Hill Kilns,22.02,5.96,no,Cs,
        F3 lamp,River Bend,28.68,5.99,no,Cs,
        F4 cup base,River Bend,2.77,5.99,likely,,
        F4 cup base,Harbour,7.70,5.94,no,,
        F4 cup base,Hill Kilns,8.25,5.96,no,,
        F4 cup base,Red Quarry,20.63,5.95,no,,Cs
        F5 amphora toe,Harbour,10.48,5.94,lookalike,,
        F5 amphora toe,Red Quarry,16.70,5.95,no,,Cs
        F5 amphora toe,River Bend,17.52,5.99,no,,
        F5 amphora toe,Hill Kilns,19.99,5.96,no,,
        F6 lid,Hill Kilns,10.04,5.96,lookalike,,
        F6 lid,River Bend,15.52,5.99,lookalike,,
        F6 lid,Harbour,17.45,5.94,no,,
        F6 lid,Red Quarry,20.86,5.95,no,,Cs
        F7 tile,Harbour,7.85,5.94,lookalike,,
        F7 tile,River Bend,10.87,5.99,no,,
        F7 tile,Red Quarry,11.06,5.95,no,,Cs
        F7 tile,Hill Kilns,13.40,5.96,no,,
        F8 flask,Harbour,24.25,5.94,no,Cs,
        F8 flask,Red Quarry,25.21,5.95,no,Cs,Cs
        F8 flask,Hill Kilns,40.22,5.96,no,Cs,
        F8 flask,River Bend,41.98,5.99,no,Cs,

        """,
    }
  })
}

test "nor does a slipped decimal point in a workshop that's too small to check" with scenarios {
  input = """
    sample,workshop,Al,Fe,Ti,Mn,Ni,Cs
    B1,Bay,8.1,4.4,0.42,88.8,80,3.9
    B2,Bay,8.4,4.3,0.46,903,92,4.2
    B3,Bay,7.9,4.6,0.45,829,85,3.6
    jug,,8.3,4.5,0.44,860,84,4.0
    tile,,9.5,3.1,0.64,860,40,8.8

    """
  with_tool(() => {
    expect run_command("--distances", input: input) == CommandResult {
      stdout: distances_header + """
        jug,Bay,1.07,5.40,likely,,
        tile,Bay,19.93,5.40,no,,

        """,
    }
  })
}

// As a less sensitive instrument would give it, with <2.6 for every Cs below 2.6. The lamp has 2.8.
fn valley_with_higher_limit() -> Text {
  var text = ""
  for row in valley.replace("88.9,<2.3", "88.9,2.8").lines() {
    (others, some(cs)) = row.cut_last(',') else panic("it has cells")
    is_below = cs.trim_prefix("<").to_float() is some(amount) and amount < 2.6
    text.add("{others},{if is_below { "<2.6" } else { cs }}\n")
  }

  text
}

test "an ordinary detection limit makes no strays, and the lamp keeps its match" with scenarios {
  input = valley_with_higher_limit()
  with_tool(() => {
    expect run_command("--strays", input: input) == CommandResult { stdout: strays_header }
    expect run_command("--distances --set-aside", input: input).stdout
      .contains("\nF3 lamp,Red Quarry,2.12,5.75,likely,,Cs\n")
  })
}

test "real strays are still found among detection limits, and measured by stand-ins"
    with scenarios {
  input = bay + """
    R1,Ridge,8.3,6.0,<2.6,134
    R2,Ridge,8.5,5.9,<2.6,131
    R3,Ridge,8.2,6.1,<2.6,128
    R4,Ridge,8.4,5.9,<2.6,126
    R5,Ridge,8.1,5.8,<2.6,132
    R6,Ridge,8.4,6.0,2.7,129
    R7,Ridge,8.2,5.9,2.8,133
    R8,Ridge,8.3,6.0,27,130
    R9,Ridge,8.3,4.4,<2.6,82

    """
  with_tool(() => {
    expect run_command("--strays", input: input) == CommandResult {
      stdout: strays_header + """
        R8,Ridge,11.90,6.10,stray,,,Cs
        R9,Ridge,13.16,6.10,stray,,Cs,Cs

        """,
    }
  })
}
