// The command's options, streams, warnings and exit codes.
import server/scenarios { CommandResult, read_file, run_command, write_file }
import ./command { distances_header, refusal, strays_header, why_header, with_tool }
import ./samples {
  bay, bay_and_ridge, bay_and_ridge_sherds, one_stray, row_like, three_strays, valley,
}

test "reads a file or standard input, and prints or saves" with scenarios {
  with_tool(() => {
    printed = run_command("in.csv")
    expect printed.exit_code == 0 and printed.stderr == ""
    expect printed.stdout.starts_with("<svg") and printed.stdout.ends_with("</svg>\n")
    expect run_command("", input: valley) == printed
    expect run_command("in.csv -o saved") == CommandResult {}
    expect read_file("saved") == printed.stdout
    expect run_command("--help").stdout.contains("usage")
  })
}

test "the table has a row for each fragment and workshop" with scenarios {
  with_tool(() => {
    lines = run_command("--distances", input: valley + row_like("F7", "A1", "Annex")).stdout
      .lines()
      .map(line => copy line)
    expect lines.size == 1 + 8 * 5
    expect lines[0] == "fragment,workshop,distance,limit,match,substituted,workshop_substituted"
    expect lines[5] == "F1 jug handle,Annex,,,too few sherds,,"
    expect lines[11].starts_with("F3 lamp,Red Quarry,") and lines[11].ends_with(",likely,Cs,Cs")
    expect lines[21].starts_with("F5 amphora toe,Harbour,") and lines[21].ends_with(",lookalike,,")
  })
}

test "--strays prints or saves its table, but never over readings" with scenarios {
  with_tool(() => {
    table = strays_header + "B5,Bay,9.77,6.38,stray,Ridge,,\n"
    expect run_command("--strays", input: one_stray) == CommandResult { stdout: table }
    expect run_command("--strays -o out", input: one_stray) == CommandResult {}
    expect read_file("out") == table
    expect run_command("in.csv --strays -o out") == CommandResult {}
    expect read_file("out") == strays_header
    expect run_command("--strays -o in.csv", input: one_stray)
      == refusal(2, "--out would overwrite the readings")
  })
}

test "--why prints or saves its table, but never over readings" with scenarios {
  input = bay_and_ridge + "tile,,9.5,3.1,8.8,40\n"
  table = why_header + """
    jug,Ridge,7.14,4.58,Cs,4,2.4,3,4.61
    lamp,Bay,8.51,4.58,Cs,2.7,3.6,4.4,5.34
    tile,Bay,15.42,4.58,Cs,8.8,3.6,4.4,11.41
    tile,Ridge,20.17,4.58,Cs,8.8,2.4,3,14.37

    """
  with_tool(() => {
    expect run_command("--why", input: input) == CommandResult { stdout: table }
    expect run_command("in.csv --why -o out") == CommandResult {}
    expect run_command("--why -o out", input: input) == CommandResult {}
    expect read_file("out") == table
    expect run_command("--why -o in.csv", input: input)
      == refusal(2, "--out would overwrite the readings")
  })
}

test "a spreadsheet's export is read, and a name with a comma is quoted" with scenarios {
  input = "\u{feff}" + """
    ,,,,,
    Sample,Workshop,Ni,Cs,Fe,Al
    "pit 4, rim",N/A, 84 ,4.0,4.5,8.3
    ,,,,,
    B4,bay,78,4.4,4.7,8.6
    B3,Bay,85,3.6,4.6,7.9
    B2, BAY ,92,4.2,4.3,8.4
    B1,Bay,80,3.9,4.4,8.1

    """
  with_tool(() => {
    expect run_command("--distances", input: input.replace("\n", "\r\n"))
      == CommandResult { stdout: distances_header + "\"pit 4, rim\",Bay,0.15,4.58,likely,,\n" }
  })
}

test "a name that a spreadsheet would run gets an apostrophe" with scenarios {
  name = each("=F5", "-F5", "+F5", "@F5")
  row = `"'` + name + `","Bay","0.15","4.58","likely","",""`
  with_tool(() => {
    expect run_command("--distances", input: bay + "{name},,8.3,4.5,4.0,84\n")
      == CommandResult { stdout: "{distances_header}{row}\n" }
  })
}

test "--strays with --distances is refused" with scenarios {
  with_tool(() => {
    result = run_command("--strays --distances", input: one_stray)
    expect result.exit_code == 2 and result.stdout == ""
    expect result.stderr.contains("--strays and --distances can't be used together")
  })
}

test "--why with another table is refused" with scenarios {
  with_tool(() => {
    result = run_command("--why {each("--distances", "--strays")}", input: bay_and_ridge)
    expect result.exit_code == 2 and result.stdout == ""
    expect result.stderr.contains("--why can't be used with --distances or --strays")
  })
}

test "input that can't be used is refused" with scenarios {
  with_tool(() => {
    expect run_command("missing") == refusal(2, "\"missing\": no such file or folder")
    expect run_command("", input: "") == refusal(1, "line 1: there's no header")
    expect run_command("", input: "sample,workshop,Fe,Al,Cs\nf,,1,2,3")
      == refusal(1, "at least 3 samples of known origin are needed to find two axes")
    write_file("latin.csv", [u8(0xe9)])
    expect run_command("latin.csv") == refusal(1, "the readings aren't UTF-8 text")
  })
}

test "a bad row is refused, with its line" with scenarios {
  with_tool(() => {
    expect run_command("", input: bay + "jug,,8.3,4.5,n.d.,84\n")
      == refusal(1, "line 6: Cs is \"n.d.\", not a number above 0 or a limit such as <0.5")
    expect run_command("--why", input: bay + "B2,,8.3,4.5,4.0,84\n")
      == refusal(1, "line 6: B2 is already on line 3")
  })
}

test "--why refuses the readings that --distances does" with scenarios {
  input = each("", "sample,workshop,Al,Ca,Fe\na,Bay,1,2,3", bay_and_ridge + "cup,,1,2,3,n.d.")
  with_tool(() => {
    result = run_command("--why", input: input)
    expect result.exit_code == 1 and result == run_command("--distances", input: input)
  })
}

test "--strays needs no axes" with scenarios {
  with_tool(() => {
    expect run_command("--strays", input: "sample,workshop,Al,Ca,Fe\na,Bay,1,2,3")
      == CommandResult { stdout: strays_header + "a,Bay,,,too few sherds,,,\n" }
  })
}

test "two sherds are listed by --strays, but give --distances no axes" with scenarios {
  input = """
    sample,workshop,Al,Fe,Cs,Ni
    B1,Bay,8.1,4.4,3.9,80
    B2,Bay,8.4,4.3,<4,92
    jug,,8.3,4.5,4.0,84

    """
  with_tool(() => {
    expect run_command("--strays", input: input) == CommandResult {
      stdout: strays_header + "B1,Bay,,,too few sherds,,,Cs\nB2,Bay,,,too few sherds,,Cs,Cs\n",
    }

    expect run_command("--distances", input: input)
      == refusal(1, "at least 3 samples of known origin are needed to find two axes")
  })
}

fn warning(strays: Str) -> Text { "clay-biplot: {strays}; see --strays and --set-aside\n" }

test "a stray still counts in the distances, with a warning" with scenarios {
  with_tool(() => {
    expect run_command("--distances", input: one_stray) == CommandResult {
      stdout: distances_header + """
        jug,Bay,0.52,4.49,likely,,
        jug,Ridge,7.14,4.58,no,,
        lamp,Ridge,0.10,4.58,likely,,
        lamp,Bay,1.76,4.49,likely,,

        """,
      stderr: warning("1 stray sherd still counts"),
    }
  })
}

test "a picture or a table with strays has one warning, and a refusal has none" with scenarios {
  options = each("", "--distances", "--why")
  with_tool(() => {
    expect run_command("{options} -o out", input: three_strays)
      == CommandResult { stderr: warning("3 stray sherds still count") }
    expect run_command("{options} -o in.csv", input: three_strays)
      == refusal(2, "--out would overwrite the readings")
    expect run_command("{options} -o out", input: valley + row_like("F7", "A1", "Annex"))
      == CommandResult {}
  })
}

test "in --why, a stray counts with a warning, unless it's set aside" with scenarios {
  input = bay_and_ridge_sherds + "B5,Bay,8.4,4.5,4.1,8.6\nvase,,8.3,4.5,8.0,84\n"
  with_tool(() => {
    expect run_command("--why", input: input) == CommandResult {
      stdout: why_header + """
        vase,Bay,9.61,4.49,Cs,8,3.6,4.4,0.51
        vase,Ridge,14.07,4.58,Cs,8,2.4,3,4.61

        """,
      stderr: warning("1 stray sherd still counts"),
    }

    expect run_command("--why --set-aside", input: input) == CommandResult {
      stdout: why_header + """
        B5,Bay,26.40,4.58,Ni,8.6,78,92,0.27
        B5,Ridge,31.66,4.58,Ni,8.6,118,140,6.44
        vase,Bay,9.53,4.58,Cs,8,3.6,4.4,0.09
        vase,Ridge,14.07,4.58,Cs,8,2.4,3,4.61

        """,
    }
  })
}

test "--set-aside measures a stray as a fragment, with no warning" with scenarios {
  with_tool(() => {
    expect run_command("--distances --set-aside", input: one_stray) == CommandResult {
      stdout: distances_header + """
        B5,Ridge,0.98,4.58,likely,,
        B5,Bay,9.77,4.58,no,,
        jug,Bay,0.15,4.58,likely,,
        jug,Ridge,7.14,4.58,no,,
        lamp,Ridge,0.10,4.58,likely,,
        lamp,Bay,8.51,4.58,no,,

        """,
    }

    expect run_command("--set-aside -o out", input: one_stray) == CommandResult {}
  })
}

test "a stray that's set aside takes its spelling and its substitutes with it" with scenarios {
  input = bay_and_ridge_sherds + "A5,BAY,8.4,6.1,<2.8,135\njug,,8.3,4.5,4.0,84\n"
  with_tool(() => {
    expect run_command("--distances", input: input) == CommandResult {
      stdout: distances_header + "jug,BAY,0.53,4.49,likely,,Cs\njug,Ridge,7.14,4.58,no,,\n",
      stderr: warning("1 stray sherd still counts"),
    }

    expect run_command("--distances --set-aside", input: input) == CommandResult {
      stdout: distances_header + """
        A5,Ridge,4.38,4.58,likely,Cs,
        A5,Bay,13.50,4.58,no,Cs,
        jug,Bay,0.15,4.58,likely,,
        jug,Ridge,7.14,4.58,no,,

        """,
    }
  })
}

test "--set-aside makes no difference to --strays, or if there are none" with scenarios {
  (options, input) =
    each(("--strays", three_strays), ("", valley), ("--distances", valley), ("--why", valley))
  with_tool(() => {
    expect run_command("--set-aside {options}", input: input) == run_command(options, input: input)
  })
}

test "--set-aside is refused if the sherds that are left give no axes" with scenarios {
  input = "sample,workshop,Al,Ca,Fe\na,Bay,10,9,9\nb,Bay,11,9,9\nc,Bay,12,9,9\nd,Bay,11,90,1"
  with_tool(() => {
    expect run_command("", input: input).exit_code == 0
    expect run_command("--set-aside", input: input)
      == refusal(1, "the samples of known origin vary in fewer than two directions")
  })
}
