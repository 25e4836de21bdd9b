// Runs the real main on a simulated machine. The tests here are of the input that it refuses, and
// of how it exits. Each other subject has a file in command/, beside the sites that they share.
import server/scenarios { CommandResult, run_command, start_command }
import ./command/sites { DrawnSite, along_the_road, roadside }

// Runs the scene on a machine that has the command, and the site in the folder site/.
pub fn with_site(land: DrawnSite, scene: fn()) {
  files = sites.files_of(land)
  scenarios.run(
    main,
    autostart: false,
    files: files.map(((path, text)) => (path[..], text[..])),
    scene,
  )
}

pub const heading_row = "line,easting,northing\n"

// Writes the user's lines to mine.csv.
pub fn write_lines(rows: Str) { scenarios.write_file("mine.csv", heading_row + rows) }

pub const mine_alone = "site --width 10 --lines mine.csv"

pub fn refusal(exit_code: u8, message: Str) -> CommandResult {
  CommandResult { exit_code, stderr: "corridor: {message}\n" }
}

test "a wrong option exits with 2" with scenarios {
  with_site(roadside, () => {
    for wrong in [
      "--width 0", "--max-bend 180", "--max-bend nan", "--line-cost -1", "--routes 0", "--to 5",
    ] {
      outcome = run_command("{along_the_road} {wrong}")
      expect outcome.exit_code == 2 and outcome.stderr.contains(wrong.cut(' ').0)
    }
  })
}

test "the ends may only be left out together, with --lines and without --save" with scenarios {
  with_site(roadside, () => {
    for (command, message) in [
      ("site --width 10", "--from is needed"),
      ("site --width 10 --from 1005,2005", "--to is needed"),
      ("site --width 10 --save out", "--from is needed"),
      ("{mine_alone} --to 1005,2005", "--from is needed"),
      ("{mine_alone} --from 1005,2005", "--to is needed"),
      ("{mine_alone} --save out", "--save needs --from and --to"),
    ] {
      expect run_command(command) == refusal(2, "{message} (see --help)")
    }
  })
}

test "a spacing that's finer than the grid can use exits with 2" with scenarios {
  with_site(roadside, () => {
    expect run_command("{along_the_road} --spacing 4.99")
      == refusal(2, "--spacing is less than half a cell")
    expect run_command("{along_the_road} --spacing 5").exit_code == 0
  })
}

test "an end that can't be used exits with 2" with scenarios {
  with_site(roadside, () => {
    expect run_command("site --from 5,5 --to 1055,2005 --width 10")
      == refusal(2, "--from 5,5 is off the grid")
    expect run_command("site --from 1005,2005 --to 1055,2004.9 --width 10")
      == refusal(2, "--to 1055,2004.9 is less than half the width from the edge of the grid")
    expect run_command("site --from 1015,2016 --to 1055,2005 --width 10")
      == refusal(2, "--from 1015,2016 is less than half the width from a home")
    expect run_command("site --from 1005,2005 --to 1005,2005 --width 10")
      == refusal(2, "--from and --to are the same place")
  })
}

test "an end may be just half the width from a home, but not a centimetre nearer" with scenarios {
  with_site(roadside, () => {
    expect run_command("site --from 1025,2025 --to 1035,2025 --width 10").exit_code == 0
    expect run_command("site --from 1024.99,2025 --to 1035,2025 --width 10")
      == refusal(2, "--from 1024.99,2025 is less than half the width from a home")
  })
}

test "a missing or damaged file exits with 2" with scenarios {
  with_site(roadside, () => {
    expect run_command(along_the_road.replace("site", "other"))
      == refusal(2, "other/owners.csv: no such file or folder")
    scenarios.write_file(
      "site/wetlands.asc",
      "ncols 6\nnrows 3\nxllcorner 1000\nyllcorner 2000\ncellsize 10\n0 0\n",
    )
    expect run_command(along_the_road) == refusal(2, "wetlands.asc: expected 18 cells, but found 2")
  })
}

test "a mistake in the lines exits with 2, and nothing is written" with scenarios {
  with_site(roadside, () => {
    command = "{along_the_road} --lines mine.csv --save out.csv --map out.svg"
    expect run_command(command) == refusal(2, "mine.csv: no such file or folder")
    write_lines("a,1005,2005\na,1060,2005\n")
    expect run_command(command) == refusal(2, "mine.csv: line a: 1060,2005 is off the grid")
    write_lines("a,1005,2005\na,1030,2005\na,1005,2005\n")
    expect run_command(command) == refusal(2, "line a doesn't join --from and --to")
    expect run_command("{command} --map mine.csv")
      == refusal(2, "--map would overwrite the --lines file")
    expect scenarios.read_file("out.csv") is none and scenarios.read_file("out.svg") is none
  })
}

test "a reader that goes away ends the tool with 141" with scenarios {
  with_site(roadside, () => {
    process = start_command(along_the_road)
    process.close_output()
    expect process.wait_for_exit(1m) == 141
  })
}
