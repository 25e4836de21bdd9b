// These tests run the real main on a simulated machine.
import server/scenarios { CommandResult, run_command, start_command }
import ./command/sites { DrawnSite, Plot, along_the_road, neighbours, roadside, two_fields }
import ./frame { Place }

// Runs the scene on a machine that has the command, and the site in the folder site/.
pub fn with_site(land: DrawnSite, scene: fn()) {
  files = sites.files_of(land)
  scenarios.run(
    main,
    autostart: false,
    files: files.map(((path, text)) => (path[..], text[..])),
    scene,
  )
}

pub const heading_row = "line,easting,northing\n"

// Writes the user's lines to mine.csv.
pub fn write_lines(rows: Str) { scenarios.write_file("mine.csv", heading_row + rows) }

pub const mine_alone = "site --width 10 --lines mine.csv"

pub fn refusal(exit_code: u8, message: Str) -> CommandResult {
  CommandResult { exit_code, stderr: "corridor: {message}\n" }
}

test "an end that can't be used exits with 2" with scenarios {
  with_site(roadside, () => {
    expect run_command("site --from 5,5 --to 1055,2005 --width 10")
      == refusal(2, "--from 5,5 is off the grid")
    expect run_command("site --from 1005,2005 --to 1055,2004.9 --width 10")
      == refusal(2, "--to 1055,2004.9 is less than half the width from the edge of the grid")
    expect run_command("site --from 1015,2016 --to 1055,2005 --width 10")
      == refusal(2, "--from 1015,2016 is less than half the width from a home")
    expect run_command("site --from 1005,2005 --to 1005,2005 --width 10")
      == refusal(2, "--from and --to are the same place")
  })
}

test "a wrong option exits with 2" with scenarios {
  with_site(roadside, () => {
    for wrong in [
      "--width 0", "--max-bend 180", "--max-bend nan", "--line-cost -1", "--routes 0", "--to 5",
    ] {
      outcome = run_command("{along_the_road} {wrong}")
      expect outcome.exit_code == 2 and outcome.stderr.contains(wrong.cut(' ').0)
    }
  })
}

test "a spacing that's finer than the grid can use exits with 2" with scenarios {
  with_site(roadside, () => {
    expect run_command("{along_the_road} --spacing 4.99")
      == refusal(2, "--spacing is less than half a cell")
    expect run_command("{along_the_road} --spacing 5").exit_code == 0
  })
}

test "a missing or damaged file exits with 2" with scenarios {
  with_site(roadside, () => {
    expect run_command(along_the_road.replace("site", "other"))
      == refusal(2, "other/owners.csv: no such file or folder")
    scenarios.write_file(
      "site/wetlands.asc",
      "ncols 6\nnrows 3\nxllcorner 1000\nyllcorner 2000\ncellsize 10\n0 0\n",
    )
    expect run_command(along_the_road) == refusal(2, "wetlands.asc: expected 18 cells, but found 2")
  })
}

test "a reader that goes away ends the tool with 141" with scenarios {
  with_site(roadside, () => {
    process = start_command(along_the_road)
    process.close_output()
    expect process.wait_for_exit(1m) == 141
  })
}

test "a line is checked with no search, and a faulty one exits with 4" with scenarios {
  with_site(roadside, () => {
    write_lines("road,1005,2005\nroad,1055,2005\n")
    sound = run_command(mine_alone)
    expect sound.exit_code == 0 and not sound.stdout.contains("search")
    expect sound.stdout.cut_text("\nLine road\n").1
      == run_command(along_the_road).stdout.cut_text("\nRoute 1\n").1

    faulty = run_command("{mine_alone} --width 10.01 --map out.svg")
    expect faulty.exit_code == 4 and faulty.stderr == ""
    expect faulty.stdout.ends_with("Leg 1 goes over the edge of the grid.\n")
    map = scenarios.read_file("out.svg") else panic("it was saved")
    expect map.contains("Line road: faulty")
  })
}

test "the ends may only be left out together, with --lines and without --save" with scenarios {
  with_site(roadside, () => {
    for (command, message) in [
      ("site --width 10", "--from is needed"),
      ("site --width 10 --from 1005,2005", "--to is needed"),
      ("site --width 10 --save out", "--from is needed"),
      ("{mine_alone} --to 1005,2005", "--from is needed"),
      ("{mine_alone} --from 1005,2005", "--to is needed"),
      ("{mine_alone} --save out", "--save needs --from and --to"),
    ] {
      expect run_command(command) == refusal(2, "{message} (see --help)")
    }
  })
}

test "a mistake in the lines exits with 2, and nothing is written" with scenarios {
  with_site(roadside, () => {
    command = "{along_the_road} --lines mine.csv --save out.csv --map out.svg"
    expect run_command(command) == refusal(2, "mine.csv: no such file or folder")
    write_lines("a,1005,2005\na,1060,2005\n")
    expect run_command(command) == refusal(2, "mine.csv: line a: 1060,2005 is off the grid")
    write_lines("a,1005,2005\na,1030,2005\na,1005,2005\n")
    expect run_command(command) == refusal(2, "line a doesn't join --from and --to")
    expect run_command("{command} --map mine.csv")
      == refusal(2, "--map would overwrite the --lines file")
    expect scenarios.read_file("out.csv") is none and scenarios.read_file("out.svg") is none
  })
}

const farms = DrawnSite {
  drawing: """
    4444444444444444
    4444444444444444
    4444444444444444
    4444444444444444
    11111222##223333
    1111122222223333
    1111122222223333
    11111222~~223333
    111112~~~~2233?3
    1111122222223333
    """,
  plots: [
    Plot { number: 1, owner: "Ada" },
    Plot { number: 2, owner: "Bo" },
    Plot { number: 3, owner: "Ada" },
    Plot { number: 4, owner: "Cy" },
  ],
  fees: [("Ada", 1000), ("Bo", 2000), ("Cy", 4000)],
  corner: Place { easting: 1000, northing: 2000 },
}

test "sound lines are measured as routes are, and compared" with scenarios {
  rows = """
    north fence,1010,2040
    north fence,1040,2060
    north fence,1070,2080
    north fence,1070,2080
    north fence,1110,2080
    north fence,1150,2040
    direct,1009.9962,2040.0049
    direct,1080,2039.999
    direct,1150,2040
    """
  expected = """
    2 lines of your own, checked for a width of 10 m and bends up to 60°

    Line            Cost  Length (m)  Bends  Owners  Verdict
    north fence  209,795         169      2       2  beaten by line direct
    direct        74,479         140      0       2  sound

    Line north fence

    +----------------+
    |       O***O    |
    |    ***    **   |
    |.A**....HH...**B|
    |    .   ~~ .    |
    |    . ~~~~ .  ? |
    +----------------+
    A start  B end  O bend  * line  . property line  = road  H home  ~ wetland  ? no data
    North is up. Each character is 10 m wide and 20 m tall.

    Point   Easting  Northing  Turn (°)
    start   1010.00   2040.00
    bend 1  1070.00   2080.00      33.7
    bend 2  1110.00   2080.00      45.0
    end     1150.00   2040.00

    Parcel  Owner  Area (m²)
    1       Ada          400
    3       Ada          322
    4       Cy         1,043
    Total              1,765

    Item                     Cost
    Ground                  1,765
    Line                   84,340
    Bends                 118,690
    Negotiating with Ada    1,000
    Negotiating with Cy     4,000
    Total                 209,795

    Line direct

    +----------------+
    |                |
    |                |
    |.A*************B|
    |    .   ~~ .    |
    |    . ~~~~ .  ? |
    +----------------+
    A start  B end  O bend  * line  . property line  = road  H home  ~ wetland  ? no data
    North is up. Each character is 10 m wide and 20 m tall.

    Point  Easting  Northing  Turn (°)
    start  1010.00   2040.00
    end    1150.00   2040.00

    Parcel  Owner  Area (m²)
    1       Ada          439
    2       Bo           700
    3       Ada          339
    Total              1,478

    Item                    Cost
    Ground                 1,479
    Line                  70,000
    Bends                      0
    Negotiating with Ada   1,000
    Negotiating with Bo    2,000
    Total                 74,479

    """
  with_site(farms, () => {
    write_lines(rows)
    expect run_command("site --width 10 --lines mine.csv") == CommandResult { stdout: expected }
  })
}

test "a faulty line gets every fault, in order" with scenarios {
  rows = """
    marsh,1010,2020
    marsh,1152,2020
    marsh,1157,2024
    marsh,1075,2060
    loop,1010,2070
    loop,1060,2070
    loop,1060,2090
    loop,1030,2090
    loop,1030,2040
    """
  expected = """
    2 lines of your own, checked for a width of 10 m and bends up to 60°

    Line   Cost  Length (m)  Bends  Owners  Verdict
    marsh     -         238      2       -  9 faults
    loop      -         150      3       -  4 faults

    Line marsh

    +----------------+
    |                |
    |       B        |
    |........*****...|
    | A*************O|
    |    . ~~~~ .  ? |
    +----------------+
    A start  B end  O bend  * line  . property line  = road  H home  ~ wetland  ? no data
    North is up. Each character is 10 m wide and 20 m tall.

    Point   Easting  Northing  Turn (°)
    start   1010.00   2020.00
    bend 1  1152.00   2020.00      38.7
    bend 2  1157.00   2024.00     117.6
    end     1075.00   2060.00

    Faults
    Leg 1 touches a wetland at 1065.00,2015.00.
    Leg 1 touches ground with no data at 1145.00,2015.00.
    Leg 2 touches ground with no data at 1145.00,2015.00.
    Leg 2 goes over the edge of the grid.
    Leg 3 touches a home at 1095.00,2055.00.
    Leg 3 goes over the edge of the grid.
    Bend 2 turns more than 60°.
    Bends 1 and 2 are less than 10 m apart.
    Legs 1 and 3 come too near each other.

    Line loop

    +----------------+
    |   O**O         |
    | A****O         |
    |...B....HH......|
    |    .   ~~ .    |
    |    . ~~~~ .  ? |
    +----------------+
    A start  B end  O bend  * line  . property line  = road  H home  ~ wetland  ? no data
    North is up. Each character is 10 m wide and 20 m tall.

    Point   Easting  Northing  Turn (°)
    start   1010.00   2070.00
    bend 1  1060.00   2070.00      90.0
    bend 2  1060.00   2090.00      90.0
    bend 3  1030.00   2090.00      90.0
    end     1030.00   2040.00

    Faults
    Bend 1 turns more than 60°.
    Bend 2 turns more than 60°.
    Bend 3 turns more than 60°.
    Legs 1 and 4 come too near each other.

    """
  with_site(farms, () => {
    write_lines(rows)
    expect run_command("site --width 10 --lines mine.csv")
      == CommandResult { exit_code: 4, stdout: expected }
  })
}

test "a line may be just at each limit, but not a centimetre over" with scenarios {
  rows = """
    exact,1005,2045
    exact,1110,2045
    exact,1110,2035
    exact,1155,2035
    over,1005,2045.01
    over,1110,2045.01
    over,1110,2035.02
    over,1155,2035.03
    """
  expected = """
    2 lines of your own, checked for a width of 10 m and bends up to 90°

    Line      Cost  Length (m)  Bends  Owners  Verdict
    exact  304,668         160      2       2  sound
    over         -         160      2       -  4 faults

    Line exact

    +----------------+
    |                |
    |                |
    |A**********O....|
    |    .   ~~ O***B|
    |    . ~~~~ .  ? |
    +----------------+
    A start  B end  O bend  * line  . property line  = road  H home  ~ wetland  ? no data
    North is up. Each character is 10 m wide and 20 m tall.

    Point   Easting  Northing  Turn (°)
    start   1005.00   2045.00
    bend 1  1110.00   2045.00      90.0
    bend 2  1110.00   2035.00      90.0
    end     1155.00   2035.00

    Parcel  Owner  Area (m²)
    1       Ada          489
    2       Bo           789
    3       Ada          389
    Total              1,667

    Item                     Cost
    Ground                  1,668
    Line                   80,000
    Bends                 220,000
    Negotiating with Ada    1,000
    Negotiating with Bo     2,000
    Total                 304,668

    Line over

    +----------------+
    |                |
    |                |
    |A**********O....|
    |    .   ~~ O***B|
    |    . ~~~~ .  ? |
    +----------------+
    A start  B end  O bend  * line  . property line  = road  H home  ~ wetland  ? no data
    North is up. Each character is 10 m wide and 20 m tall.

    Point   Easting  Northing  Turn (°)
    start   1005.00   2045.01
    bend 1  1110.00   2045.01      90.0
    bend 2  1110.00   2035.02      90.0
    end     1155.00   2035.03

    Faults
    Leg 1 touches a home at 1085.00,2055.00.
    Bend 2 turns more than 90°.
    Bends 1 and 2 are less than 10 m apart.
    Legs 1 and 3 come too near each other.

    """
  with_site(farms, () => {
    write_lines(rows)
    expect run_command("site --max-bend 90 --width 10 --lines mine.csv")
      == CommandResult { exit_code: 4, stdout: expected }
  })
}

test "a short stub elsewhere doesn't beat a whole line" with scenarios {
  rows = """
    stub,1012.3,2021.7
    stub,1032.3,2021.7
    bowed,1072.3,2021.7
    bowed,1042.3,2031.7
    bowed,1012.3,2021.7
    direct,1012.3,2021.7
    direct,1072.3,2021.7
    """
  expected = """
    3 lines of your own, checked for a width of 10 m and bends up to 60°

    Line      Cost  Length (m)  Bends  Owners  Verdict
    stub    11,279          20      0       1  sound
    bowed   92,454          63      1       2  beaten by line direct
    direct  33,918          60      0       2  sound

    Line stub

    +--------+
    | A*B.   |
    |    .   |
    +--------+
    A start  B end  O bend  * line  . property line  = road  H home  ~ wetland  ? no data
    North is up. Each character is 10 m wide and 20 m tall.

    Point  Easting  Northing  Turn (°)
    start  1012.30   2021.70
    end    1032.30   2021.70

    Parcel  Owner  Area (m²)
    1       Ames         279
    Total                279

    Item                     Cost
    Ground                    279
    Line                   10,000
    Bends                       0
    Negotiating with Ames   1,000
    Total                  11,279

    Line bowed

    +--------+
    | B**O**A|
    |    .   |
    +--------+
    A start  B end  O bend  * line  . property line  = road  H home  ~ wetland  ? no data
    North is up. Each character is 10 m wide and 20 m tall.

    Point   Easting  Northing  Turn (°)
    start   1072.30   2021.70
    bend 1  1042.30   2031.70      36.9
    end     1012.30   2021.70

    Parcel  Owner  Area (m²)
    1       Ames         461
    2       Birch        250
    Total                711

    Item                      Cost
    Ground                     961
    Line                    31,623
    Bends                   56,870
    Negotiating with Ames    1,000
    Negotiating with Birch   2,000
    Total                   92,454

    Line direct

    +--------+
    | A*****B|
    |    .   |
    +--------+
    A start  B end  O bend  * line  . property line  = road  H home  ~ wetland  ? no data
    North is up. Each character is 10 m wide and 20 m tall.

    Point  Easting  Northing  Turn (°)
    start  1012.30   2021.70
    end    1072.30   2021.70

    Parcel  Owner  Area (m²)
    1       Ames         439
    2       Birch        239
    Total                678

    Item                      Cost
    Ground                     918
    Line                    30,000
    Bends                        0
    Negotiating with Ames    1,000
    Negotiating with Birch   2,000
    Total                   33,918

    """
  with_site(two_fields, () => {
    write_lines(rows)
    expect run_command(mine_alone) == CommandResult { stdout: expected }
  })
}

const two_halves = DrawnSite {
  ..neighbours("111111222222\n".repeat(6)),
  corner: Place { easting: 0, northing: 0 },
}

test "a blank row in the lines is skipped, and doesn't end a line" with scenarios {
  expected = """
    2 lines of your own, checked for a width of 10 m and bends up to 60°

    Line     Cost  Length (m)  Bends  Owners  Verdict
    a      54,079         100      0       2  sound
    b     109,722         104      1       2  beaten by line a

    Line a

    +------------+
    |     .      |
    | A*********B|
    |     .      |
    +------------+
    A start  B end  O bend  * line  . property line  = road  H home  ~ wetland  ? no data
    North is up. Each character is 10 m wide and 20 m tall.

    Point  Easting  Northing  Turn (°)
    start    10.00     30.00
    end     110.00     30.00

    Parcel  Owner  Area (m²)
    1       Ames         539
    2       Birch        539
    Total              1,078

    Item                      Cost
    Ground                   1,079
    Line                    50,000
    Bends                        0
    Negotiating with Ames    1,000
    Negotiating with Birch   2,000
    Total                   54,079

    Line b

    +------------+
    |    **O*    |
    | A** .  ***B|
    |     .      |
    +------------+
    A start  B end  O bend  * line  . property line  = road  H home  ~ wetland  ? no data
    North is up. Each character is 10 m wide and 20 m tall.

    Point   Easting  Northing  Turn (°)
    start     10.00     30.00
    bend 1    60.00     45.00      33.4
    end      110.00     30.00

    Parcel  Owner  Area (m²)
    1       Ames         561
    2       Birch        561
    Total              1,122

    Item                       Cost
    Ground                    1,122
    Line                     52,202
    Bends                    53,398
    Negotiating with Ames     1,000
    Negotiating with Birch    2,000
    Total                   109,722

    """
  with_site(two_halves, () => {
    write_lines(",,\na,10,30\na,110,30\n,,\n,,\nb,10,30\nb,60,45\n,,\nb,110,30\n,,\n")
    expect run_command(mine_alone) == CommandResult { stdout: expected }
  })
}

test "blank rows are no lines, and a row with coordinates still needs a name" with scenarios {
  (rows, message) = each(
    (",,\n,,\n", "there are no lines"),
    ("a,10,30\n,,\n,60,45\na,110,30\n", "a line has no name"),
  )
  with_site(two_halves, () => {
    write_lines(rows)
    expect run_command(mine_alone) == refusal(2, "mine.csv: {message}")
  })
}
