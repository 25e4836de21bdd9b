// How the command reads, checks and compares the user's lines, with no search.
import server/scenarios { CommandResult, run_command }
import ../frame { Place }
import ../main { mine_alone, refusal, with_site, write_lines }
import ./sites { DrawnSite, Plot, along_the_road, neighbours, roadside, two_fields }

test "a line is checked with no search, and a faulty one exits with 4" with scenarios {
  with_site(roadside, () => {
    write_lines("road,1005,2005\nroad,1055,2005\n")
    sound = run_command(mine_alone)
    expect sound.exit_code == 0 and not sound.stdout.contains("search")
    expect sound.stdout.cut_text("\nLine road\n").1
      == run_command(along_the_road).stdout.cut_text("\nRoute 1\n").1

    faulty = run_command("{mine_alone} --width 10.01 --map out.svg")
    expect faulty.exit_code == 4 and faulty.stderr == ""
    expect faulty.stdout.ends_with("Leg 1 goes over the edge of the grid.\n")
    map = scenarios.read_file("out.svg") else panic("it was saved")
    expect map.contains("Line road: faulty")
  })
}

const farms = DrawnSite {
  drawing: """
    4444444444444444
    4444444444444444
    4444444444444444
    4444444444444444
    11111222##223333
    1111122222223333
    1111122222223333
    11111222~~223333
    111112~~~~2233?3
    1111122222223333
    """,
  plots: [
    Plot { number: 1, owner: "Ada" },
    Plot { number: 2, owner: "Bo" },
    Plot { number: 3, owner: "Ada" },
    Plot { number: 4, owner: "Cy" },
  ],
  fees: [("Ada", 1000), ("Bo", 2000), ("Cy", 4000)],
  corner: Place { easting: 1000, northing: 2000 },
}

test "sound lines are measured as routes are, and compared" with scenarios {
  rows = """
    north fence,1010,2040
    north fence,1040,2060
    north fence,1070,2080
    north fence,1070,2080
    north fence,1110,2080
    north fence,1150,2040
    direct,1009.9962,2040.0049
    direct,1080,2039.999
    direct,1150,2040
    """
  expected = """
    2 lines of your own, checked for a width of 10 m and bends up to 60°

    Line            Cost  Length (m)  Bends  Owners  Verdict
    north fence  209,795         169      2       2  beaten by line direct
    direct        74,479         140      0       2  sound

    Line north fence

    +----------------+
    |       O***O    |
    |    ***    **   |
    |.A**....HH...**B|
    |    .   ~~ .    |
    |    . ~~~~ .  ? |
    +----------------+
    A start  B end  O bend  * line  . property line  = road  H home  ~ wetland  ? no data
    North is up. Each character is 10 m wide and 20 m tall.

    Point   Easting  Northing  Turn (°)
    start   1010.00   2040.00
    bend 1  1070.00   2080.00      33.7
    bend 2  1110.00   2080.00      45.0
    end     1150.00   2040.00

    Parcel  Owner  Area (m²)
    1       Ada          400
    3       Ada          322
    4       Cy         1,043
    Total              1,765

    Item                     Cost
    Ground                  1,765
    Line                   84,340
    Bends                 118,690
    Negotiating with Ada    1,000
    Negotiating with Cy     4,000
    Total                 209,795

    Line direct

    +----------------+
    |                |
    |                |
    |.A*************B|
    |    .   ~~ .    |
    |    . ~~~~ .  ? |
    +----------------+
    A start  B end  O bend  * line  . property line  = road  H home  ~ wetland  ? no data
    North is up. Each character is 10 m wide and 20 m tall.

    Point  Easting  Northing  Turn (°)
    start  1010.00   2040.00
    end    1150.00   2040.00

    Parcel  Owner  Area (m²)
    1       Ada          439
    2       Bo           700
    3       Ada          339
    Total              1,478

    Item                    Cost
    Ground                 1,479
    Line                  70,000
    Bends                      0
    Negotiating with Ada   1,000
    Negotiating with Bo    2,000
    Total                 74,479

    """
  with_site(farms, () => {
    write_lines(rows)
    expect run_command(mine_alone) == CommandResult { stdout: expected }
  })
}

// The two tables don't spell the owners' names alike.
test "a line is charged the prices on the command line, and each owner's fee once" with scenarios {
  land = DrawnSite {
    drawing: "11112222333333\n".repeat(6),
    plots: [
      Plot { number: 1, owner: "Ames", ground_cost: 4 },
      Plot { number: 2, owner: "BIRCH", ground_cost: 4 },
      Plot { number: 3, owner: " ames ", ground_cost: 4 },
    ],
    fees: [("Ames", 1000), ("Birch", 2000)],
    road_row: 1,
  }

  expected = """
    1 line of your own, checked for a width of 10 m and bends up to 60°

    Line   Cost  Length (m)  Bends  Owners  Verdict
    road  7,767         130      1       2  sound

    Line road

    +--------------+
    |   .   .     B|
    |   .   . **** |
    |=A*******O====|
    +--------------+
    A start  B end  O bend  * line  . property line  = road  H home  ~ wetland  ? no data
    North is up. Each character is 10 m wide and 20 m tall.

    Point   Easting  Northing  Turn (°)
    start     10.00     15.00
    bend 1    90.00     15.00      36.9
    end      130.00     45.00

    Parcel  Owner  Area (m²)
    1       Ames         339
    2       Birch        400
    3       Ames         639
    Total              1,378

    Item                     Cost
    Ground                  2,746
    Line                      910
    Bends                   1,111
    Negotiating with Ames   1,000
    Negotiating with Birch  2,000
    Total                   7,767

    """
  with_site(land, () => {
    write_lines("road,10,15\nroad,90,15\nroad,130,45\n")
    expect run_command(
      "{mine_alone} --road-percent 25 --line-cost 7 --bend-cost 1000 --degree-cost 3"
    ) == CommandResult { stdout: expected }
  })
}

test "a faulty line gets every fault, in order" with scenarios {
  rows = """
    marsh,1010,2020
    marsh,1152,2020
    marsh,1157,2024
    marsh,1075,2060
    loop,1010,2070
    loop,1060,2070
    loop,1060,2090
    loop,1030,2090
    loop,1030,2040
    """
  expected = """
    2 lines of your own, checked for a width of 10 m and bends up to 60°

    Line   Cost  Length (m)  Bends  Owners  Verdict
    marsh     -         238      2       -  9 faults
    loop      -         150      3       -  4 faults

    Line marsh

    +----------------+
    |                |
    |       B        |
    |........*****...|
    | A*************O|
    |    . ~~~~ .  ? |
    +----------------+
    A start  B end  O bend  * line  . property line  = road  H home  ~ wetland  ? no data
    North is up. Each character is 10 m wide and 20 m tall.

    Point   Easting  Northing  Turn (°)
    start   1010.00   2020.00
    bend 1  1152.00   2020.00      38.7
    bend 2  1157.00   2024.00     117.6
    end     1075.00   2060.00

    Faults
    Leg 1 touches a wetland at 1065.00,2015.00.
    Leg 1 touches ground with no data at 1145.00,2015.00.
    Leg 2 touches ground with no data at 1145.00,2015.00.
    Leg 2 goes over the edge of the grid.
    Leg 3 touches a home at 1095.00,2055.00.
    Leg 3 goes over the edge of the grid.
    Bend 2 turns more than 60°.
    Bends 1 and 2 are less than 10 m apart.
    Legs 1 and 3 come too near each other.

    Line loop

    +----------------+
    |   O**O         |
    | A****O         |
    |...B....HH......|
    |    .   ~~ .    |
    |    . ~~~~ .  ? |
    +----------------+
    A start  B end  O bend  * line  . property line  = road  H home  ~ wetland  ? no data
    North is up. Each character is 10 m wide and 20 m tall.

    Point   Easting  Northing  Turn (°)
    start   1010.00   2070.00
    bend 1  1060.00   2070.00      90.0
    bend 2  1060.00   2090.00      90.0
    bend 3  1030.00   2090.00      90.0
    end     1030.00   2040.00

    Faults
    Bend 1 turns more than 60°.
    Bend 2 turns more than 60°.
    Bend 3 turns more than 60°.
    Legs 1 and 4 come too near each other.

    """
  with_site(farms, () => {
    write_lines(rows)
    expect run_command(mine_alone) == CommandResult { exit_code: 4, stdout: expected }
  })
}

test "a line may be just at each limit, but not a centimetre over" with scenarios {
  rows = """
    exact,1005,2045
    exact,1110,2045
    exact,1110,2035
    exact,1155,2035
    over,1005,2045.01
    over,1110,2045.01
    over,1110,2035.02
    over,1155,2035.03
    """
  expected = """
    2 lines of your own, checked for a width of 10 m and bends up to 90°

    Line      Cost  Length (m)  Bends  Owners  Verdict
    exact  304,668         160      2       2  sound
    over         -         160      2       -  4 faults

    Line exact

    +----------------+
    |                |
    |                |
    |A**********O....|
    |    .   ~~ O***B|
    |    . ~~~~ .  ? |
    +----------------+
    A start  B end  O bend  * line  . property line  = road  H home  ~ wetland  ? no data
    North is up. Each character is 10 m wide and 20 m tall.

    Point   Easting  Northing  Turn (°)
    start   1005.00   2045.00
    bend 1  1110.00   2045.00      90.0
    bend 2  1110.00   2035.00      90.0
    end     1155.00   2035.00

    Parcel  Owner  Area (m²)
    1       Ada          489
    2       Bo           789
    3       Ada          389
    Total              1,667

    Item                     Cost
    Ground                  1,668
    Line                   80,000
    Bends                 220,000
    Negotiating with Ada    1,000
    Negotiating with Bo     2,000
    Total                 304,668

    Line over

    +----------------+
    |                |
    |                |
    |A**********O....|
    |    .   ~~ O***B|
    |    . ~~~~ .  ? |
    +----------------+
    A start  B end  O bend  * line  . property line  = road  H home  ~ wetland  ? no data
    North is up. Each character is 10 m wide and 20 m tall.

    Point   Easting  Northing  Turn (°)
    start   1005.00   2045.01
    bend 1  1110.00   2045.01      90.0
    bend 2  1110.00   2035.02      90.0
    end     1155.00   2035.03

    Faults
    Leg 1 touches a home at 1085.00,2055.00.
    Bend 2 turns more than 90°.
    Bends 1 and 2 are less than 10 m apart.
    Legs 1 and 3 come too near each other.

    """
  with_site(farms, () => {
    write_lines(rows)
    expect run_command("site --max-bend 90 --width 10 --lines mine.csv")
      == CommandResult { exit_code: 4, stdout: expected }
  })
}

const two_halves = DrawnSite {
  ..neighbours("111111222222\n".repeat(6)),
  corner: Place { easting: 0, northing: 0 },
}

test "a least span that's under the width is also how near two legs may be" with scenarios {
  rows = """
    five,10,20
    five,60,20
    five,60,25
    five,110,25
    less,10,20
    less,60,20
    less,60,24.99
    less,110,24.99
    """
  expected = """
    2 lines of your own, checked for a width of 10 m and bends up to 90°

    Line     Cost  Length (m)  Bends  Owners  Verdict
    five  274,618         105      2       1  sound
    less        -         105      2       -  2 faults

    Line five

    +------------+
    |            |
    | A****O****B|
    |            |
    +------------+
    A start  B end  O bend  * line  . property line  = road  H home  ~ wetland  ? no data
    North is up. Each character is 10 m wide and 20 m tall.

    Point   Easting  Northing  Turn (°)
    start     10.00     20.00
    bend 1    60.00     20.00      90.0
    bend 2    60.00     25.00      90.0
    end      110.00     25.00

    Parcel  Owner  Area (m²)
    1       Ames       1,118
    Total              1,118

    Item                      Cost
    Ground                   1,118
    Line                    52,500
    Bends                  220,000
    Negotiating with Ames    1,000
    Total                  274,618

    Line less

    +------------+
    |            |
    | A****O****B|
    |            |
    +------------+
    A start  B end  O bend  * line  . property line  = road  H home  ~ wetland  ? no data
    North is up. Each character is 10 m wide and 20 m tall.

    Point   Easting  Northing  Turn (°)
    start     10.00     20.00
    bend 1    60.00     20.00      90.0
    bend 2    60.00     24.99      90.0
    end      110.00     24.99

    Faults
    Bends 1 and 2 are less than 5 m apart.
    Legs 1 and 3 come too near each other.

    """
  with_site(DrawnSite { ..two_halves, drawing: "111111111111\n".repeat(6) }, () => {
    write_lines(rows)
    expect run_command("{mine_alone} --min-span 5 --max-bend 90")
      == CommandResult { exit_code: 4, stdout: expected }
  })
}

test "a short stub elsewhere doesn't beat a whole line" with scenarios {
  rows = """
    stub,1012.3,2021.7
    stub,1032.3,2021.7
    bowed,1072.3,2021.7
    bowed,1042.3,2031.7
    bowed,1012.3,2021.7
    direct,1012.3,2021.7
    direct,1072.3,2021.7
    """
  expected = """
    3 lines of your own, checked for a width of 10 m and bends up to 60°

    Line      Cost  Length (m)  Bends  Owners  Verdict
    stub    11,279          20      0       1  sound
    bowed   92,454          63      1       2  beaten by line direct
    direct  33,918          60      0       2  sound

    Line stub

    +--------+
    | A*B.   |
    |    .   |
    +--------+
    A start  B end  O bend  * line  . property line  = road  H home  ~ wetland  ? no data
    North is up. Each character is 10 m wide and 20 m tall.

    Point  Easting  Northing  Turn (°)
    start  1012.30   2021.70
    end    1032.30   2021.70

    Parcel  Owner  Area (m²)
    1       Ames         279
    Total                279

    Item                     Cost
    Ground                    279
    Line                   10,000
    Bends                       0
    Negotiating with Ames   1,000
    Total                  11,279

    Line bowed

    +--------+
    | B**O**A|
    |    .   |
    +--------+
    A start  B end  O bend  * line  . property line  = road  H home  ~ wetland  ? no data
    North is up. Each character is 10 m wide and 20 m tall.

    Point   Easting  Northing  Turn (°)
    start   1072.30   2021.70
    bend 1  1042.30   2031.70      36.9
    end     1012.30   2021.70

    Parcel  Owner  Area (m²)
    1       Ames         461
    2       Birch        250
    Total                711

    Item                      Cost
    Ground                     961
    Line                    31,623
    Bends                   56,870
    Negotiating with Ames    1,000
    Negotiating with Birch   2,000
    Total                   92,454

    Line direct

    +--------+
    | A*****B|
    |    .   |
    +--------+
    A start  B end  O bend  * line  . property line  = road  H home  ~ wetland  ? no data
    North is up. Each character is 10 m wide and 20 m tall.

    Point  Easting  Northing  Turn (°)
    start  1012.30   2021.70
    end    1072.30   2021.70

    Parcel  Owner  Area (m²)
    1       Ames         439
    2       Birch        239
    Total                678

    Item                      Cost
    Ground                     918
    Line                    30,000
    Bends                        0
    Negotiating with Ames    1,000
    Negotiating with Birch   2,000
    Total                   33,918

    """
  with_site(two_fields, () => {
    write_lines(rows)
    expect run_command(mine_alone) == CommandResult { stdout: expected }
  })
}

test "a blank row in the lines is skipped, and doesn't end a line" with scenarios {
  expected = """
    2 lines of your own, checked for a width of 10 m and bends up to 60°

    Line     Cost  Length (m)  Bends  Owners  Verdict
    a      54,079         100      0       2  sound
    b     109,722         104      1       2  beaten by line a

    Line a

    +------------+
    |     .      |
    | A*********B|
    |     .      |
    +------------+
    A start  B end  O bend  * line  . property line  = road  H home  ~ wetland  ? no data
    North is up. Each character is 10 m wide and 20 m tall.

    Point  Easting  Northing  Turn (°)
    start    10.00     30.00
    end     110.00     30.00

    Parcel  Owner  Area (m²)
    1       Ames         539
    2       Birch        539
    Total              1,078

    Item                      Cost
    Ground                   1,079
    Line                    50,000
    Bends                        0
    Negotiating with Ames    1,000
    Negotiating with Birch   2,000
    Total                   54,079

    Line b

    +------------+
    |    **O*    |
    | A** .  ***B|
    |     .      |
    +------------+
    A start  B end  O bend  * line  . property line  = road  H home  ~ wetland  ? no data
    North is up. Each character is 10 m wide and 20 m tall.

    Point   Easting  Northing  Turn (°)
    start     10.00     30.00
    bend 1    60.00     45.00      33.4
    end      110.00     30.00

    Parcel  Owner  Area (m²)
    1       Ames         561
    2       Birch        561
    Total              1,122

    Item                       Cost
    Ground                    1,122
    Line                     52,202
    Bends                    53,398
    Negotiating with Ames     1,000
    Negotiating with Birch    2,000
    Total                   109,722

    """
  with_site(two_halves, () => {
    write_lines(",,\na,10,30\na,110,30\n,,\n,,\nb,10,30\nb,60,45\n,,\nb,110,30\n,,\n")
    expect run_command(mine_alone) == CommandResult { stdout: expected }
  })
}

test "blank rows are no lines, and a row with coordinates still needs a name" with scenarios {
  (rows, message) = each(
    (",,\n,,\n", "there are no lines"),
    ("a,10,30\n,,\n,60,45\na,110,30\n", "a line has no name"),
  )
  with_site(two_halves, () => {
    write_lines(rows)
    expect run_command(mine_alone) == refusal(2, "mine.csv: {message}")
  })
}
