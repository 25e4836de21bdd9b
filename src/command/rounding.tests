// What the command does with `--round`.
import server/scenarios { CommandResult, run_command }
import ../frame { Place }
import ../main { with_site, write_lines }
import ./sites {
  DrawnSite, Plot, across_the_field, along_the_lane, field, lane, neighbours, two_fields,
}

const over_two_fields = "site --from=1012.67,2016.91 --to=1071.94,2024.53 --routes 1 --width 10"

test "the ends aren't rounded" with scenarios {
  expected = """
    1 corridor, 10 m wide, with no bend over 60°

    Route    Cost  Length (m)  Bends  Owners  Best for
    1      33,792          60      0       2  cost, length, bends, owners

    Route 1

    +--------+
    |    **B |
    | A***   |
    +--------+
    A start  B end  O bend  * line  . property line  = road  H home  ~ wetland  ? no data
    North is up. Each character is 10 m wide and 20 m tall.

    Point  Easting  Northing  Turn (°)
    start  1012.67   2016.91
    end    1071.94   2024.53

    Parcel  Owner  Area (m²)
    1       Ames         439
    2       Birch        237
    Total                676

    Item                      Cost
    Ground                     913
    Line                    29,879
    Bends                        0
    Negotiating with Ames    1,000
    Negotiating with Birch   2,000
    Total                   33,792

    """
  with_site(two_fields, () => {
    expect run_command("{over_two_fields} --round 10") == CommandResult { stdout: expected }
  })
}

test "the step has the form and limits of the width" with scenarios {
  with_site(two_fields, () => {
    for wrong in ["0", "-1", "0.001", "1.005", "1000000.01", "nan"] {
      as_width = run_command("{over_two_fields} --width {wrong}").stderr
      expect run_command("{over_two_fields} --round {wrong}")
        == CommandResult { exit_code: 2, stderr: as_width.replace("--width", "--round") }
    }

    for step in ["0.01", "1000000"] {
      expect run_command("{over_two_fields} --round {step}") == run_command(over_two_fields)
    }
  })
}

test "a coordinate that's halfway goes to the even multiple, below zero too" with scenarios {
  drawing = "2222222\n2111112\n" + "2122222\n".repeat(4) + "2222222"
  expected = """
    1 corridor, 10 m wide, with no bend over 100°

    Route    Cost  Length (m)  Bends  Owners  Best for
    1      38,444          79      1       2  cost, length, bends, owners

    Route 1

    +-------+
    |       |
    |.O***B |
    |.*     |
    | A     |
    +-------+
    A start  B end  O bend  * line  . property line  = road  H home  ~ wetland  ? no data
    North is up. Each character is 10 m wide and 20 m tall.

    Point   Easting  Northing  Turn (°)
    start    -86.50   -185.50
    bend 1   -86.00   -146.00      88.5
    end      -46.50   -145.50

    Parcel  Owner  Area (m²)
    1       Ames         848
    2       Birch         15
    Total                863

    Item                      Cost
    Ground                  14,654
    Line                       790
    Bends                   20,000
    Negotiating with Ames    1,000
    Negotiating with Birch   2,000
    Total                   38,444

    """
  corner = Place { easting: -101.5, northing: -200.5 }
  with_site(DrawnSite { ..neighbours(drawing, birch_ground: 900), corner }, () => {
    expect run_command(
      "site --from=-86.5,-185.5 --to=-46.5,-145.5 --max-bend 100 --line-cost 10 "
        + "--degree-cost 0 --routes 1 --width 10 --round 1"
    ) == CommandResult { stdout: expected }
  })
}

// Birch's land is in the way.
const birch_between = "11111111111111\n".repeat(5) + "11111222211111\n".repeat(4)

const past_birch =
  "site --from=1012.67,2026.91 --to=1131.94,2024.53 --max-bend 90 --routes 1 --width 10"

test "a rounded route is printed, drawn and saved, and isn't rounded again as a line"
    with scenarios {
  expected = """
    1 corridor, 10 m wide, with no bend over 90°

    Route     Cost  Length (m)  Bends  Owners  Best for
    1      146,862         133      1       2  cost, length, bends, owners

    Route 1

    +--------------+
    |              |
    |              |
    |    ***O**    |
    | A**..... **B |
    |    .   .     |
    +--------------+
    A start  B end  O bend  * line  . property line  = road  H home  ~ wetland  ? no data
    North is up. Each character is 10 m wide and 20 m tall.

    Point   Easting  Northing  Turn (°)
    start   1012.67   2026.91
    bend 1  1075.00   2055.00      52.4
    end     1131.94   2024.53

    Parcel  Owner  Area (m²)
    1       Ames       1,398
    2       Birch          9
    Total              1,407

    Item                       Cost
    Ground                    4,976
    Line                     66,474
    Bends                    72,412
    Negotiating with Ames     1,000
    Negotiating with Birch    2,000
    Total                   146,862

    """
  summary = """
    1 line of your own, checked for a width of 10 m and bends up to 90°

    Line     Cost  Length (m)  Bends  Owners  Verdict
    1     146,862         133      1       2  sound

    """
  details = expected.cut_text("\nRoute 1\n").1 else panic("it has a route")
  with_site(neighbours(birch_between, birch_ground: 400), () => {
    expect run_command("{past_birch} --round 5 --save routes.csv --map out.svg")
      == CommandResult { stdout: expected }
    map = scenarios.read_file("out.svg") else panic("it was saved")
    expect map.contains("146,862") and map.contains("2 Birch: 9 m²")
    expect run_command("site --width 10 --max-bend 90 --lines routes.csv --round 10")
      == CommandResult { stdout: "{summary}\nLine 1\n{details}" }
  })
}

test "a line of the user's isn't rounded when there's a search either" with scenarios {
  with_site(field, () => {
    write_lines("dogleg,110,30\ndogleg,61.23,41.23\ndogleg,10,30\n")
    command = "{across_the_field} --lines mine.csv"
    expect run_command("{command} --round 20") == run_command(command)
  })
}

// The lane is just as wide as the strip, so the bend has only one place to be.
test "a bend that can't be rounded stays where it was found, with a warning" with scenarios {
  with_site(lane, () => {
    unrounded = run_command(along_the_lane)
    expect unrounded.stdout.contains("bend 1    65.00      5.00      90.0")
    expect run_command("{along_the_lane} --round 5") == unrounded
    expect run_command("{along_the_lane} --round {each(2, 13, 1_000_000)}") == CommandResult {
      stdout: unrounded.stdout,
      stderr: "corridor: bend 1 of route 1 isn't rounded, since that would break a rule\n",
    }
  })
}

test "a bend is rounded the other way to spare an owner" with scenarios {
  expected = """
    1 corridor, 10 m wide, with no bend over 90°

    Route     Cost  Length (m)  Bends  Owners  Best for
    1      151,020         138      1       1  cost, length, bends, owners

    Route 1

    +--------------+
    |              |
    |              |
    |    ***O**    |
    | A**..... **B |
    |    .   .     |
    +--------------+
    A start  B end  O bend  * line  . property line  = road  H home  ~ wetland  ? no data
    North is up. Each character is 10 m wide and 20 m tall.

    Point   Easting  Northing  Turn (°)
    start   1012.67   2026.91
    bend 1  1072.50   2060.00      59.8
    end     1131.94   2024.53

    Parcel  Owner  Area (m²)
    1       Ames       1,453
    Total              1,453

    Item                      Cost
    Ground                   1,453
    Line                    68,795
    Bends                   79,772
    Negotiating with Ames    1,000
    Total                  151,020

    """
  land = DrawnSite { ..neighbours(birch_between), fees: [("Ames", 1000), ("Birch", 90_000)] }
  with_site(land, () => {
    expect run_command("{past_birch} --round 2.5") == CommandResult { stdout: expected }
  })
}

// Plot 1 is Ames's, 2 is Birch's, 3 is Cole's and 4 is the `fourth` owner's.
fn smallholders(drawing: Str, corner: Place, fourth: Str = "Dunn") -> DrawnSite {
  DrawnSite {
    drawing,
    plots: [
      Plot { number: 1, owner: "Ames" },
      Plot { number: 2, owner: "Birch" },
      Plot { number: 3, owner: "Cole" },
      Plot { number: 4, owner: fourth },
    ],
    fees: [("Ames", 1000), ("Birch", 20_000), ("Cole", 30_000), ("Dunn", 40_000)],
    corner,
  }
}

const one_route = "--max-bend 90 --routes 1 --width 10"

test "a bend is rounded to bring in one owner, and not two" with scenarios {
  drawing = """
    1111111111111111
    1111111111111111
    1111111111111111
    1111111111111111
    1111111122111111
    1111111111111111
    1111311111111111
    1114111~~1111111
    1111111~~1111111
    1111111~~1111111
    1111111~~1111111
    """
  expected = """
    1 corridor, 10 m wide, with no bend over 90°

    Route     Cost  Length (m)  Bends  Owners  Best for
    1      217,133         183      1       2  cost, length, bends, owners

    Route 1

    +----------------+
    |                |
    |     O          |
    |   ** ***.      |
    | **..   .***    |
    | A  .  ~~   ***B|
    |       ~~       |
    +----------------+
    A start  B end  O bend  * line  . property line  = road  H home  ~ wetland  ? no data
    North is up. Each character is 10 m wide and 20 m tall.

    Point   Easting  Northing  Turn (°)
    start   1017.20   2048.10
    bend 1  1060.00   2100.00      83.0
    end     1157.20   2038.10

    Parcel  Owner  Area (m²)
    1       Ames       1,813
    2       Birch         86
    Total              1,899

    Item                       Cost
    Ground                    1,900
    Line                     91,254
    Bends                   102,979
    Negotiating with Ames     1,000
    Negotiating with Birch   20,000
    Total                   217,133

    """
  with_site(smallholders(drawing, Place { easting: 1007.2, northing: 2018.1 }), () => {
    expect run_command("site --from=1017.2,2048.1 --to=1157.2,2038.1 {one_route} --round 20")
      == CommandResult { stdout: expected }
  })
}

test "a new owner counts once, whatever their fee" with scenarios {
  drawing = """
    1111111111111111
    1111111111111111
    1111111111111111
    1111111111111111
    1111111111111111
    1111111111111111
    1111111211111111
    1111111~~1131111
    1114111~~1111111
    1111111~~1111111
    1111111~~1111111
    """
  expected = """
    1 corridor, 10 m wide, with no bend over 90°

    Route     Cost  Length (m)  Bends  Owners  Best for
    1      249,083         196      1       2  cost, length, bends, owners

    Route 1

    +----------------+
    |                |
    |       O*       |
    |     **  **     |
    |   ** ..   ***  |
    | **.   ~~     *B|
    | A .   ~~       |
    +----------------+
    A start  B end  O bend  * line  . property line  = road  H home  ~ wetland  ? no data
    North is up. Each character is 10 m wide and 20 m tall.

    Point   Easting  Northing  Turn (°)
    start   1010.80   2022.10
    bend 1  1075.00   2100.00      87.9
    end     1150.80   2042.10

    Parcel  Owner  Area (m²)
    1       Ames       2,032
    4       Dunn           5
    Total              2,037

    Item                      Cost
    Ground                   2,037
    Line                    98,165
    Bends                  107,881
    Negotiating with Ames    1,000
    Negotiating with Dunn   40,000
    Total                  249,083

    """
  with_site(smallholders(drawing, Place { easting: 1000.8, northing: 2012.1 }), () => {
    expect run_command("site --from=1010.8,2022.1 --to=1150.8,2042.1 {one_route} --round 25")
      == CommandResult { stdout: expected }
  })
}

test "a new owner counts once, however many parcels they have" with scenarios {
  drawing = """
    1111111111111111
    1111111111111111
    1111111111111111
    1111111111111111
    1111111111111111
    1111111112111111
    1111111331411111
    1111111~~1111111
    1111111~~1111111
    1111111~~1111111
    1111111~~1111111
    """
  expected = """
    1 corridor, 10 m wide, with no bend over 90°

    Route     Cost  Length (m)  Bends  Owners  Best for
    1      206,135         177      1       2  cost, length, bends, owners

    Route 1

    +----------------+
    |                |
    |                |
    |       *O*      |
    |    ***...**    |
    | A**   ~~ . **  |
    |       ~~     *B|
    +----------------+
    A start  B end  O bend  * line  . property line  = road  H home  ~ wetland  ? no data
    North is up. Each character is 10 m wide and 20 m tall.

    Point   Easting  Northing  Turn (°)
    start   1029.90   2026.20
    bend 1  1100.00   2075.00      74.9
    end     1169.90   2016.20

    Parcel  Owner  Area (m²)
    1       Ames       1,672
    2       Birch         90
    4       Birch         82
    Total              1,844

    Item                       Cost
    Ground                    1,843
    Line                     88,378
    Bends                    94,914
    Negotiating with Ames     1,000
    Negotiating with Birch   20,000
    Total                   206,135

    """
  with_site(
    smallholders(drawing, Place { easting: 1019.9, northing: 2006.2 }, fourth: "Birch"),
    () => {
      expect run_command("site --from=1029.9,2026.2 --to=1169.9,2016.2 {one_route} --round 25")
        == CommandResult { stdout: expected }
    },
  )
}

test "of the ways that bring in as few owners, the nearest is used" with scenarios {
  drawing = """
    1111111111111111
    1111111111111111
    1111111111111111
    1111111111111111
    1111111111141111
    1111111111111111
    1111111133111111
    1111111~~2111111
    1111111~~1111111
    1111111~~1111111
    1111111~~1111111
    """
  expected = """
    1 corridor, 10 m wide, with no bend over 90°

    Route     Cost  Length (m)  Bends  Owners  Best for
    1      188,497         160      1       2  cost, length, bends, owners

    Route 1

    +----------------+
    |                |
    |                |
    |          ..    |
    |    *****O**    |
    | A**   ~~.  **  |
    |       ~~     *B|
    +----------------+
    A start  B end  O bend  * line  . property line  = road  H home  ~ wetland  ? no data
    North is up. Each character is 10 m wide and 20 m tall.

    Point   Easting  Northing  Turn (°)
    start   1018.60   2034.00
    bend 1  1100.00   2060.00      55.8
    end     1158.60   2014.00

    Parcel  Owner  Area (m²)
    1       Ames       1,632
    3       Cole          45
    Total              1,677

    Item                      Cost
    Ground                   1,677
    Line                    79,975
    Bends                   75,845
    Negotiating with Ames    1,000
    Negotiating with Cole   30,000
    Total                  188,497

    """
  with_site(smallholders(drawing, Place { easting: 1008.6, northing: 2004 }), () => {
    expect run_command("site --from=1018.6,2034 --to=1158.6,2014 {one_route} --round 20")
      == CommandResult { stdout: expected }
  })
}
