// The routes that the command offers, and its report of them.
import server/scenarios { CommandResult, run_command }
import ../main { refusal, with_site }
import ./sites { DrawnSite, Plot, along_the_road, county, field, roadside }

test "the whole report" with scenarios {
  expected = """
    1 corridor, 10 m wide, with no bend over 60°

    Route    Cost  Length (m)  Bends  Owners  Best for
    1      32,579          50      0       2  cost, length, bends, owners

    Every other route that was found is too like one of these, or is beaten by one.

    Route 1

    +------+
    | H  ~ |
    |A****B|
    +------+
    A start  B end  O bend  * line  . property line  = road  H home  ~ wetland  ? no data
    North is up. Each character is 10 m wide and 20 m tall.

    Point  Easting  Northing  Turn (°)
    start  1005.00   2005.00
    end    1055.00   2005.00

    Parcel  Owner    Area (m²)
    7       Ann            189
    8       Bo & Co        200
    9       Ann            189
    Total                  578

    Item                        Cost
    Ground                       579
    Line                      25,000
    Bends                          0
    Negotiating with Ann       3,000
    Negotiating with Bo & Co   4,000
    Total                     32,579

    """
  with_site(roadside, () => {
    expect run_command(along_the_road) == CommandResult { stdout: expected }
  })
}

// The route's only bend is of 90 degrees. Its 40 m start on the road and end on open ground.
test "the prices on the command line are the ones that are charged" with scenarios {
  with_site(DrawnSite { ..roadside, drawing: "7#####\n7#####\n778899" }, () => {
    report = run_command(
      "site --from 1025,2005 --to 1005,2025 --width 10 --max-bend 90 "
        + "--line-cost 7 --bend-cost 1000 --degree-cost 3 --road-percent 25"
    ).stdout
    costs = report.lines().last_items(6).map(row => row.words().list().join(" "))
    expect costs.join(", ")
      == "Ground 521, Line 280, Bends 1,270, Negotiating with Ann 3,000, "
        + "Negotiating with Bo & Co 4,000, Total 9,071"
  })
}

// The way north of the homes is cheaper, and the way south is shorter. They're up to 13 m apart.
test "the options decide whether a second route is offered" with scenarios {
  land = DrawnSite {
    drawing: "11111111111111111111\n".repeat(3)
      + "111111111##111111111\n".repeat(5)
      + "22222222222222222222\n".repeat(4),
    plots: [Plot { number: 1, owner: "Ann" }, Plot { number: 2, owner: "Ann", ground_cost: 1000 }],
    fees: [("Ann", 3000)],
    cell_size: 2,
  }

  with_site(land, () => {
    for (more, heading) in [
      ("", "2 corridors"),
      ("--separation 11", "1 corridor"),
      ("--separation 11 --difference 1", "2 corridors"),
      ("--difference 90", "1 corridor"),
      ("--routes 1", "1 corridor"),
    ] {
      report = run_command("site --from 2,12 --to 38,12 --width 2 --map out.svg {more}").stdout
      expect (more, report.cut(',').0) == (more, heading)
      expect report.contains("Every other route") == (more != "--routes 1")
      map = scenarios.read_file("out.svg") else panic("it was saved")
      expect map.contains("Route 2:") == (heading == "2 corridors")
    }
  })
}

test "no route exits with 1" with scenarios {
  with_site(roadside, () => {
    expect run_command("site --from 1005,2005 --to 1055,2025 --width 10")
      == refusal(1, "no route exists: forbidden ground lies all the way between the two ends")
    straight = run_command("site --from 1005,2025 --to 1035,2025 --width 10 --max-bend 0")
    expect straight.exit_code == 1
      and straight.stderr.contains("no route was found among points 5 m apart")
  })
}

// The lane is 10 m wide, and turns a right angle. Two bends only fit if they're close together.
test "a sharp turn can't pass as two gentle ones, unless --min-span allows it" with scenarios {
  drawing = "##########11111\n".repeat(10) + "111111111111111\n".repeat(5)
  with_site(DrawnSite { ..field, drawing, cell_size: 2 }, () => {
    corner = "site --from 5,5 --to 25,25 --width 9 --max-bend 46"
    expect run_command(corner).stderr.contains("no route was found")
    expect run_command("{corner} --min-span 2").stdout.contains("bend 2")
  })
}

// Two roads meet at a right angle, with a field beyond the corner. The rows of `north` are the land
// on either side of the road that leads north.
fn junction(north: Str) -> DrawnSite {
  county("{north}\n".repeat(6) + "11111111111111\n" + "~~~~~~11111111\n".repeat(7))
}

const round_the_corner = "site --from=5,75 --to=65,135 --width 10"

test "a corner that's too sharp isn't turned by looping the other way" with scenarios {
  with_site(junction("~~~~~~1~~~~~~~"), () => {
    expect run_command(round_the_corner) == refusal(
      1,
      "no route was found among points 5 m apart. "
        + "Try a smaller --width, --min-span or --spacing, or a larger --max-bend",
    )
  })
}

test "a cheap loop doesn't take the place of a dear straight line" with scenarios {
  expected = """
    1 corridor, 10 m wide, with no bend over 60°

    Route       Cost  Length (m)  Bends  Owners  Best for
    1      1,044,353          85      0       2  cost, length, bends, owners

    Every other route that was found is too like one of these, or is beaten by one.

    Route 1

    +--------------+
    |     *B~~~~~~~|
    |   **. ~~~~~~~|
    | **  . ~~~~~~~|
    |A~~~~~        |
    |~~~~~~        |
    |~~~~~~        |
    |~~~~~~        |
    +--------------+
    A start  B end  O bend  * line  . property line  = road  H home  ~ wetland  ? no data
    North is up. Each character is 10 m wide and 20 m tall.

    Point  Easting  Northing  Turn (°)
    start     5.00     75.00
    end      65.00    135.00

    Parcel  Owner   Area (m²)
    1       County        220
    2       Farm          707
    Total                 927

    Item                          Cost
    Ground                         927
    Line                        42,426
    Bends                            0
    Negotiating with County      1,000
    Negotiating with Farm    1,000,000
    Total                    1,044,353

    """
  no_others = "Every other route that was found is too like one of these, or is beaten by one.\n\n"
  with_site(junction("2222221~~~~~~~"), () => {
    expect run_command(round_the_corner) == CommandResult { stdout: expected }
    expect run_command("{round_the_corner} --routes 1")
      == CommandResult { stdout: expected.replace(no_others, "") }
  })
}

test "the corner is turned if the limit allows a right angle" with scenarios {
  expected = """
    1 corridor, 10 m wide, with no bend over 90°

    Route     Cost  Length (m)  Bends  Owners  Best for
    1      172,273         120      1       1  cost, length, bends, owners

    Every other route that was found is too like one of these, or is beaten by one.

    Route 1

    +--------------+
    |~~~~~~B~~~~~~~|
    |~~~~~~*~~~~~~~|
    |~~~~~~*~~~~~~~|
    |A*****O       |
    |~~~~~~        |
    |~~~~~~        |
    |~~~~~~        |
    +--------------+
    A start  B end  O bend  * line  . property line  = road  H home  ~ wetland  ? no data
    North is up. Each character is 10 m wide and 20 m tall.

    Point   Easting  Northing  Turn (°)
    start      5.00     75.00
    bend 1    65.00     75.00      90.0
    end       65.00    135.00

    Parcel  Owner   Area (m²)
    1       County      1,273
    Total               1,273

    Item                        Cost
    Ground                     1,273
    Line                      60,000
    Bends                    110,000
    Negotiating with County    1,000
    Total                    172,273

    """
  with_site(junction("~~~~~~1~~~~~~~"), () => {
    expect run_command("{round_the_corner} --max-bend 90") == CommandResult { stdout: expected }
  })
}

test "a line may turn full circle if it keeps clear of itself" with scenarios {
  spiral = """
    1111111
    ~~~~~~1
    11111~1
    1~~~~~1
    1111111
    """
  expected = """
    1 corridor, 10 m wide, with no bend over 90°

    Route     Cost  Length (m)  Bends  Owners  Best for
    1      553,257         220      4       1  cost, length, bends, owners

    Every other route that was found is too like one of these, or is beaten by one.

    Route 1

    +-------+
    |A*****O|
    |O***B~*|
    |O*****O|
    +-------+
    A start  B end  O bend  * line  . property line  = road  H home  ~ wetland  ? no data
    North is up. Each character is 10 m wide and 20 m tall.

    Point   Easting  Northing  Turn (°)
    start      5.00     45.00
    bend 1    65.00     45.00      90.0
    bend 2    65.00      5.00      90.0
    bend 3     5.00      5.00      90.0
    bend 4     5.00     25.00      90.0
    end       45.00     25.00

    Parcel  Owner   Area (m²)
    1       County      2,257
    Total               2,257

    Item                        Cost
    Ground                     2,257
    Line                     110,000
    Bends                    440,000
    Negotiating with County    1,000
    Total                    553,257

    """
  with_site(county(spiral), () => {
    expect run_command("site --from=5,45 --to=45,25 --max-bend 90 --width 10")
      == CommandResult { stdout: expected }
  })
}

test "two legs may be just the width apart" with scenarios {
  expected = """
    1 corridor, 10 m wide, with no bend over 90°

    Route     Cost  Length (m)  Bends  Owners  Best for
    1      266,968          90      2       1  cost, length, bends, owners

    Every other route that was found is too like one of these, or is beaten by one.

    Route 1

    +---------+
    |A***O***B|
    +---------+
    A start  B end  O bend  * line  . property line  = road  H home  ~ wetland  ? no data
    North is up. Each character is 10 m wide and 20 m tall.

    Point   Easting  Northing  Turn (°)
    start      5.00      5.00
    bend 1    45.00      5.00      90.0
    bend 2    45.00     15.00      90.0
    end       85.00     15.00

    Parcel  Owner   Area (m²)
    1       County        968
    Total                 968

    Item                        Cost
    Ground                       968
    Line                      45,000
    Bends                    220,000
    Negotiating with County    1,000
    Total                    266,968

    """
  with_site(county("~~~~11111\n11111~~~~"), () => {
    expect run_command("site --from=5,5 --to=85,15 --max-bend 90 --width 10")
      == CommandResult { stdout: expected }
  })
}
