// What the command does with `--lines` when it also searches between two ends.
import server/scenarios { CommandResult, run_command }
import ../main { heading_row, mine_alone, refusal, with_site, write_lines }
import ./sites { across_the_field, along_the_lane, field, lane, roadside }

test "a route that beats a line is offered, and adds nothing once it's saved and read back"
    with scenarios {
  expected = """
    1 line of your own, checked for a width of 10 m and bends up to 60°

    Line      Cost  Length (m)  Bends  Owners  Verdict
    dogleg  95,708         102      1       1  beaten by route 1

    1 corridor, 10 m wide, with no bend over 60°

    Route    Cost  Length (m)  Bends  Owners  Best for
    1      52,079         100      0       1  cost, length, bends, owners

    Every other route that was found is too like one of these, or is beaten by one.

    Line dogleg

    +------------+
    |      O     |
    | B*********A|
    |            |
    +------------+
    A start  B end  O bend  * line  . property line  = road  H home  ~ wetland  ? no data
    North is up. Each character is 10 m wide and 20 m tall.

    Point   Easting  Northing  Turn (°)
    start    110.00     30.00
    bend 1    60.00     40.00      22.6
    end       10.00     30.00

    Parcel  Owner  Area (m²)
    1       Ada        1,098
    Total              1,098

    Item                    Cost
    Ground                 1,098
    Line                  50,990
    Bends                 42,620
    Negotiating with Ada   1,000
    Total                 95,708

    Route 1

    +------------+
    |            |
    | A*********B|
    |            |
    +------------+
    A start  B end  O bend  * line  . property line  = road  H home  ~ wetland  ? no data
    North is up. Each character is 10 m wide and 20 m tall.

    Point  Easting  Northing  Turn (°)
    start    10.00     30.00
    end     110.00     30.00

    Parcel  Owner  Area (m²)
    1       Ada        1,079
    Total              1,079

    Item                    Cost
    Ground                 1,079
    Line                  50,000
    Bends                      0
    Negotiating with Ada   1,000
    Total                 52,079

    """
  read_back = """
    1 line of your own, checked for a width of 10 m and bends up to 60°

    Line    Cost  Length (m)  Bends  Owners  Verdict
    1     52,079         100      0       1  sound

    The search has no route to add.

    Line 1

    +------------+
    |            |
    | A*********B|
    |            |
    +------------+
    A start  B end  O bend  * line  . property line  = road  H home  ~ wetland  ? no data
    North is up. Each character is 10 m wide and 20 m tall.

    Point  Easting  Northing  Turn (°)
    start    10.00     30.00
    end     110.00     30.00

    Parcel  Owner  Area (m²)
    1       Ada        1,079
    Total              1,079

    Item                    Cost
    Ground                 1,079
    Line                  50,000
    Bends                      0
    Negotiating with Ada   1,000
    Total                 52,079

    """
  with_site(field, () => {
    write_lines("dogleg,110,30\ndogleg,60,40\ndogleg,10,30\n")
    expect run_command("{across_the_field} --lines mine.csv --save routes.csv")
      == CommandResult { stdout: expected }
    expect run_command("{across_the_field} --lines routes.csv")
      == CommandResult { stdout: read_back }
  })
}

test "a faulty line doesn't crowd out the route that's like it" with scenarios {
  expected = """
    1 line of your own, checked for a width of 10 m and bends up to 90°

    Line       Cost  Length (m)  Bends  Owners  Verdict
    short cut     -         108      1       -  2 faults

    1 corridor, 10 m wide, with no bend over 90°

    Route     Cost  Length (m)  Bends  Owners  Best for
    1      167,173         110      1       1  cost, length, bends, owners

    Every other route that was found is too like one of these, or is beaten by one.

    Line short cut

    +-------+
    |~~~~~~B|
    |~~~~~~*|
    |A*****O|
    +-------+
    A start  B end  O bend  * line  . property line  = road  H home  ~ wetland  ? no data
    North is up. Each character is 10 m wide and 20 m tall.

    Point   Easting  Northing  Turn (°)
    start      5.00      5.00
    bend 1    64.00      6.00      87.9
    end       65.00     55.00

    Faults
    Leg 1 touches a wetland at 5.00,15.00.
    Leg 2 touches a wetland at 55.00,15.00.

    Route 1

    +-------+
    |~~~~~~B|
    |~~~~~~*|
    |A*****O|
    +-------+
    A start  B end  O bend  * line  . property line  = road  H home  ~ wetland  ? no data
    North is up. Each character is 10 m wide and 20 m tall.

    Point   Easting  Northing  Turn (°)
    start      5.00      5.00
    bend 1    65.00      5.00      90.0
    end       65.00     55.00

    Parcel  Owner   Area (m²)
    1       County      1,173
    Total               1,173

    Item                        Cost
    Ground                     1,173
    Line                      55,000
    Bends                    110,000
    Negotiating with County    1,000
    Total                    167,173

    """
  with_site(lane, () => {
    write_lines("short cut,5,5\nshort cut,64,6\nshort cut,65,55\n")
    expect run_command("{along_the_lane} --lines mine.csv")
      == CommandResult { exit_code: 4, stdout: expected }
  })
}

// The first ends are cut off, and the second have no route that's straight.
test "with lines, a search that finds nothing is no error" with scenarios {
  (from, to) = each(("1005,2005", "1055,2025"), ("1005,2025", "1035,2025"))
  with_site(roadside, () => {
    write_lines("a,{from}\na,{to}\n")
    outcome = run_command("{mine_alone} --from {from} --to {to} --max-bend 0 --save out.csv")
    expect outcome.exit_code == 4 and outcome.stderr == ""
    expect outcome.stdout.contains("\n\nThe search has no route to add.\n\nLine a\n")
    expect scenarios.read_file("out.csv") == heading_row
  })
}

test "a line that stops a centimetre short has the wrong ends" with scenarios {
  with_site(field, () => {
    write_lines("whole,10,30\nwhole,110,30\nstub,10,30\nstub,109.99,30\n")
    expect run_command("{across_the_field} --lines mine.csv")
      == refusal(2, "line stub doesn't join --from and --to")
  })
}
