import ./sketch { allowed_route, at, own_line_of, site_of, terms_of }

// The owners are a to d, with fees of 1,000 to 4,000, and the parcels are numbered from 101.
fn sample_site() -> Site {
  var land = site_of("""
    aaaaaaaabbbb
    aaaaaaaabbbb
    aaaaaaaabbbb
    aaaaAAAAbbbb
    aaaaccddbbbb
    aaaaccddbbbb
    """)
  for edit parcel in land.parcels { parcel.number += 101 }
  for position in 0..land.owners.size { land.owners[position].fee = 1000 * (position + 1) }
  land
}

// Leaves out the maps, which have their own tests.
fn tables(report: Str) -> Text {
  report.lines()
    .filter(row => not ["+-", "|", "A start", "North"].any(map => row.starts_with(map)))
    .join("\n")
    .replace("\n\n\n", "\n\n")
}

// The expected angles, areas and costs were checked by a separate calculation. Parcel 109's area is
// just 162.5, so a float's last bit decides which way it's rounded.
test "each route is printed with its own map, angles, areas and costs" {
  land = sample_site()
  asked = terms_of(at(5, 5), at(115, 5), max_bend: 82.5)
  bent = allowed_route(land, asked, [asked.start, at(25, 5), at(65, 35), at(95, 45), asked.end])
  straight = allowed_route(land, asked, [asked.start, asked.end])
  report = text(land, [], Proposal { asked, routes: [bent, straight], wanted: 2 })
  expect report.lines().filter(row => row.starts_with("|A")) == ["|A*O**...  *B|", "|A**********B|"]
  expect tables(report) == """
    2 corridors, 10 m wide, with no bend over 82.5°

    Route    Cost  Length (m)  Bends  Owners  Best for
    1       8,713         146      3       3  cost, owners
    2      11,509         110      0       4  length, bends

    Route 1

    Point   Easting  Northing  Turn (°)
    start      5.00      5.00
    bend 1    25.00      5.00      36.9
    bend 2    65.00     35.00      18.4
    bend 3    95.00     45.00      81.9
    end      115.00      5.00

    Parcel  Owner  Area (m²)
    101     a            668
    102     b            641
    103     c             67
    109     a            162
    Total              1,538

    Item                 Cost
    Ground              1,700
    Line                  439
    Bends                 574
    Negotiating with a  1,000
    Negotiating with b  2,000
    Negotiating with c  3,000
    Total               8,713

    Route 2

    Point  Easting  Northing  Turn (°)
    start     5.00      5.00
    end     115.00      5.00

    Parcel  Owner  Area (m²)
    101     a            389
    102     b            389
    103     c            200
    104     d            200
    Total              1,178

    Item                  Cost
    Ground               1,179
    Line                   330
    Bends                    0
    Negotiating with a   1,000
    Negotiating with b   2,000
    Negotiating with c   3,000
    Negotiating with d   4,000
    Total               11,509
    """
}

// The faulty line is the shortest of all, and has the fewest bends.
test "a sound line is a rival for what a route is best for, and a faulty one isn't" {
  land = sample_site()
  asked = terms_of(at(5, 5), at(115, 5))
  bent = allowed_route(land, asked, [asked.start, at(25, 5), at(65, 35), at(95, 45), asked.end])
  proposal = Proposal { asked, routes: [bent], wanted: 1 }
  faulty = own_line_of(land, "edge", [at(5, 4), at(115, 5)])
  straight = own_line_of(land, "direct", [asked.start, asked.end])
  expect text(land, [faulty], proposal).contains("3  cost, length, bends, owners\n")
  expect text(land, [faulty, straight], proposal).starts_with("""
    2 lines of your own, checked for a width of 10 m and bends up to 90°

    Line      Cost  Length (m)  Bends  Owners  Verdict
    edge         -         110      0       -  1 fault
    direct  11,509         110      0       4  sound

    1 corridor, 10 m wide, with no bend over 90°

    Route   Cost  Length (m)  Bends  Owners  Best for
    1      8,713         146      3       3  cost, owners

    Line edge

    """)
}

test "a line's name can't control the terminal" {
  land = sample_site()
  report = text(land, [own_line_of(land, "a\u{1b}\nb", [at(5, 5), at(115, 5)])], none)
  expect report.count("a\u{fffd}\u{fffd}b") == 2 and not report.contains("\u{1b}")
}
