# Notes

## Open questions
None.

## Rules that must always hold
1. No part of a corridor's width is on forbidden ground.
2. No bend is sharper than the allowed angle.
3. Every owner whose land a corridor touches is listed, and paid for exactly once, however many parcels or crossings they have.
4. No offered route is worse than another offered route on every measure.
5. No two offered routes are near copies of each other.
6. The areas listed for the parcels are the corridor's area, with no ground missed or counted twice.
7. No offered line crosses or touches itself, and its legs that share no bend are at least the width apart, or `--min-span` if that's less.
8. The user is never told that no route was found when the straight line between the ends is clear.
9. A line of the user's is called sound exactly when it keeps a route's rules on ground, bends, spans and loops: rules 1, 2 and 7, and `--min-span`.
10. A saved route, read back under the same options, is sound, with the same areas and costs.
11. No offered route is beaten by a sound line of the user's.
12. Every angle, length, area, owner and cost shown for a route is that of the line through its printed points.
13. Rounding never moves an end, or a point of a line of the user's.
14. With or without `--round`, a place is only left empty if no route that was found deserves it. Each, as it would be offered, is too like an offered route, is beaten by one, or adds nothing to the user's lines.

## Other rules
- Forbidden ground is homes, wetlands, land with no data, and everything beyond the edge of the grid.
- A line may cross or follow a road, and ground on a road is cheaper. Its owner still has to be negotiated with.
- The four measures are total cost, length, number of bends and number of owners. A route is also left out if it ties with an offered route on some of them and is worse on the rest.
- Two routes are substantially different if a set share of each lies a set distance from the other. The user can change both.
- Legs may be exactly as far apart as rule 7 asks, measured between their centre lines. Two legs that share a bend are limited by `--max-bend` alone, and a line may turn through any total angle.
- A line that breaks rule 7 counts for nothing: it doesn't beat another route, or crowd one out by being like it. Where it would be the cheapest, the program looks for routes that keep the rule. If it finds none, it says "no route was found", and not "no route exists".
- The search may miss a route, within the limits that README.md gives.
- A corridor is all the ground nearer than half its width to the centre line. So its ends and corners are round, and the two ends need half a width of room all around.
- A corridor may run exactly along the edge of a cell without touching it.
- Bends are at least `--min-span` apart so that one sharp turn can't pass as two gentle ones. The first and last legs may be shorter.
- Routes are compared by their measures as printed, in whole metres and whole units of money. Routes that tie on all four may both be offered.
- A route has to add something to the user's lines: it's left out if a sound line beats it, or if it's a near copy of one and no cheaper. A faulty line counts for nothing.
- Of the other routes that were found, the cheapest before any rounding is always chosen. Then come those with the fewest owners, the fewest bends and the least length, among the ones that may still be offered, and after that the cheapest. So a shorter route may be left out for being too like a cheaper one.
- Fewer routes than `--routes` are offered if no more are distinct and unbeaten. That isn't an error.
- Areas are rounded to whole square metres, and a parcel that's touched at all is listed with at least 1.
- Angles are printed to a tenth of a degree, but the limit applies to the unrounded angle.
- A home or a wetland is forbidden even where a road crosses it.
- Owners' names are matched without regard to case or to spaces at their ends.
- A cell has no data if it has the header's `NODATA_value`, or -9999 if the header gives none. All spellings of NaN are one mark, and so are all numbers from 3.4e38 up, or from -3.4e38 down.
- Positions are whole centimetres. A grid's corner is rounded to that, and rule 1 is about the rounded grid. A cell size that isn't whole centimetres is refused.
- To keep the arithmetic from overflowing, a site is at most 1,000 km across, ground costs at most a million a square metre, and a negotiation at most a trillion.
- Without `--spacing`, the ground around the ends is searched too, wherever that gives a lattice at least twice as fine as the whole site's. The first such area reaches half the direct distance beyond the ends, or 20 cells or 20 widths if that's more, and each of the others four times as far. Their routes compete with the whole site's.
- If the whole site's lattice has no route and `--spacing` wasn't given, its spacing is halved up to twice, until it's half a cell or an eighth of the width, even if there's a route nearer the ends. `--spacing` can't be less than half a cell.
- The printed sketch of a large site leaves out features too small to fill a character's width. `--map` draws them all.
- A site's file can't be a link that leads out of its folder.
- `--map` and `--save` may replace an existing file, but not one of the site's, the `--lines` file or each other's, by any name.
- Lines' names are matched as owners' are, and a line is shown by the name in its first row.
- In `--lines`, a row under the heading is blank if its cells hold nothing but spaces and tabs, however many cells it has.
- A line's coordinate that's halfway between two centimetres goes to the even one, as a grid's corner does.
- A point on the grid's northern or eastern edge is off the grid, in a line as in `--from`.
- An offered route turns at each of its bends, since reading it back would drop a point where it didn't.
- A cell is one kind of forbidden ground: a home before a wetland, and either before ground with no data.
- The cell that's named in a fault is the one whose centre, as printed, is nearest the leg's start.
- A line is the same line whichever way round it's given.
- With `--lines`, an end that's off the grid or has no room is still a mistake in the input.
- A line never hides a route from the search, which still tries all that it would without it.
- A line is only beaten by a line that joins the same two ends, either way round.
- With `--save` but no `--lines`, a search that finds nothing exits with 1 and leaves the file alone.
- `--round` takes each coordinate of a bend, as printed, to the nearest multiple of the step, or to the even one if it's halfway. The other way is the multiple on its other side, so a coordinate that's already round never moves.
- Of the ways to round a route that keep rules 1, 2 and 7 and `--min-span`, the one that's used leaves the fewest bends unrounded, then brings in the fewest new owners, then moves the bends least, and then rounds the fewest coordinates the other way. A new owner is one whom the route didn't need as it was found, and counts once, whatever their parcels or fee.
- The rules on ground, bends, spans and loops outrank `--round`. A route that can't be wholly rounded is still offered, with its warnings on standard error.
- A route of up to six bends always gets that best way. So does a longer one, unless it takes more than a fixed amount of work. Then its halves are rounded in turn, each with the other held still, and are halved again if need be. That's repeated until nothing moves, at most twelve times. The result is the same on every run.
- The distance that the bends move is the sum of the straight distances from where each was found, counting those that are then dropped.
- `--round` rounds the routes that would be offered without it, and then compares them again, by rules 4, 5 and 11 and as additions to the user's lines. If a place is then empty, all the other routes that were found are rounded too. Those that can join the kept routes are chosen in the usual order, starting with the cheapest. While a place is still empty, the cheapest one that's distinct and unbeaten takes the place of the routes that it beats.
