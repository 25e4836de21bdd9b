# Notes

## Rules that must always hold
1. No part of a corridor's width is on forbidden ground.
2. No bend is sharper than the allowed angle.
3. Every owner whose land a corridor touches is listed, and paid for exactly once, however many parcels or crossings they have.
4. No offered route is worse than another offered route on every measure.
5. No two offered routes are near copies of each other.
6. The areas listed for the parcels are the corridor's area, with no ground missed or counted twice.
7. No offered line crosses or touches itself, and its legs that share no bend are at least the width apart, or `--min-span` if that's less.
8. The user is never told that no route was found when the straight line between the ends is clear.
9. A line of the user's is called sound exactly when it keeps a route's rules on ground, bends, spans and loops: rules 1, 2 and 7, and `--min-span`.
10. A saved route, read back under the same options, is sound, with the same areas and costs.
11. No offered route is beaten by a sound line of the user's.
12. Every angle, length, area, owner and cost shown for a route is that of the line through its printed points.
13. Rounding never moves an end, or a point of a line of the user's.
14. With or without `--round`, a place is only left empty if no route that was found deserves it. Each, as it would be offered, is too like an offered route, is beaten by one, or adds nothing to the user's lines.

## Other rules
These are the ones that neither SPEC.md nor README.md gives.

### The site
- A cell is one kind of ground: a home before a wetland, and either before ground with no data. A road doesn't open any of them.
- A cell has no data if it has the header's `NODATA_value`, or -9999 if the header gives none. All spellings of NaN are one mark, and so are all numbers from 3.4e38 up, or from -3.4e38 down.
- A grid's corner, or a line's coordinate, that's halfway between two centimetres goes to the even one. Rule 1 is about the rounded grid. A cell size that isn't whole centimetres is refused.
- A point on the grid's northern or eastern edge is off the grid, as an end or in a line.
- Owners' and lines' names are matched without regard to case or to spaces at their ends. A line is shown by the name in its first row.
- To keep the arithmetic from overflowing, a site is at most 1,000 km across, ground costs at most a million a square metre, and a negotiation at most a trillion.
- A site's file can't be a link that leads out of its folder.

### A route's shape
- A corridor is all the ground nearer than half its width to the centre line. So its ends and corners are round, and it may run exactly along the edge of a cell without touching it. An end without half a width of room all around is a mistake in the input.
- `--min-span` keeps one sharp turn from passing as two gentle ones, so the first and last legs may be shorter.
- Legs may be exactly as far apart as rule 7 asks, measured between their centre lines. Two legs that share a bend are limited by `--max-bend` alone, and a line may turn through any total angle.

### Searching and choosing
- Without `--spacing`, the ground around the ends is searched wherever that gives a lattice at least twice as fine as the whole site's. The first such area reaches half the direct distance beyond the ends, or 20 cells or 20 widths if that's more, and each of the others four times as far. Their routes compete with the whole site's.
- If the whole site's lattice has no route and `--spacing` wasn't given, its spacing is halved up to twice, until it's half a cell or an eighth of the width, even if there's a route nearer the ends. `--spacing` can't be less than half a cell.
- A loop that the search finds counts for nothing: it doesn't beat a route, or crowd one out by being like it.
- Routes are compared by their measures as printed, in whole metres and whole units of money. Routes that tie on all four may both be offered. A line is the same line whichever way round it's given.
- Of the routes that add something to the user's lines, the cheapest before any rounding is always chosen. Then come those with the fewest owners, the fewest bends and the least length, among the ones that may still be offered, and after that the cheapest. So a shorter route may be left out for being too like a cheaper one.

### The user's lines
- A row under the heading is blank if its cells hold nothing but spaces and tabs, however many cells it has.
- The cell that's named in a fault is the one whose centre, as printed, is nearest the leg's start.

### Rounding
- A coordinate is rounded as printed, and the other way is the multiple on its other side, so one that's already round never moves. The distance that the bends move is the sum of the straight distances from where each was found, counting those that are then dropped.
- Leaving the fewest bends unrounded outranks sparing an owner. Of the ways that tie on those and on distance, the one that rounds the fewest coordinates the other way is used.
- A route that takes more than a fixed amount of work has its halves rounded in turn, each with the other held still, and halved again if need be. That's repeated until nothing moves, at most twelve times.
- The routes that are rounded first are those that would be offered without `--round`. Free places go to the others that can join the kept routes, in the usual order, starting with the cheapest. While a place is still empty, the cheapest that's distinct and unbeaten takes the place of the routes that it beats.

### Output
- Areas are rounded to whole square metres. Angles are printed to a tenth of a degree, but the limit applies to the unrounded angle.
- The printed sketch of a large site leaves out features too small to fill a character's width. `--map` draws them all.
- A search that exits with 1 leaves the `--save` file alone.
