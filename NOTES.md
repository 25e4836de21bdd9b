# Notes

## Open questions about the spec
- **What is forbidden ground?** The spec doesn't list it. Here it's homes, wetlands, land with no data, and everything beyond the edge of the grid.
- **What do roads do?** Here a line may cross or follow a road, and ground on a road is cheaper. Its owner still has to be negotiated with.
- **What are the measures?** Here they're total cost, length, number of bends and number of owners. A route is also left out if it ties with an offered route on some of them and is worse on the rest, which is stricter than the spec's words.
- **What is "substantially different"?** Here a set share of each route has to lie a set distance from the other. The user can change both.

## Rules that must always hold
1. No part of a corridor's width is on forbidden ground.
2. No bend is sharper than the allowed angle.
3. Every owner whose land a corridor touches is listed, and paid for exactly once, however many parcels or crossings they have.
4. No offered route is worse than another offered route on every measure.
5. No two offered routes are near copies of each other.
6. The areas listed for the parcels are the corridor's area, with no ground missed or counted twice.
