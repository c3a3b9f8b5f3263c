# Notes

## Open questions
None.

## Rules that must always hold
1. A lookup finds every stored pattern that a full scan would find within tolerance, right up to the edge. With a range, that's at any field of view in it, ends included, for wide cameras too. Each votes at most once, and no others vote.
2. I'm told an orientation only when enough different stars confirm it. Otherwise I'm told that the craft is still lost.
3. A view of some other sky, or of nothing but specks, never gets an orientation, however wide the range, and even when both skies are in whole or half degrees.
4. A damaged index, or one that was built from another sky, is refused. I'm never told that the craft is lost because a pattern is missing from the index or out of place.
5. Turning the craft doesn't change how four stars are described.
6. With ten thousand stars and about a million patterns, indexing takes seconds at most and a typical solve milliseconds, despite jitter, missing stars and false specks.
7. A failed or interrupted command never leaves me half a file under the name that I gave, and never overwrites the sky that it reads.
8. I'm never told an orientation that has a rival, and I'm only told that more than one fits when two really are confirmed.
9. I'm warned that the roll is uncertain exactly when the confirming stars are too close together, by the rule in README.md. With a range, the warning covers the field of view too. I'm still given the answer.
10. The field of view that I'm told is within my range. With it and the orientation, at least 8 different stars each lie within the match radius of their own spot.
11. With a limit of N lookups, no lookup after the Nth casts a vote, and I'm never told of more than N.
12. A limit never changes an orientation. Any that I'm told is just the one that I'd be told without it, with the same stars and count of lookups.
13. A random tumble is unrelated to the sky, whatever their seeds.
14. I'm warned that the field of view is doubtful exactly when the rule in README.md says, with or without a range. I'm still given the answer.
15. A hopeless search ends early by the count of votes in README.md, and never by the clock. In a random, unrounded sky, that never costs me an answer that would have come within a second.

## Other rules
- It takes at least 8 stars to confirm an orientation, and more when the view is so crowded or blurred that 8 could line up by luck.
- A spot confirms a star if it's within the match radius, which is 3.5 times the glimpse's stated jitter plus 0.2 pixels, as measured at the center of the view.
- Beyond the four stars of a pattern, there have to be so many that a wrong orientation would hit them less than once in a billion tries. That's an estimate, from how crowded the sky is on average, around the spots, and along any line of stars through them.
- The rule for a lattice in README.md takes the coarsest steps in right ascension and declination that fit the confirming stars, wherever they start. It doesn't apply if a cell is no larger than a match circle. Spots on one point count once. The chance is never taken as less than that of a star in one cell of an even sky. A guess is dropped early if, around its pattern, over three spots miss and its hits are within two standard deviations of that luck.
- Stars that are within two match radii of a confirming spot count as one.
- A spot is in a cluster if the spots within 8 match radii of it number more than 8, plus three times what an even sky would put there. Clustered spots are searched last, and they're only counted or listed if the other spots aren't enough.
- If no orientation with three votes is confirmed, the 16 with the most votes are checked once every group of spots has been looked up. A search that ends as hopeless gets no such check.
- A solve only gives up at its limit if a group of spots is still to be looked up, and the leading orientations then get no last check. One whose Nth lookup is its last group, or makes it hopeless, ends as it would without a limit.
- A limit is read like the other options' whole numbers, so it has no commas and is under 2^63.
- A symmetric pattern only votes for the first way round that it fits. If it's the only pattern in view and that way is wrong, the craft is lost for too few stars.
- A rival comes from the four spots that led to the answer, laid over another stored pattern that's within tolerance, or over the same one another way round. It's confirmed by the usual rule, whether by more stars or fewer, and it puts one of the answer's confirming spots more than two match radii from where the answer does. It needs no votes, and adds no lookups. A pattern that fits over the spots but is out of tolerance gives no rival.
- A rival may have any field of view in the range. It and the answer each place the spots by their own, and the two match radii are the answer's.
- A range's ends are from 0.1 to 120 degrees, and the upper is more than the lower and at most twice it.
- With a range, the answer is the orientation and field of view that together fit the confirming stars best, by least squares on the sky. If that's outside the range, the field of view is held at the nearer end. Stars confirm by the usual rules, at the field of view that's reported.
- With a range, the spots are grouped and put in order as they'd be at its middle. Each group counts as one lookup, and a vote is for an orientation alone. There are no lookups if even the lower end leaves too much to luck.
- "Within tolerance" covers the five ratios and the size, so a lookup leaves out a pattern of the right shape that's too large or small to be laid over the spots.
- The solver widens a lookup to at most 0.02 in each ratio, and skips four spots that span less than four match radii.
- Angles have 4 decimals, or 5 for a field of view under 5 degrees, and 6 under half a degree. With a range, they and the field of view go by its lower end, and the field of view is rounded inward if it would otherwise leave the range. It gets more decimals if the range has no number with the usual ones, as in `fov 15.00001 to 15.00002`.
- In `trials`, an answer is wrong if it puts a corner of the view more than two match radii from where it was. With a range, the answer places the corner by its own field of view, and the radii are the true camera's. Wrong and lost trials don't change the exit code. The times leave out loading and simulating. The rest of the report is the same on any number of cores.
- An index only has to match the sky that it was built from. It doesn't depend on the camera.
- An index is damaged if its patterns were moved, even with its checksums put right. A sample is checked whenever it's read, and all of it before the craft is called lost for too few stars or a solve gives up. It isn't checked whole when more than one orientation fits, since both are confirmed against the sky itself.
- An index of version 1 is checked, and its patterns are then worked out again from the sky. New ones are version 2.
- An index that's both damaged and from another sky is called damaged, and a refused index is reported before a bad glimpse.
- A sky's fingerprint depends on its stars' positions and order, and not on comments or spacing. But 0, -0 and 360 count as different angles.
- `glimpse` has the tumble of the first trial with its seed, but not its noise. The noise is the same whether the angles are given or tumbled to.
- A star that jitter pushes off the sensor isn't seen.
- The field of view is from 0.1 to 120 degrees, jitter is at most the sensor's width, and a star is grouped with 3 to 32 neighbors. An index holds fewer than 2^32 stars and patterns.
