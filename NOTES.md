# Notes

## Open questions
None.

## Rules that must always hold
1. A lookup finds every stored pattern that a full scan would find within tolerance, right up to the edge. With a range, that's at any field of view in it, ends included, for wide cameras too. Each votes at most once, and no others vote.
2. I'm told an orientation only when at least 8 different stars each lie within the match radius of their own spot. With a range, that's at the field of view that I'm told, which is within my range. Otherwise I'm told that the craft is still lost.
3. A view of some other sky, or of nothing but specks, never gets an orientation, however wide the range. That holds when both skies are in whole or half degrees too, within the limits that README.md gives under "Rounded skies".
4. A damaged index, or one that was built from another sky, is refused. I'm never told that the craft is lost because a pattern is missing from the index or out of place.
5. Turning the craft doesn't change how four stars are described.
6. With ten thousand stars and about a million patterns, indexing takes seconds at most and a typical solve milliseconds, despite jitter, missing stars and false specks.
7. A failed or interrupted command never leaves me half a file under the name that I gave, and never overwrites the sky that it reads.
8. I'm never told an orientation that has a rival, and I'm only told that more than one fits when two really are confirmed.
9. I'm warned that the roll is uncertain, or that the field of view is doubtful, exactly when the rules in README.md say, with or without a range. With a range, the warning about the roll covers the field of view too. I'm still given the answer.
10. With a limit of N lookups, no lookup after the Nth casts a vote, and I'm never told of more than N. Any orientation that I'm told is just the one that I'd be told without the limit, with the same stars and count of lookups.
11. A random tumble is unrelated to the sky, whatever their seeds.
12. A hopeless search ends early by the count of votes in README.md, and never by the clock. In a random, unrounded sky, that never costs me an answer that would have come within a second.

## Other rules
Searching:
- "Within tolerance" covers the five ratios and the size, so a lookup leaves out a pattern of the right shape that's too large or small to be laid over the spots. A lookup is widened to at most 0.02 in each ratio, and skips four spots that span less than four match radii.
- A symmetric pattern only votes for the first way round that it fits. If it's the only pattern in view and that way is wrong, the craft is lost for too few stars.
- If no orientation with three votes is confirmed, the 16 with the most votes get a last check once every group of spots has been looked up.
- With a range, the spots are grouped and put in order as they'd be at its middle. Each group counts as one lookup, and a vote is for an orientation alone. There are no lookups if even the lower end leaves too much to luck. The best fit is by least squares on the sky.

Confirming:
- Beyond the four stars of a pattern, there have to be so many that a wrong orientation would hit them less than once in a billion tries. That's an estimate, from how crowded the sky is on average, around the spots, and along any line of stars through them. Stars that are within two match radii of a confirming spot count as one.
- The rule for rounded skies takes the coarsest steps in right ascension and declination that fit the confirming stars, wherever they start. It doesn't apply if a cell is no larger than a match circle. Spots on one point count once. The chance is never taken as less than that of a star in one cell of an even sky. A guess is dropped early if, around its pattern, over three spots miss and its hits are within two standard deviations of that luck.
- A spot is in a cluster if the spots within 8 match radii of it number more than 8, plus three times what an even sky would put there. Clustered spots are searched last, and they're only counted or listed if the other spots aren't enough.
- A rival may have more confirming stars than the answer or fewer. It needs no votes, and adds no lookups. With a range, it may have any field of view in it. It and the answer each place the spots by their own, and the two match radii are the answer's.

Simulating and reporting:
- `glimpse` has the tumble of the first trial with its seed, but not its noise. The noise is the same whether the angles are given or tumbled to. A star that jitter pushes off the sensor isn't seen.
- Angles have 4 decimals, or 5 for a field of view under 5 degrees, and 6 under half a degree. With a range, they and the field of view go by its lower end, and the field of view is rounded inward if it would otherwise leave the range. It gets more decimals if the range has no number with the usual ones, as in `fov 15.00001 to 15.00002`.
- In `trials`, an answer is wrong if it puts a corner of the view more than two match radii from where it was. With a range, the answer places the corner by its own field of view, and the radii are the true camera's. Wrong and lost trials don't change the exit code. The times leave out loading and simulating. The rest of the report is the same on any number of cores.

Files and options:
- An index only has to match the sky that it was built from, and doesn't depend on the camera. A sky's fingerprint depends on its stars' positions and order, and not on comments or spacing. But 0, -0 and 360 count as different angles.
- An index that's both damaged and from another sky is called damaged, and a refused index is reported before a bad glimpse.
- The whole index isn't compared with the sky when more than one orientation fits, since both are confirmed against the sky itself.
- An index in the earlier format is checked, and its patterns are then worked out again from the sky.
- The field of view is from 0.1 to 120 degrees, jitter is at most the sensor's width, and a star is grouped with 3 to 32 neighbors. An index holds fewer than 2^32 stars and patterns. A whole number in an option, such as a limit on lookups, has no commas and is under 2^63.
