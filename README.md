# starnav

starnav is a command for people who study star trackers, the cameras that tell a spacecraft where it's pointing. A toy spacecraft wakes up tumbling, with one noisy glimpse of the stars, and starnav works out its orientation from that glimpse alone. It also invents the sky and simulates the glimpses, so you can measure how a camera's width and noise affect the answers.

It's proved that any orientation it reports puts at least 8 stars on spots in the glimpse. That it finds an orientation, and that it's the true one, are only tested. The last section has the details.

## Getting started
These commands build starnav, invent a sky of 10,000 stars, index its four-star patterns, simulate one glimpse and solve it.

    stet build && cp tmp/main tmp/starnav && cd tmp

    ./starnav sky -o sky.txt
    ./starnav index sky.txt -o sky.idx
    ./starnav glimpse sky.txt --ra 83 --dec -5 --roll 30 -o glimpse.txt
    ./starnav solve sky.txt sky.idx glimpse.txt

The last one prints:

    pointing at ra 82.9996 dec -5.0005 roll 29.9875
    confirmed by 42 stars (47 spots, 3 lookups)

The angles are the right ascension, declination and roll, in degrees. A *spot* is a point of light in the glimpse, and a *lookup* is a search of the index for one group of four spots. A star *confirms* an answer if it's within the *match radius* of its own spot. That's 3.5 times the glimpse's stated jitter plus 0.2 pixels, as measured at the center of the view. `--pairs` lists which star each confirming spot is.

To measure the accuracy, solve many random glimpses and compare the answers with the truth:

    ./starnav trials sky.txt sky.idx

That prints this report, though your times will differ:

    1,000 trials: 1,000 solved, 0 still lost, 0 wrong
                                median       95%     worst
    pointing error (arcsec)        4.7       9.5      14.7
    error with roll (arcsec)      25.1      68.9     125.6
    confirming stars                48        37        28
    lookups                          4       125       412
    solve time (ms)               0.03      0.07      0.16

## Using it
### The camera
The camera is a pinhole with a sensor of 1024 by 1024 pixels, and it doesn't measure brightness. At roll 0, north is up and east is to the left, and a positive roll turns the camera clockwise. If you leave the angles out of `glimpse`, you get a random tumble, which has nothing to do with the sky's seed.

`glimpse` and `trials` take these options, and each command's `--help` has the rest.

| Option | What it sets | Default |
|-|-|-|
| `--fov` | The field of view, in degrees | 15 |
| `--jitter` | The noise in a spot's position, in pixels | 0.5 |
| `--missing` | The chance that a star isn't seen | 0.1 |
| `--specks` | How many false spots are added | 5 |

If the field of view is only roughly known, state a range, and `solve` finds that too. Both ends are from 0.1 to 120, and the upper is more than the lower and at most twice it. Any index serves any range. `--fov` is still the truth, but the solver is told only `--fov-range`.

    ./starnav glimpse sky.txt --ra 83 --dec -5 --roll 30 --fov 15.37 --fov-range 14:16 -o ranged.txt
    ./starnav solve sky.txt sky.idx ranged.txt

That prints the orientation and field of view that together fit the confirming stars best. If the best fit is outside the range, the field of view is held at the nearer end.

    pointing at ra 82.9995 dec -5.0005 roll 29.9902
    confirmed by 42 stars (47 spots, 3 lookups)
    field of view 15.3747 degrees

With a range, `trials` adds a row for the error in the field of view, which is typically 6 or 7 arcseconds. The errors in pointing and roll grow by about 2% or less, even with only 14 stars in view.

### When the craft is still lost
`solve` then prints just one of these lines, even with `--pairs`, and `trials` counts the trial as still lost.

- `still lost: too few stars confirm any orientation (60 spots, 5,717 lookups)` means that the solver tried every group of spots, that the view was too sparse or blurred to search at all, or that the search was hopeless. In a blurred view, or a sky of multiple stars, each lookup can match thousands of patterns by luck, and each match is a vote. So a search ends with the lookup that brings its votes to 750,000, or 250,000 with a range, and the leading orientations get no last check. The rule only counts, so the answer is the same on any machine. A view that needed more votes is lost too. In random skies, the quickest search that was measured took a second and a half to get that many, so an answer that comes within a second isn't affected.
- `still lost: more than one orientation fits (27 spots)` means that the answer has a rival, as it may in a sky that repeats itself, such as a grid. Step 5 of "How it works" has the rule.
- `still lost: gave up after 500 lookups (707 spots)` means that the solve reached the limit that you set with `--max-lookups N`, where N is a whole number, at least 1. A solve that needs N lookups or fewer gives just what it would without the limit. Any other stops after its Nth, with no last check of the leading orientations.

In `trials`, the limit is for each trial, and one that gives up counts N lookups. If any do, a line such as `gave up: 182` comes just above the table's heading. Limits of 10, 100 and 1,000 solve 818, 929 and all of the default 1,000 trials, and none is wrong.

The limit is on lookups, and not on time. The whole index is checked against the sky before you're told that a solve gave up, so with a million stars, giving up takes about 3 s, however low the limit.

### Warnings
An answer can be confirmed and still be well out at the corners of the view. `solve` then gives the same answer and exit code, and adds one warning before any pairs.

- `roll is uncertain: the confirming stars are too close together` comes when the sensor's farthest corner is more than 1.5 spreads from the middle of the spots that `--pairs` lists. Their *middle* is their mean position in pixels, and their *spread* is the square root of the sum of their squared distances from it. With a range, the warning follows the line for the field of view, and begins `roll and field of view are uncertain`.
- `field of view is doubtful: the stars fit another one better` comes only if the roll isn't uncertain. `solve` finds the best fit to the stars that `--pairs` lists, as if the range were 0.1 to 120. It warns if that puts a corner of the sensor more than one of the answer's match radii from where the answer does.

In `trials`, answers with a warning count as solved or wrong like any others. If there are any, a line for each warning says how many, such as `uncertain roll: 87 solved, 16 wrong` and then `doubtful field of view: 8 solved, 290 wrong`.

### Files and exit codes
The exit code is 1 if `solve` is still lost, 3 if the index is refused as damaged or mismatched, and 2 for any other trouble.

Skies and glimpses are text, so you can write your own. A sky has a line for each star, with its right ascension and declination in degrees. A glimpse has a line such as `fov 15` or `fov 14 to 16`, a line such as `jitter 0.5`, and then each spot's x and y from the top left corner. Lines that start with # are ignored, which is where `glimpse` puts the true orientation. `solve` reads the glimpse from standard input if you give `-` for its name.

The index's format is at the top of src/index.stet. An index in the earlier, larger format still opens, but `solve` then takes ten to thirty times as long, so build it again.

A file that's saved with `-o` is always whole. But a save that's interrupted, as by Ctrl-C, can leave a hidden file beside it, with a name like `.sky.txt.243db30f0e1dc28c.saving~`. The next save to that name removes it, or you can.

## How it works
The names in parentheses are modules in src/. The command is in `main`, and `navigator` runs each solve.

1. **Patterns** (`quads`, `shape`). Each star is grouped with every three of its 11 nearest neighbors. A group's shape is its five shorter distances divided by its longest.
2. **Buckets** (`sketch`, `shards`). Each ratio is quantised to 24 cells of 8 steps. The five cells are hashed to a bucket, and the group's size moves it along from there. A lookup probes every cell and size that jitter could have moved the group into, and works out the exact shape of the few patterns that are close.
3. **Votes** (`survey`, `matcher`, `voting_order`, `ballots`). The glimpse's spots are grouped by the same rule. A stored pattern that's within tolerance of four of them, and can be laid over them, votes for an orientation.
4. **Confirming** (`refine`, `pairer`, `confirm`). An orientation with three votes is refined by least squares and checked against the spots, leaving out those in tight clusters unless they're needed (`clusters`). It takes at least 8 stars, and more where that many could line up by luck, in a crowd, along a line or on a lattice (`luck`, `line_luck`, `lattice`).
5. **Rivals** (`leads`). The four spots that led to the answer are laid over every pattern that matched them, every way round. If one of those is confirmed too, and puts one of the answer's confirming spots more than two match radii from where the answer does, the craft is still lost.

With a range, a group's size is unknown, and in a wide camera its shape changes too. So the range is cut into parts in which the shape hardly changes, and each part is probed (`range_matcher`, `sweep`). Refining then fits the field of view along with the orientation (`projection`).

## Limits
### Where an answer can mislead
- Only the four spots that led to the answer are tried for a rival. Another orientation is missed if it doesn't put those four on a stored pattern within tolerance, as when one of their stars is absent there or they weren't grouped together. In a sky that partly repeats itself, the answer can then be far from the truth.
- If all the confirming stars are in one small cluster, the roll can be out by about half a degree. A few poor rolls get past the warning. In one sky of lone clusters, 6 of 110 wrong answers had none.
- If the true field of view is a little off the stated one, or a little outside the range, the middle of the view can still confirm an answer that's wrong at the corners. Three things get past that warning:
  - An error of under a match radius at the corners, which is about 0.04 degrees at the defaults.
  - An answer whose listed stars don't show the error, since they're few or some are paired by luck. With `--fov 15.3 --fov-range 12:15 --jitter 2`, 16 of 962 wrong answers had no warning.
  - A true field of view that's over 120 degrees or under 0.1.

### Rounded skies
If a sky is written in whole or half degrees, its stars are on a lattice, and a wrong guess can lay every spot on a point of it. So confirming stars that are all on a lattice have to beat its luck too. Each spot that lands on a point is taken to hit a star as often as the points around the spots have one, and there have to be more hits than that would give once in a billion tries. At the defaults, that's about 35 of 50 spots. An orientation that falls short is never the answer. If none of its spots lands on an empty point, as in a full grid, it still counts toward "more than one orientation fits".

The rule has these limits:
- It only knows lattices in right ascension and declination, in whole hundredths of a degree, and one confirming star that's off the lattice turns it off. So another sky's view can still get an orientation if both are in thirds of a degree, were turned after rounding, or are only partly rounded.
- Confirming stars that all share one right ascension can fool it. With the skies of seeds 1 and 2 in whole degrees, as a.txt and b.txt, `glimpse b.txt --seed 8 --jitter 0.1` gets an orientation against a.txt, from eight stars at ra 252. At that jitter, 2 of seeds 1 to 3,500 do, and none does at the default.
- A rounded sky needs more stars in view. The default sky in whole degrees solves every default trial, but with `--fov 8` only 91 of 1,000, against 968 unrounded.

### Close companions
Stars that blur together count as one, but they all add to the crowding that raises the bar against luck. In a sky of 2,500 stars, 93 of 100 trials are solved. With each star made into a close two, three or four, that falls to 48, 5 and 0. None is wrong.

### Speed
These times were measured on four cores of a shared machine, and vary by half. slow/study.sh times a study of the first two skies, and slow/waits.sh times hopeless views.

| Stars | Patterns | Index file | `index` | `solve`, from start to finish | A typical solve in `trials` |
|-|-|-|-|-|-|
| 10,000 | 1.1 million | 7.8 MB | 30 ms, in 18 MB of memory | 4 ms, in 4 MB | 0.03 ms |
| 100,000, with `--fov 5` | 11 million | 63 MB | 0.2 s, in 100 MB | 13 ms, in 12 MB | 0.04 ms |
| 1,000,000, with `--fov 1.5` | 114 million | 0.7 GB | 2.4 s, in 0.9 GB | 0.13 s, in 56 MB | 0.07 ms |

`solve` checks the whole index, but only loads it if the first 512 lookups aren't enough. `trials` loads it, and runs on all cores.

Being lost takes longer than being solved, and so does a range. These are the solver's times, with 10,000 stars unless it says otherwise.

| View | Range | With the field of view stated | With the range |
|-|-|-|-|
| Solved at 15 degrees | 12 to 18 | 0.03 ms | 0.1 ms |
| Solved at 60 degrees | 45 to 90 | 0.6 ms | 4 ms |
| Solved at 118 degrees | 60 to 120 | 14 ms | 33 ms |
| Solved at 1.5 degrees, in a million stars | 1 to 2 | 0.1 ms | 2 ms |
| Lost, with 60 specks | 12 to 18 | 2 ms | 20 ms |
| Lost, with 60 specks | 60 to 120 | 2 ms | 0.4 s |
| Lost, with 700 spots of another sky at 60 degrees | 45 to 90 | 0.4 s | 7 s |
| Lost, with 2,400 spots of another sky at 120 degrees | 60 to 120 | 3 s | 4 s |
| Lost, in a sky of close fours | 12 to 18 | 0.7 s | 3 s |

A blurred wide view takes 4 to 8 s to be lost, and one of another sky in whole degrees up to 15 s. A cluster of 1,000 stars takes about 2 s, and a few hundred spots in lines take 4 s or more. Checking the whole index against the sky then adds about 20 ms for 10,000 stars, 0.2 s for 100,000 and 2.5 s for a million. A typical solve takes about 1.3 ms where every star is a close double, and 0.4 ms in whole degrees.

## What's proved and what's only tested
`stet prove --thorough` checks the proofs, and `stet test --thorough --scripts` runs the tests.

### Proved
**Answers.** These are about the sky and glimpse as `solve` read them. Reading them, the geometry and printing the answer are only tested.
- `solve` only reports an orientation that puts at least 8 different stars each within the match radius of its own spot. The rule is checked on every solve.
- With a range, that holds at the answer's field of view, which is in the range. That the printed number is in the range too is checked on every call. That it's the best fit is only tested.
- `solve` only says that more than one fits when it has two such orientations, and the second puts one of the first's confirming spots more than two match radii from where the first does.
- An orientation is only reported after each possible rival that was listed has been checked and ruled out. Listing them, and that the check recognizes a real one, are only tested.

None of that proves that an orientation is found, or that it's the true one. Eight stars can line up by luck, and the higher bar that guards against that is only tested. So is the rule for rounded skies, though an orientation that it has marked as falling short is proved never to be the answer.

**`--max-lookups N`.** A search takes votes from at most N groups of spots, and no result of `solve` or of a trial counts more than N lookups. One that gives up counts exactly N, and got no last check. None gives up without a limit. Printing the counts is only tested.

**Lookups.** The index files each pattern by its rounded ratios and size, and a lookup asks for all those between two bounds.
- A lookup returns every correctly filed pattern that's between its bounds, with that pattern's own stars. That holds in a loaded index, and while `solve` reads the file. That the bounds are wide enough for every pattern within tolerance is only tested, right up to their edges.
- Without a range, of the returned patterns that fit over the spots, each that's within tolerance is chosen to vote, once, and no other is. Working out shapes and the tolerance, laying patterns over the spots and counting the votes are only tested.
- With a range, a group of spots may return a pattern several times, and exactly one copy is kept. That just the patterns within tolerance somewhere in the range then vote is only tested, against full scans. The search allows a ten-millionth for rounding, so a pattern that's out by about that much may vote.

**Building an index.**
- Every pattern that's chosen is correctly filed. Choosing the patterns, and working out their ratios and sizes, are only tested.
- The header and each section that's built pass the checks of their checksum and layout that are made when they're read. Writing them out in order, and passing the sample below, are only tested. That neighbors are stars of the sky is checked on every build.

**Accepting an index.** These suppose that nothing changes the file while it's read.
- `solve` and `trials` print no answer until every byte of the index is under a checksum that's right. Changing any one byte of the header or a section makes its checksum wrong.
- An index is only accepted if it has the sky's fingerprint, which is a hash of the stars' positions, and it then names only stars in that sky.

### Checked as it runs
Anyone can put a checksum right, and checking that every pattern is in its place takes as long as indexing. So there are two checks, which are tested and not proved.
- Whenever an index is read, two to eight patterns of each of its shards are worked out again from the sky. That refuses one whose patterns have been moved wholesale.
- Before `solve` or `trials` calls a craft lost for too few stars after any lookup, or says that it gave up, the whole index is compared with the one that the sky gives. With a million stars, that takes 1.7 GB of memory. An index with a few patterns out of place can still give an answer, which is confirmed against the sky itself, but a rival that's among those patterns is missed.

### Only tested
- The solver's answers are, to the last bit, those of the plain version in src/plain_index.tests and src/plain_solver.tests, even in skies whose stars tie, coincide or crowd together. With a range, they're compared in random skies, and may differ in their last bits.
- Glimpses do get solved, accurately and quickly, even with a cluster among their stars. Specks, a mirror image or another sky leave the craft lost, even with the widest range, or with stars in belts and clusters. Rounded skies are tried with steps from a tenth of a degree to two.
- A limit on lookups never changes an answer, and a solve only gives up if it needed more. That's tried with limits just under, at and over the lookups that it needs, with and without a range.
- A hopeless search ends soon, at the lookup that its rule says.
- A tumble doesn't follow the sky's stars, with equal or related seeds.
- The warnings come exactly when their rules say, and `trials` counts them.
- Shapes survive rotation. Reading a sky, the groups and the searches for neighbors agree with plain versions.
- A whole saved index reads back, as does one in the earlier format, and different skies get different fingerprints.
- A kill, a power loss or a failing disk never leaves half a file under the name that you gave, and `--out` never replaces the sky that's being read.
