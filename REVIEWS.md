# Reviews
Bugs 1 to 4 below have since been fixed, and a field of view that's slightly off now gets a warning. Every seed's tumble has changed too, so a recipe's view is no longer the one that's described.

## 2027-01-07, at 66b67a4
Below, sky.txt and sky.idx are the default sky and its index, as in README.md.

### Bugs, worst first
**1. A view of another sky gets an orientation if both skies are written in whole degrees.**

    whole() { starnav sky --seed $1 | awk '!/^#/ { printf "%.0f %.0f\n", $1, $2 }'; }
    whole 1 > a.txt
    whole 2 > b.txt
    starnav index a.txt -o a.idx
    starnav glimpse b.txt --seed 5 | starnav solve a.txt a.idx -

It should be still lost, with exit code 1. The two skies are unrelated, README.md invites you to write your own, and rule 3 of NOTES.md says that a view of some other sky never gets an orientation. It exits with 0, and gives no warning:

    pointing at ra 75.8295 dec 11.7816 roll 233.8058
    confirmed by 12 stars (53 spots, 1 lookup)

Of glimpse seeds 1 to 100, 51 get an orientation and 44 are told that more than one fits. With `--fov-range 12:18`, 47 get one. With the skies rounded to half degrees, 23 of 200 do. None did with quarters or tenths of a degree, or with only the declination rounded.

Such a sky's own views suffer too. `trials a.txt a.idx` gives 556 solved, 441 still lost and 3 wrong, where the unrounded sky solves all 1,000. `glimpse a.txt --seed 315` is truly at ra 85.7886 dec -27.8015, and is told ra 197.2318 dec 28.7944, confirmed by 11 stars of 60 spots.

**2. A wide view with a pixel or so of jitter takes minutes to be called lost.**

    starnav glimpse sky.txt --fov 120 --jitter 1.5 | starnav solve sky.txt sky.idx -

It should end in seconds. README.md says that trying every group of the 2,400 spots in a 120-degree view takes 7 s, and only warns of minutes with a range. This took over 8 minutes to print `still lost: too few stars confirm any orientation (2,442 spots, 276,250 lookups)`, and `--jitter 1.3` took 5. On the same machine, another sky's view with as many lookups took 12 s at the default jitter. The same view is solved in 0.1 s with `--jitter 1`, and lost at once with `--jitter 2`, so a study that steps through jitters runs into this. `--fov 60 --jitter 4` took 22 s, and 4 minutes with `--fov-range 45:90`. `--max-lookups` does cut it short.

### Known gaps that could hurt, for the owner to decide
- **A field of view that's slightly off gives wrong answers with no warning,** far more often than README.md's 2 of 200 once there's more jitter. `trials sky.txt sky.idx --count 200 --fov 15.3 --fov-range 12:15 --jitter 2` has 191 wrong. Without a range, those glimpses with their first line changed to `fov 15` had 98 of 100 wrong, which README.md doesn't mention. The two that I looked at put a corner about 2.6 match radii out.
- **A missed rival can be the truth.** In a sky of 5,000 random stars, each with a companion 0.4 degrees to its east, 4 of 5,000 trials were wrong. One such answer had no warning, was 0.4 degrees out, and was confirmed by only 22 stars of 59 spots.
- **A poor roll can get past the warning.** In a sky of 57 lone clusters, each of 30 stars and a degree wide, 11 of 310 wrong answers had none.
- **A limit doesn't bound the time.** With a million stars, `--max-lookups 1` took 5 s to give up, which is the open question in NOTES.md. A million specks took 8 s with a limit of 500.

### Tried, and nothing found
- About 5,000 random glimpses of four skies, from 0.1 to 120 degrees, with and without a range, and at the poles. A separate script checked the printed angles against `--pairs`, and the warning against its rule. It also ran 30,000 solves with limits of 1, 512 and 513, and just under, at and over what each needed.
- 100,000 default trials, a million stars, skies of 0 to 20 stars, 3, 4 and 32 neighbors, the truth at each end of a range, and odd values of `--max-lookups`.
- Another sky's views where both have double stars, clumps, a band, a patch, rows, a spiral or a shaken grid. None got an orientation.
- 300 indexes with a flipped bit, cut short or added to, and one with a pattern changed and its checksum put right. An index replaced during a solve, a sky or glimpse cut short or given twice, CR LF, a byte-order mark, pipes, and `--out` through links to the sky.

## 2027-01-07, second review, at c23df75
The code is the same as above, so those two bugs still stand. This looks elsewhere.

### Bugs, worst first
**3. With the default seeds, the random tumble isn't random, and `trials` overstates how often a narrow view is solved.**

    starnav sky --stars 100000 -o large.txt
    starnav index large.txt -o large.idx
    starnav trials large.txt large.idx --fov 1.3 --count 4000

It should solve about 133. `--help` says that each glimpse is in a random orientation, and seeds 2 to 101 solve from 104 to 159, with a mean of 133. It gives no warning, and prints:

    4,000 trials: 211 solved, 3,789 still lost, 0 wrong

The default sky has it too. `trials sky.txt sky.idx --fov 5` solves 219, where seeds 2 to 101 solve from 142 to 205, with a mean of 175. It goes with the sky's own seed: in a sky of 100,000 stars made with `--seed 7`, 1,000 trials at `--fov 1.3` solve 54 with seed 7, and 20 to 39 with the other seeds from 1 to 8. A study of how narrow a camera can be gets a rate that's 25 to 60% too high, just by leaving out `--seed`.

`glimpse` shows it at once. README.md says "Leave out the angles for a random tumble", but that's aimed dead at the sky's first star, which is at `253.051860 2.342517`:

    starnav glimpse sky.txt | head -1
    # truth: ra 253.0519 dec 2.3425 roll 206.6781

**4. With a range, an ordinary view of 61 spots takes nearly two minutes in a sky of multiple stars.** This sky has 10,000 stars, in fours that are each two pixels long.

    starnav sky --stars 2500 |
      awk '!/^#/ { for (i = 0; i < 4; i++) print $1, $2 - ($2 > 0 ? i : -i) / 100 }' > four.txt
    starnav index four.txt -o four.idx
    starnav glimpse four.txt --seed 2 --fov-range 12:18 | starnav solve four.txt four.idx -

It should end in seconds at most. The camera and its noise are the default ones, README.md gives 12 ms for 60 spots to be called lost with this range, and the same view takes 0.5 s without it. It took 104 s to print `still lost: too few stars confirm any orientation (61 spots, 3,844 lookups)`, and seed 3 took 110 s. With threes for fours, they took 17 and 20 s. Fours that are scattered at random, and not in a row, took 103 s. Unlike bug 2, it needs no wide view, extra jitter or large number of lookups. `--max-lookups` does cut it short.

### Known gaps that could hurt, for the owner to decide
- **A close companion makes a star worth less than it is alone.** NOTES.md says that such stars count as one, but the bar against luck also rises with crowding. With 1, 2, 3 and 4 in place of the 4 in the recipe above, `trials four.txt four.idx --count 100 --seed 2` solves 93, 59, 9 and 0. Just listing each star twice takes it from 93 to 52. So the view in bug 4 is lost for too few stars, where 14 confirm it in the sky without companions. None was wrong, and 10,000 fours solved all of 12 trials.
- **Ctrl-C leaves a hidden half file.** `timeout -s INT 0.5 starnav sky --stars 50000000 -o big.txt` left 145 MB in a file named like `.big.txt.243db30f0e1dc28c.saving~`. TERM, HUP and KILL do the same. There's never a half big.txt, and the next save to that name removes the hidden one. But rule 7 and README.md say that no half file is left.
- **A missed rival needs only a tiny sky.** With 24 stars on the points of a small lattice, some of them repeated, a few views were told an orientation that's a step of the lattice from the truth, with no warning. That's the gap under "Where an answer can mislead".

### Tried, and nothing found
- About 270,000 trials of sparse, wide and blurred views of random skies of 40 to 10,000 stars, with and without a range. None was wrong.
- About 21,000 solves in tiny skies, from 0.1 to 120 degrees, whose stars coincide, are opposite, or lie in a line, a ring or a lattice, at the poles and across ra 0. None panicked. With a range, a few whose stars coincide took 5 to over 15 s, much as in bug 4.
- Globular clusters of up to 10,000 stars, a sky that's one small patch, a Fibonacci sky, and 300,000 stars at one point, at the pole or on one circle. Another sky's views where every star has the same one or two companions got no orientation.
- 1,500 indexes with the header, bucket starts, tags, references or neighbors changed, and the checksums put right. Each was refused or gave the same pointing, and none left the craft lost.
- `--out` to a hard link to the sky, a dangling link, a named pipe, a folder and /dev/stdout, past a limit on file size, and six at once to one file. Also `index` piped into `solve`, files in the wrong order, and a sky that lists every star twice.
