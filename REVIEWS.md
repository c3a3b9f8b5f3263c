# Reviews

## 2027-01-07, at 66b67a4
Below, sky.txt and sky.idx are the default sky and its index, as in README.md.

### Bugs, worst first
**1. A view of another sky gets an orientation if both skies are written in whole degrees.**

    whole() { starnav sky --seed $1 | awk '!/^#/ { printf "%.0f %.0f\n", $1, $2 }'; }
    whole 1 > a.txt
    whole 2 > b.txt
    starnav index a.txt -o a.idx
    starnav glimpse b.txt --seed 5 | starnav solve a.txt a.idx -

It should be still lost, with exit code 1. The two skies are unrelated, README.md invites you to write your own, and rule 3 of NOTES.md says that a view of some other sky never gets an orientation. It exits with 0, and gives no warning:

    pointing at ra 75.8295 dec 11.7816 roll 233.8058
    confirmed by 12 stars (53 spots, 1 lookup)

Of glimpse seeds 1 to 100, 51 get an orientation and 44 are told that more than one fits. With `--fov-range 12:18`, 47 get one. With the skies rounded to half degrees, 23 of 200 do. None did with quarters or tenths of a degree, or with only the declination rounded.

Such a sky's own views suffer too. `trials a.txt a.idx` gives 556 solved, 441 still lost and 3 wrong, where the unrounded sky solves all 1,000. `glimpse a.txt --seed 315` is truly at ra 85.7886 dec -27.8015, and is told ra 197.2318 dec 28.7944, confirmed by 11 stars of 60 spots.

**2. A wide view with a pixel or so of jitter takes minutes to be called lost.**

    starnav glimpse sky.txt --fov 120 --jitter 1.5 | starnav solve sky.txt sky.idx -

It should end in seconds. README.md says that trying every group of the 2,400 spots in a 120-degree view takes 7 s, and only warns of minutes with a range. This took over 8 minutes to print `still lost: too few stars confirm any orientation (2,442 spots, 276,250 lookups)`, and `--jitter 1.3` took 5. On the same machine, another sky's view with as many lookups took 12 s at the default jitter. The same view is solved in 0.1 s with `--jitter 1`, and lost at once with `--jitter 2`, so a study that steps through jitters runs into this. `--fov 60 --jitter 4` took 22 s, and 4 minutes with `--fov-range 45:90`. `--max-lookups` does cut it short.

### Known gaps that could hurt, for the owner to decide
- **A field of view that's slightly off gives wrong answers with no warning,** far more often than README.md's 2 of 200 once there's more jitter. `trials sky.txt sky.idx --count 200 --fov 15.3 --fov-range 12:15 --jitter 2` has 191 wrong. Without a range, those glimpses with their first line changed to `fov 15` had 98 of 100 wrong, which README.md doesn't mention. The two that I looked at put a corner about 2.6 match radii out.
- **A missed rival can be the truth.** In a sky of 5,000 random stars, each with a companion 0.4 degrees to its east, 4 of 5,000 trials were wrong. One such answer had no warning, was 0.4 degrees out, and was confirmed by only 22 stars of 59 spots.
- **A poor roll can get past the warning.** In a sky of 57 lone clusters, each of 30 stars and a degree wide, 11 of 310 wrong answers had none.
- **A limit doesn't bound the time.** With a million stars, `--max-lookups 1` took 5 s to give up, which is the open question in NOTES.md. A million specks took 8 s with a limit of 500.

### Tried, and nothing found
- About 5,000 random glimpses of four skies, from 0.1 to 120 degrees, with and without a range, and at the poles. A separate script checked the printed angles against `--pairs`, and the warning against its rule. It also ran 30,000 solves with limits of 1, 512 and 513, and just under, at and over what each needed.
- 100,000 default trials, a million stars, skies of 0 to 20 stars, 3, 4 and 32 neighbors, the truth at each end of a range, and odd values of `--max-lookups`.
- Another sky's views where both have double stars, clumps, a band, a patch, rows, a spiral or a shaken grid. None got an orientation.
- 300 indexes with a flipped bit, cut short or added to, and one with a pattern changed and its checksum put right. An index replaced during a solve, a sky or glimpse cut short or given twice, CR LF, a byte-order mark, pipes, and `--out` through links to the sky.
