// These tests run the real main on a simulated machine.
import server/scenarios {
  CommandResult, check_all_or_nothing, check_concurrent, read_file, read_file_bytes, run_command,
  write_file,
}
import ./camera { Spot }
import ./confirm { Fix }
import ./navigator { Craft, craft_in }
import ./orientation { Sighting }
import ./plain_index { PlainIndex }
import ./samples { index_bytes, random_sky, sky_text, with_forged_shards }
import ./survey { Survey }

fn with_tool(scene: fn()) { scenarios.run(main, autostart: false, scene) }

fn index_sky(text: Str, neighbors: Int = 11) {
  write_file("sky", text)
  expect run_command("index sky --neighbors {neighbors} -o index").exit_code == 0
}

// Runs a test's commands on a machine that has these stars and their index. A comma stands for the
// end of a line.
fn with_stars(stars: Str, neighbors: Int = 11, scene: fn()) {
  with_tool(() => {
    index_sky(stars.replace(", ", "\n"), neighbors)
    scene()
  })
}

// Solves a view of the sky that was indexed. A comma stands for the end of a line.
fn solve_spots(spots: Str, options: Str = "", fov: Str = "15") -> CommandResult {
  view = "fov {fov}, jitter 0.5, {spots}".replace(", ", "\n")
  run_command("solve sky index - {options}", input: view)
}

// What `trials` simulates with its default seed and faults, by one plain loop over the whole sky.
fn plain_trials(sky: Sky, count: Size, fov: FieldOfView, range: FieldRange? = none) -> List<Trial> {
  camera = Camera { field_of_view: fov, jitter: 0.5 }
  List.filled_by(count, number => {
    var rng = trials.tumble_rng(1, number)
    truth = Orientation.tumbled(edit rng)
    view = Glimpse.simulate(sky.stars, truth, camera, Faults { missing: 0.1, specks: 5 }, edit rng)
    Trial { truth, camera, view: view.stated_as(range) }
  })
}

// What `solve` prints for a solution.
fn printed(solution: Solution, view: Glimpse, sky: Sky, pairs: Bool = false) -> Text {
  solution_text(solution, view, sky, SolveOptions { pairs })
}

test "sky prints or saves a sky" with scenarios {
  with_tool(() => {
    expect run_command("sky --stars 5 --seed 9") == CommandResult { stdout: sky_text(5, 9) }
    expect run_command("sky --stars 5 --seed 9 -o five") == CommandResult {}
    expect read_file("five") == sky_text(5, 9)
    expect run_command("sky --stars -1").exit_code == 2
  })
}

test "whatever fails, a sky is saved whole or not at all" with scenarios {
  with_tool(() => check_all_or_nothing("sky --stars 5 -o five"))
}

test "glimpse shows the stars that the camera is aimed at" with scenarios {
  with_tool(() => {
    write_file("sky", "30 -10\n210 10\n")
    expect run_command("glimpse sky --ra 30 --dec -10 --roll 5 --jitter 0 --missing 0 --specks 0")
      == CommandResult {
        stdout: "# truth: ra 30.0000 dec -10.0000 roll 5.0000\nfov 15\njitter 0\n512.000 512.000\n",
      }
  })
}

test "glimpse tumbles as its seed says" with scenarios {
  with_tool(() => {
    write_file("sky", sky_text(100, 1))
    expect run_command("glimpse sky --seed 4") == run_command("glimpse sky --seed 4")
    expect run_command("glimpse sky --seed 4") != run_command("glimpse sky --seed 5")
  })
}

test "the default tumble isn't aimed at the default sky's first star" with scenarios {
  with_tool(() => {
    write_file("sky", "253.051860 2.342517\n")
    view = Glimpse.parse(run_command("glimpse sky --fov 1 --missing 0 --specks 0").stdout)
    expect view.spots.is_empty()
  })
}

// Each of an invented sky's stars is swapped for a group that the narrowest camera could solve. The
// groups fill a hundred-thousandth of the sphere, so a fair tumble sees none of them. The last gap
// between the seeds is the one between a seed's streams.
test "neither glimpse nor trials tumbles onto the stars, whatever the two seeds" with scenarios {
  (seed, gap) = (each(1, 0, 7, -1, Int.min_value() + 1), each(0, 1, -1, 0x78dd_e6e5_fd29_f054))
  with_tool(() => {
    var rng = random.new(5), groups = ""
    for line in sky_text(30, seed + gap).lines()[1..] {
      [right_ascension, declination] =
        line.words().filter_map(word => word.to_float()) else panic("it's a star")
      spots = List.filled_by(12, _ => Spot { x: 1024.0 * rng.float(), y: 1024.0 * rng.float() })
      aim = Orientation.of(Angles { right_ascension, declination, roll: 0.0 })
      groups.add(samples.stars_behind(spots, aim, 0.1))
    }

    index_sky(groups, neighbors: 5)
    options = "--seed {seed} --fov 0.15 --missing 0 --specks 0"
    expect run_command("trials sky index --count 100 {options}").stdout
      .starts_with("100 trials: 0 solved, 100 still lost")
    for aim in ["", "--roll 5"] {
      expect Glimpse.parse(run_command("glimpse sky {aim} {options}").stdout).spots.is_empty()
    }
  })
}

test "a seed keeps its sky, and its glimpse if all three angles are given" with scenarios {
  with_tool(() => {
    expect run_command("sky --stars 1 -o sky").exit_code == 0
    expect (read_file("sky") else "").ends_with("\n253.051860 2.342517\n")
    expect run_command("glimpse sky --ra 253 --dec 2 --roll 30 --specks 2 --seed 7").stdout
      .ends_with("jitter 0.5\n498.571 494.349\n413.395 155.460\n62.210 106.942\n")
  })
}

test "an option that's out of range is refused" with scenarios {
  options = each("--fov 0", "--fov 180", "--jitter -1", "--missing 1.5", "--dec 91", "--ra 361")
  with_tool(() => {
    write_file("sky", "")
    result = run_command("glimpse sky {options}")
    expect result.exit_code == 2 and result.stderr.contains("has to be from")
  })
}

test "a sky that can't be read is named" with scenarios {
  with_tool(() => {
    expect run_command("glimpse sky")
      == CommandResult { exit_code: 2, stderr: "starnav: \"sky\": no such file or folder\n" }

    write_file("sky", "1 2\nthree\n")
    result = run_command("glimpse sky")
    expect result.exit_code == 2 and result.stderr.starts_with("starnav: \"sky\": line 2: expected")
  })
}

test "the output never replaces the sky" with scenarios {
  command = each("glimpse", "index")
  with_tool(() => {
    write_file("sky", "1 2\n")
    expect run_command("{command} sky -o ./sky")
      == CommandResult { exit_code: 2, stderr: "starnav: --out would overwrite the sky\n" }
    expect read_file("sky") == "1 2\n"
  })
}

test "index saves a sky's patterns" with scenarios {
  with_tool(() => {
    write_file("sky", sky_text(5, 1))
    expect run_command("index sky -o index")
      == CommandResult { stderr: "indexed 5 patterns of 5 stars\n" }
    expect read_file_bytes("index") == index_bytes(Sky.parse(sky_text(5, 1)), 11)
  })
}

test "whatever fails, an index or a glimpse is saved whole or not at all" with scenarios {
  command = each("glimpse", "index")
  with_tool(() => {
    write_file("sky", sky_text(5, 1))
    write_file("out", "an older one")
    check_all_or_nothing("{command} sky -o out")
  })
}

// Runs a test's commands on a machine that has a small sky, its index and a glimpse of it.
fn with_glimpse(scene: fn()) {
  with_tool(() => {
    expect run_command("sky --stars 150 -o sky").exit_code == 0
    expect run_command("index sky --neighbors 5 -o index").exit_code == 0
    aim = "--ra 200 --dec -35 --roll 77"
    expect run_command("glimpse sky {aim} --fov 90 --jitter 0 -o glimpse").exit_code == 0
    scene()
  })
}

// The sky and index of `with_glimpse`, in memory.
fn small_craft() -> Craft { craft_in(random_sky(150, 1), 5) }

test "solve says where the craft is pointing, from a file or from standard input" with scenarios {
  with_glimpse(() => {
    result = run_command("solve sky index glimpse")
    expect result.exit_code == 0
    expect result.stdout.starts_with(
      "pointing at ra 200.0000 dec -35.0000 roll 77.0000\nconfirmed by"
    )
    expect run_command("solve sky index -", input: read_file("glimpse") else "") == result
  })
}

// Aims a perfect camera at a sky that just fills its view. Returns the glimpse and what solve
// prints.
fn solve_patch(fov: F64, aim: Str) -> (Text, Text) {
  var rng = random.new(1)
  stars =
    List.filled_by(40, _ => "{83.0 + fov * (rng.float() - 0.5)} {fov * (rng.float() - 0.5)}\n")
  index_sky(stars.join(""), neighbors: 5)
  glimpse = run_command("glimpse sky {aim} --fov {fov} --jitter 0").stdout
  (glimpse, run_command("solve sky index - --pairs", input: glimpse).stdout)
}

test "the narrowest camera's answer isn't rounded off its stars" with scenarios {
  with_tool(() => {
    (_, answer) = solve_patch(0.1, "--ra 83.00004 --dec 0.00004")
    expect answer.starts_with("pointing at ra 83.000040 dec 0.000040 roll")
  })
}

// Both an answer and a glimpse's truth have two words before their angles.
fn orientation_in(text: Str) -> Orientation {
  words = text.words().list()
  [right_ascension, declination, roll] =
    [3, 5, 7].filter_map(at => words[at].to_float()) else panic("it has three angles")
  Orientation.of(Angles { right_ascension, declination, roll })
}

test "with any camera, the angles as printed put each listed spot on its star" with scenarios {
  fov = each(0.1, 0.3, 0.5, 2.0, 5.0, 90.0)
  with_tool(() => {
    (glimpse, answer) = solve_patch(fov, "--ra 83.0000444 --dec 0.0000444")
    (view, stars) = (Glimpse.parse(glimpse), Sky.parse(read_file("sky") else "").stars)
    expect answer.lines().size >= 2 + 8
    for line in answer.lines()[2..] {
      [spot, star] = line.words().filter_map(word => word.to_int()) else panic("it's a pair")
      for told in [orientation_in(answer), orientation_in(glimpse)] {
        miss = sky.distance(told.to_sky(view.directions()[spot - 1]), stars[star - 1])
        expect miss < 0.1 * view.camera.match_radius()
      }
    }
  })
}

test "an index of version 1 still opens" with scenarios {
  with_glimpse(() => {
    write_file("older", PlainIndex.new(Sky.parse(sky_text(150, 1)), 5).first_version_file())
    expect run_command("solve sky older glimpse") == run_command("solve sky index glimpse")
    expect run_command("solve sky older glimpse --max-lookups 1").stdout
      .starts_with("still lost: gave up after 1 lookup (")
  })
}

test "solve can list which star each spot is" with scenarios {
  with_stars("180 0, 0 0, 4 1, 1 3, 2.5 -1, 6 6, 357 2, 355 -4, 358 -6", () => {
    // The ninth spot is a speck, and the others are the stars from the last to the second.
    camera = Camera { field_of_view: 15.0, jitter: 0.5 }
    stars = Sky.parse(read_file("sky") else "").stars
    spots = stars.reversed().filter_map(star => camera.lens().spot_of(star))
    view = Glimpse { camera, spots }.file_text() + "5 5\n"

    output = run_command("solve sky index - --pairs", input: view).stdout
    expect output.starts_with(
      "pointing at ra 0.0000 dec 0.0000 roll 0.0000\nconfirmed by 8 stars (9 spots"
    )
    expect output.lines()[2..].map(line => "{line}")
      == List.filled_by(8, i => "spot {i + 1} is star {9 - i}")
  })
}

test "solve says that it's still lost" with scenarios {
  with_glimpse(() => {
    expect run_command("solve sky index -", input: "fov 90\njitter 1\n5 5\n") == CommandResult {
      exit_code: 1,
      stdout: "still lost: too few stars confirm any orientation (1 spot, 0 lookups)\n",
    }
  })
}

// Six groups of ten stars. The second is a copy of the first, and the third is the same after a
// half turn.
const six_groups = """
  5.658551 19.814098, 4.911699 17.551746, 8.644630 13.053273, 7.506024 16.052182
  15.626489 21.507269, 13.924771 17.501665, 12.881727 25.412722
  13.713568 22.150425, 7.692245 21.122223, 11.308900 17.926165
  186.967210 -22.955445, 188.070028 -25.101218, 194.405356 -25.787522, 191.189421 -24.471616
  192.661193 -15.150463, 194.637982 -19.029637, 187.937904 -14.301055
  190.918928 -16.016811, 187.512962 -20.700568, 192.503462 -20.564636
  75.500392 -31.972610, 71.110045 -24.166834, 63.657453 -28.283104, 69.278784 -28.524439
  73.449438 -29.515487, 64.725459 -27.808051, 68.750945 -35.822688
  76.544748 -31.403016, 70.742961 -31.471511, 66.519917 -30.393776
  131.216524 24.176553, 130.112219 25.796283, 129.743661 23.629773, 129.131176 25.087230
  129.666785 25.998259, 130.445307 25.758947, 129.812368 25.453904
  130.199242 25.266449, 129.613666 25.186945, 130.075044 23.634766
  251.590959 35.364476, 254.556321 41.950386, 250.868398 40.282253, 247.319234 37.394683
  252.336385 38.914793, 247.811643 39.298300, 247.567879 37.946026
  250.793903 38.600753, 255.915540 37.482610, 252.168873 43.144981
  307.022112 -29.181176, 305.499105 -36.407717, 304.114598 -33.698653, 303.650681 -32.485451
  308.722057 -32.861312, 302.253007 -32.828274, 304.760110 -29.847035
  303.574448 -36.965424, 304.665238 -37.074394, 309.146939 -32.283107
  """

fn ambiguous(spots: Int) -> CommandResult {
  CommandResult {
    exit_code: 1,
    stdout: "still lost: more than one orientation fits ({spots} spots)\n",
  }
}

test "solve is still lost if the stars have a twin, or fit another way round" with scenarios {
  spots = each(
    "757 381, 879 487, 827 877, 787 662, 149 596, 375 784, 173 280, 235 500, 600 372, 509 676",
    "224 707, 375 133, 868 341, 537 406, 306 518, 800 317, 649 891, 156 683, 487 618, 718 506",
  )

  options = each("", "--pairs")
  with_stars(six_groups, () => { expect solve_spots(spots, options) == ambiguous(10) })
}

const roll_warning = "roll is uncertain: the confirming stars are too close together\n"

test "solve warns of the roll before it lists a cluster's pairs, whatever specks there are"
    with scenarios {
  cluster =
    "490 603, 472 475, 584 573, 549 473, 484 447, 458 490, 501 481, 491 506, 522 487, 568 586"
  with_stars(six_groups, () => {
    expect solve_spots("{cluster}, 40 60, 980 90, 930 970", "--pairs") == CommandResult {
      stdout: "pointing at ra 130.0000 dec 25.0000 roll 40.0000\n"
        + "confirmed by 10 stars (13 spots, 74 lookups)\n{roll_warning}"
        + List.filled_by(10, i => "spot {i + 1} is star {i + 31}\n").join(""),
    }
  })
}

test "solve warns of stars that are just too close together, and not of those that just aren't"
    with scenarios {
  closer = "534 601, 212 953, 223 731, 297 469, 342 753, 200 559, 272 500, 321 671, 517 878, 83 885"
  wider = "480 943, 246 501, 226 700, 224 787, 493 673, 140 787, 338 941, 134 495, 189 471, 529 702"
  confirmed = "confirmed by 10 stars (10 spots, 3 lookups)\n"
  with_stars(six_groups, () => {
    expect solve_spots(closer) == CommandResult {
      stdout: "pointing at ra 250.0000 dec 35.0000 roll 120.0000\n{confirmed}{roll_warning}",
    }

    expect solve_spots(wider)
      == CommandResult { stdout: "pointing at ra 310.0000 dec -35.0000 roll 200.0000\n{confirmed}" }
  })
}

// The rule in README.md. Lengths are multiplied by the number of spots, so nothing is rounded.
fn deserves_warning(pixels: [(Int, Int)]) -> Bool {
  (n, x, y) = (pixels.size, pixels.sum(each => each.0), pixels.sum(each => each.1))
  squares = pixels.sum(each => (n * each.0 - x).pow(2) + (n * each.1 - y).pow(2))
  [(0, 0), (0, 1024), (1024, 0), (1024, 1024)].any(corner => {
    4 * ((n * corner.0 - x).pow(2) + (n * corner.1 - y).pow(2)) > 9 * squares
  })
}

// Solves a view of stars at these pixels, and three specks. Returns whether it was warned of.
fn expect_right_warning(stars: [(Int, Int)]) -> Bool {
  aim = Orientation.of(Angles { right_ascension: 50.0, declination: 20.0, roll: 70.0 })
  sky = samples.stars_behind(stars.map(((x, y)) => Spot { x: F64(x), y: F64(y) }), aim)
  var pixels: List<(Int, Int)> = [(3, 5), (1020, 9), (500, 1021)]
  pixels.extend(stars)
  index_sky(sky, neighbors: 5)
  result = solve_spots(pixels.map(((x, y)) => "{x} {y}").join(", "), "--pairs")
  expect result.exit_code == 0

  listed = result.stdout.lines().filter_map(line => {
    pixels[(try (try line.strip_prefix("spot ")).cut(' ').0.to_int()) - 1]
  })

  is_warned = "{result.stdout.lines()[2]}\n" == roll_warning
  expect is_warned == deserves_warning(listed)
  expect result.stdout.lines().size == 2 + Int(is_warned) + listed.size
  is_warned
}

test "solve warns exactly when the spots that it lists are too close together" with scenarios {
  with_tool(() => {
    var rng = random.new(1), warnings = 0
    for _ in 0..100 {
      (width, height) = (100 + rng.below(500), 100 + rng.below(500))
      (left, top) = (rng.below(1025 - width), rng.below(1025 - height))
      stars =
        List.filled_by(16 + rng.below(10), _ => (left + rng.below(width), top + rng.below(height)))
      warnings += Int(expect_right_warning(stars))
    }

    expect 20 <= warnings <= 80
  })
}

test "a corner that's exactly 1.5 spreads away gets no warning, and one a pixel further does"
    with scenarios {
  // Their middle is at 540, 448, which is farthest from the bottom left corner.
  stars = [
    (348, 258),
    (421, 442),
    (438, 506),
    (695, 560),
    (541, 402),
    (562, 425),
    (421, 490),
    (471, 491),
    (692, 360),
    (811, 546),
  ]
  with_tool(() => {
    expect not expect_right_warning(stars)
    expect expect_right_warning(stars.map(((x, y)) => (x + 1, y)))
    expect expect_right_warning(stars.map(((x, y)) => (x, y - 1)))
  })
}

test "solve finds its only pattern, a near square whose longer diagonal is seen as the shorter"
    with scenarios {
  stars = """
    100.499372 15.572741, 99.503299 14.426177, 99.398094 15.485932, 100.599172 14.512494
    99.558931 23.210036, 91.347360 14.458058, 100.099706 6.742329, 108.478179 15.080980
    99.877599 22.476553, 98.284632 23.007535, 99.491516 24.572463, 91.002089 15.308301
    91.509911 13.283372, 90.129252 14.388097, 99.109129 6.748530, 101.098690 6.632524
    100.250323 5.978469, 109.405292 15.123343, 108.012764 16.081473, 107.615341 14.758809
    """
  spots = "462 512, 562 512, 512 462.1, 512 561.9, 100 130, 900 90, 940 880, 140 930"
  with_stars(stars, neighbors: 3, () => {
    expect solve_spots(spots) == CommandResult {
      stdout: "pointing at ra 100.0000 dec 15.0000 roll 50.0000\n"
        + "confirmed by 8 stars (8 spots, 5 lookups)\n",
    }
  })
}

test "solve names a glimpse that it can't read" with scenarios {
  with_glimpse(() => {
    write_file("bad", "fov 90\njitter 1\n5\n")
    expect run_command("solve sky index bad") == CommandResult {
      exit_code: 2,
      stderr: "starnav: \"bad\": line 3: expected x and y, from 0 to 1024\n",
    }

    expect run_command("solve sky index index")
      == CommandResult { exit_code: 2, stderr: "starnav: \"index\": it isn't text\n" }
  })
}

test "solve counts comments and blank lines when it names a bad line" with scenarios {
  with_glimpse(() => {
    expect run_command("solve sky index -", input: "# a note\nfov 15\n\njitter 0.5\n5 5\n5 1025\n")
      == CommandResult {
        exit_code: 2,
        stderr: "starnav: \"-\": line 6: expected x and y, from 0 to 1024\n",
      }
  })
}

fn refused(reason: Str) -> CommandResult {
  CommandResult { exit_code: 3, stderr: "starnav: the index is refused: {reason}\n" }
}

test "solve refuses an index that's damaged or mismatched" with scenarios {
  with_glimpse(() => {
    expect run_command("solve sky sky glimpse") == refused("it isn't a pattern index")

    write_file("other", sky_text(150, 2))
    expect run_command("solve other index glimpse") == refused("it was built from a different sky")

    var damaged = read_file_bytes("index") else panic("it was just built")
    damaged[1000] ^= 4
    write_file("index", damaged)
    expect run_command("solve sky index glimpse") == refused("it's damaged")
  })
}

test "solve refuses another sky's index before it reads a bad glimpse" with scenarios {
  with_glimpse(() => {
    write_file("two", "10 20\n30 40\n")
    expect run_command("solve two index -", input: "not a glimpse\n")
      == refused("it was built from a different sky")
  })
}

test "solve refuses a damaged index, however little of it the glimpse needs" with scenarios {
  glimpse = each("fov 90\njitter 1\n5 5\n", "not a glimpse")
  with_glimpse(() => {
    var damaged = read_file_bytes("index") else panic("it was just built")
    damaged[damaged.size - 10] ^= 1
    write_file("index", damaged)
    write_file("other", sky_text(150, 2))
    for sky in ["sky", "other"] {
      expect run_command("solve {sky} index glimpse") == refused("it's damaged")
      expect run_command("solve {sky} index -", input: glimpse) == refused("it's damaged")
    }
  })
}

test "an index is refused if its patterns are moved, even with its checksums put right"
    with scenarios {
  command = each("solve sky index glimpse", "solve sky index -", "trials sky index --count 0")
  with_glimpse(() => {
    file = read_file_bytes("index") else panic("it was just built")
    write_file("index", with_forged_shards(file, samples.heap_up))
    expect run_command(command, input: "fov 90\njitter 1\n5 5\n") == refused("it's damaged")
  })
}

test "a craft is never called lost on an index that has even one pattern out of place"
    with scenarios {
  (command, code) = each(
    ("solve sky index specks", 1),
    ("solve sky index specks --max-lookups 1", 1),
    ("trials sky index --count 2 --fov 90 --missing 1 --specks 30", 0),
    ("trials sky index --count 2 --fov 90 --missing 1 --specks 30 --max-lookups 1", 0),
  )

  with_glimpse(() => {
    expect run_command("glimpse sky --fov 90 --missing 1 --specks 30 -o specks").exit_code == 0
    expect run_command(command).exit_code == code

    // The second pattern isn't in the sample, so a fix is still given.
    answer = run_command("solve sky index glimpse")
    file = read_file_bytes("index") else panic("it was just built")
    write_file("index", with_forged_shards(file, (layout, edit shard) => {
      shard[samples.buckets_size(layout) + 2] ^= 4
    }))

    expect run_command("solve sky index glimpse") == answer
    expect run_command(command) == refused("it's damaged")
  })
}

// With so many specks, it takes more lookups than are done while the file is checked.
test "solve gives the same answer from a file as from an index in memory" with scenarios {
  faults = each("--specks 5", "--specks 200 --seed 2", "--specks 100 --missing 1")
  range = each("", "--fov-range 68:73")
  with_tool(() => {
    index_sky(sky_text(410, 1))
    craft = craft_in(random_sky(410, 1), 11)
    glimpse = run_command("glimpse sky --fov 70 {faults} {range}").stdout
    view = Glimpse.parse(glimpse)
    solution = craft.solve(view)
    expect (solution.lookups <= scanned_lookups) == (faults == "--specks 5")
    expect run_command("solve sky index - --pairs", input: glimpse).stdout
      == printed(solution, view, craft.sky, pairs: true)

    for limit in [scanned_lookups, scanned_lookups + 1] {
      expect run_command("solve sky index - --pairs --max-lookups {limit}", input: glimpse).stdout
        == printed(craft.solve(view, limit), view, craft.sky, pairs: true)
    }
  })
}

test "solve answers from a file as from memory when its first lookups find too much to keep"
    with scenarios {
  with_tool(() => {
    text = List.filled_by(225, i => "{i % 15} {i / 15 - 7}\n").join("")
    index_sky(text, neighbors: 7)
    craft = craft_in(Sky.parse(text), 7)
    glimpse = run_command("glimpse sky --ra 7 --dec 0 --fov 10").stdout

    view = Glimpse.parse(glimpse)
    var survey = Survey.new(view.directions(), view.camera.match_radius(), 7)
    expect survey.next_batch(scanned_lookups) and craft.index.lookup(survey.windows).size > 10_000
    expect run_command("solve sky index - --pairs", input: glimpse).stdout
      == printed(craft.solve(view), view, craft.sky, pairs: true)
  })
}

test "trials counts what was solved and what stayed lost" with scenarios {
  with_glimpse(() => {
    clear = run_command("trials sky index --count 5 --fov 100")
    expect clear.exit_code == 0
      and clear.stdout.starts_with("5 trials: 5 solved, 0 still lost, 0 wrong\n")

    blind = run_command("trials sky index --count 2 --fov 100 --missing 1")
    expect blind.exit_code == 0
      and blind.stdout.starts_with("2 trials: 0 solved, 2 still lost, 0 wrong\n")

    write_file("other", sky_text(150, 2))
    expect run_command("trials other index") == refused("it was built from a different sky")
  })
}

test "with no trials, each row has dashes, and a range still adds its row" with scenarios {
  with_glimpse(() => {
    expect run_command("trials sky index --count 0 --fov-range 12:18") == CommandResult {
      stdout: """
        0 trials: 0 solved, 0 still lost, 0 wrong
                                    median       95%     worst
        pointing error (arcsec)          -         -         -
        error with roll (arcsec)         -         -         -
        fov error (arcsec)               -         -         -
        confirming stars                 -         -         -
        lookups                          -         -         -
        solve time (ms)                  -         -         -

        """,
    }
  })
}

test "trials counts the answers that solve would warn of, if there are any" with scenarios {
  with_glimpse(() => {
    expect not run_command("trials sky index --count 5 --fov 100").stdout.contains("uncertain")

    var rng = random.new(1)
    text = List
      .filled_by(150, _ => {
        cluster = List.filled_by(14, _ => Spot { x: 90.0 * rng.float(), y: 90.0 * rng.float() })
        samples.stars_behind(cluster, Orientation.tumbled(edit rng))
      })
      .join("")

    craft = craft_in(Sky.parse(text), 5)
    camera = Camera { field_of_view: 15.0, jitter: 0.5 }
    corners =
      [0.0, 1024.0].flat_map(x => [0.0, 1024.0].map(y => camera.lens().direction_of(Spot { x, y })))
    var solved = 0, wrong = 0
    for Trial { truth, view, .. } in plain_trials(craft.sky, 200, 15.0) {
      solution = craft.solve(view)
      :found(fix) = solution.verdict else continue
      if not printed(solution, view, craft.sky).contains(roll_warning) { continue }

      misses = corners.map(at => (fix.orientation.to_sky(at) - truth.to_sky(at)).length())
      if misses.any(miss => miss > 2.0 * camera.match_radius()) { wrong += 1 } else { solved += 1 }
    }

    index_sky(text, neighbors: 5)
    expect solved > wrong > 0
    expect run_command("trials sky index --count 200").stdout.lines()[1]
      == "uncertain roll: {solved} solved, {wrong} wrong"
  })
}

test "trials that are shared among cores score what one loop would" with scenarios {
  with_glimpse(() => {
    craft = small_craft()
    var scorecard = Scorecard.new()
    for trial in plain_trials(craft.sky, 100, 90.0) {
      solution = craft.solve(trial.view)
      warning = warnings.about(solution.verdict, trial.view, craft.sky.stars)
      scorecard.add(solution, trial, 0ms, warning)
    }

    // The last row is the times.
    report = run_command("trials sky index --count 100 --fov 90").stdout
    expect report.cut_text("solve time").0 == scorecard.report().cut_text("solve time").0
  })
}

test "an index can be rebuilt while another run reads or rebuilds it" with scenarios {
  other = each("trials sky index --count 0", "index sky --neighbors 3 -o index")
  with_tool(() => {
    index_sky(sky_text(6, 1))
    check_concurrent("index sky --neighbors 4 -o index", other)
  })
}

// Four groups of twelve stars. The second is a larger copy of the first, and the third is tight.
const four_groups = """
  35.235714 23.252401, 43.081255 15.638219, 37.969605 24.368202, 46.954118 23.428689
  40.075294 18.010753, 43.511207 19.668414, 35.415055 25.680608, 43.280759 30.028456
  45.281129 25.846713, 36.694078 17.555238, 39.975048 26.754441, 40.896116 22.369699
  357.483230 -34.431323, 349.409873 -26.718541, 0.618428 -30.176819, 358.557093 -27.926057
  344.466877 -26.663103, 352.285370 -23.874339, 347.440581 -30.689890, 351.480210 -37.492728
  347.409141 -36.545331, 357.058377 -30.898145, 352.437656 -31.255773, 357.795134 -39.601887
  48.049218 -40.782223, 48.957620 -39.225255, 50.074511 -41.673781, 48.486118 -41.927838
  50.289879 -41.183467, 50.255937 -40.277709, 48.320177 -39.382767, 48.018327 -40.173004
  49.072140 -42.254544, 49.481630 -40.801569, 48.885878 -39.987612, 49.139407 -41.637987
  202.457394 -23.725082, 215.779606 -16.385063, 183.479576 10.329036, 191.463979 -20.561220
  233.424809 1.412963, 211.031313 34.746970, 190.173673 29.321214, 221.366275 16.690445
  195.253527 15.399836, 172.421826 13.409327, 210.370849 6.365792, 194.425227 -7.982230
  """

test "glimpse states a range, and keeps the true field of view in a comment" with scenarios {
  spots = [
    (630, 939),
    (900, 608),
    (152, 624),
    (156, 434),
    (109, 134),
    (656, 119),
    (579, 279),
    (504, 488),
    (705, 702),
    (391, 214),
    (758, 245),
    (464, 726),
  ]
  with_stars(four_groups, () => {
    aim = "--ra 41 --dec 22 --roll 33 --fov 15.37 --jitter 0 --missing 0 --specks 0"
    expect run_command("glimpse sky {aim} --fov-range 14:16") == CommandResult {
      stdout: "# truth: ra 41.0000 dec 22.0000 roll 33.0000\n# true fov 15.37\n"
        + "fov 14 to 16\njitter 0\n"
        + spots.map(((x, y)) => "{x}.000 {y}.000\n").join(""),
    }
  })
}

test "a range doesn't change a glimpse's spots, even if the truth is outside it" with scenarios {
  with_tool(() => {
    write_file("sky", sky_text(100, 1))
    exact = run_command("glimpse sky --fov 90").stdout
    expect run_command("glimpse sky --fov 90 --fov-range 0.1:0.2").stdout
      == exact.replace("fov 90\n", "# true fov 90\nfov 0.1 to 0.2\n")
  })
}

test "a range that's outside the limits is refused, with those limits" with scenarios {
  range = each(
    "16:14",
    "15:15",
    "10:20.001",
    "0.09:0.15",
    "100:120.1",
    "-2:-1",
    "14:",
    ":16",
    "14:15:16",
    "nan:16",
    "14:x",
  )
  with_stars(four_groups, () => {
    for result in [
      run_command("solve sky index -", input: "fov {range.replace(":", " to ")}\njitter 1\n"),
      run_command("glimpse sky --fov-range {range}"),
      run_command("trials sky index --fov-range {range}"),
    ] {
      expect result.exit_code == 2 and result.stdout == ""
      expect result.stderr.contains("from 0.1 to 120, and HIGH more than LOW and at most twice it")
    }
  })
}

const first_group: Text = "391 214, 464 726, 109 134, 900 608, 156 434, 656 119, 579 279, 504 488, "
  + "152 624, 705 702, 630 939, 758 245"

const twelve_stars = "confirmed by 12 stars (12 spots, 3 lookups)\n"

test "solve finds the field of view in a range, and gives it before the pairs" with scenarios {
  stars = [11, 6, 8, 10, 9, 7, 3, 12, 4, 5, 2, 1]
  with_stars(four_groups, () => {
    expect solve_spots(first_group, "--pairs", fov: "14 to 16") == CommandResult {
      stdout: "pointing at ra 41.0000 dec 22.0000 roll 33.0000\n{twelve_stars}"
        + "field of view 15.3700 degrees\n"
        + List.filled_by(12, i => "spot {i + 1} is star {stars[i]}\n").join(""),
    }
  })
}

test "solve is still lost if its range has two fits, or none" with scenarios {
  with_stars(four_groups, () => {
    expect solve_spots(first_group, fov: "12 to 20") == ambiguous(12)
    expect solve_spots(first_group, fov: "16 to 17.5") == CommandResult {
      exit_code: 1,
      stdout: "still lost: too few stars confirm any orientation (12 spots, 495 lookups)\n",
    }
  })
}

test "solve holds the field of view at the nearer end, and never rounds it out of the range"
    with scenarios {
  with_stars(four_groups, () => {
    expect solve_spots(first_group, fov: "17 to 18.2") == CommandResult {
      stdout: "pointing at ra 352.0004 dec -31.0002 roll 254.0002\n{twelve_stars}"
        + "field of view 18.2000 degrees\n",
    }

    for (range, told) in [("17 to 18.19998", "18.1999"), ("15.38001 to 16", "15.3801")] {
      expect solve_spots(first_group, fov: range).stdout.lines()[2]
        == "field of view {told} degrees"
    }
  })
}

test "with a range, solve warns of the field of view too, before the pairs" with scenarios {
  spots = "586 448, 706 463, 608 395, 742 316, 704 315, 718 352, 696 409, 758 380, 636 363, "
    + "606 478, 636 434, 746 414"
  answer = "pointing at ra 48.0000 dec -38.0000 roll 141.0000\n{twelve_stars}"
    + "field of view 14.6300 degrees\n"
    + "roll and field of view are uncertain: the confirming stars are too close together\n"
  with_stars(four_groups, () => {
    expect solve_spots(spots, fov: "12 to 18") == CommandResult { stdout: answer }
    expect solve_spots(spots, "--pairs", fov: "12 to 18").stdout.starts_with("{answer}spot 1 is")
  })
}

test "solve finds a wide camera's field of view" with scenarios {
  spots = "404 733, 184 230, 634 538, 278 885, 460 265, 150 794, 681 696, 431 458, 821 468, "
    + "823 790, 133 582, 735 229"
  with_stars(four_groups, () => {
    expect solve_spots(spots, fov: "45 to 90") == CommandResult {
      stdout: "pointing at ra 203.0000 dec 9.0000 roll 307.0000\n{twelve_stars}"
        + "field of view 71.2900 degrees\n",
    }
  })
}

test "with a range, the lower end sets the decimals, and what's printed puts spots on their stars"
    with scenarios {
  (fov, range, places) = each(
    (0.1234567, "0.1:0.2", 6),
    (0.6123456, "0.49:0.9", 6),
    (0.5123456, "0.5:0.9", 5),
    (6.1234567, "4.9:9", 5),
    (5.1234567, "5:10", 4),
    (100.1234567, "60:120", 4),
  )

  with_tool(() => {
    (glimpse, answer) = solve_patch(fov, "--ra 83.0000444 --dec 0.0000444 --fov-range {range}")
    [angles, _, field, ..] = answer.lines().map(line => line.words().list()) else panic("it's lost")
    for number in [angles[3], angles[5], angles[7], field[3]] {
      expect number.cut('.').1?.size == places
    }

    camera = Camera { field_of_view: field[3].to_float() else panic("it's a number"), jitter: 0.0 }
    (spots, stars) = (
      camera.directions_of(Glimpse.parse(glimpse).spots),
      Sky.parse(read_file("sky") else "").stars,
    )
    expect answer.lines().size >= 3 + 8
    for line in answer.lines()[3..] {
      [spot, star] = line.words().filter_map(word => word.to_int()) else panic("it's a pair")
      miss = sky.distance(orientation_in(answer).to_sky(spots[spot - 1]), stars[star - 1])
      expect miss < 0.1 * camera.match_radius()
    }
  })
}

test "trials tells the solver only the range, and adds a row for the field of view" with scenarios {
  with_glimpse(() => {
    inside = run_command("trials sky index --count 5 --fov 100 --fov-range 60:110").stdout
      .lines()
      .map(line => "{line}")
    expect inside[0] == "5 trials: 5 solved, 0 still lost, 0 wrong"
    expect inside[3].starts_with("error with roll") and inside[4].starts_with("fov error (arcsec)")
    expect inside[4].words()
      .list()[3..]
      .all(word => word.to_float() is some(error) and 0.0 < error < 900.0)

    outside = run_command("trials sky index --count 2 --fov 100 --fov-range 60:90").stdout
    expect outside.starts_with("2 trials: 0 solved, 2 still lost, 0 wrong\n")
    expect outside.lines()[4].words().list() == ["fov", "error", "(arcsec)", "-", "-", "-"]
  })
}

const lone_group = """
  126.19541574 -10.82106781, 123.55755781 -9.65929662, 130.35622095 -16.16974972
  120.49873537 -14.16626117, 132.48692284 -15.79878140, 124.62704154 -21.48289267
  131.29040301 -19.10123768, 125.46637111 -16.87130180, 123.06660211 -18.43286984
  125.90047864 -13.01948585, 128.07378060 -19.97718800, 121.20012656 -20.64237223
  """

const lone_group_spots: Text = "888 386, 175 107, 696 404, 523 478, 223 833, 286 363, "
  + "545 104, 316 725, 817 600, 614 732, 457 879, 148 300"

fn gave_up(after: Str) -> CommandResult {
  CommandResult { exit_code: 1, stdout: "still lost: gave up after {after}\n" }
}

test "solve answers within its limit, and otherwise only says that it gave up" with scenarios {
  with_stars(lone_group, () => {
    for limit in [3, Int.max_value()] {
      expect solve_spots(lone_group_spots, "--max-lookups {limit}") == CommandResult {
        stdout: "pointing at ra 126.0000 dec -17.0000 roll 58.0000\n{twelve_stars}",
      }
    }

    expect solve_spots(lone_group_spots, "--max-lookups 2 --pairs")
      == gave_up("2 lookups (12 spots)")
    expect solve_spots(lone_group_spots, "--max-lookups 1", fov: "12 to 18")
      == gave_up("1 lookup (12 spots)")
  })
}

test "solve only gives up if there's still a group to look up" with scenarios {
  mirrored = "136 386, 849 107, 328 404, 501 478, 801 833, 738 363, "
    + "479 104, 708 725, 207 600, 410 732, 567 879, 876 300"
  specks =
    "766 411, 676 177, 923 575, 271 825, 584 694, 781 747, 257 276, 908 272, 636 421, 779 925, "
      + "622 290, 174 190, 526 129, 201 468, 385 645, 402 886, 313 354, 261 550, 735 516, 256 918"
  with_stars(lone_group, () => {
    expect solve_spots(mirrored, "--max-lookups 495") == CommandResult {
      exit_code: 1,
      stdout: "still lost: too few stars confirm any orientation (12 spots, 495 lookups)\n",
    }

    expect solve_spots(mirrored, "--max-lookups 494") == gave_up("494 lookups (12 spots)")
    expect solve_spots(specks, "--max-lookups 1000", fov: "12 to 18")
      == gave_up("1,000 lookups (20 spots)")
    expect solve_spots("5 5", "--max-lookups 1") == solve_spots("5 5")
  })
}

test "a limit that isn't a whole number from 1 up is refused, by the option's name" with scenarios {
  limit = each("0", "-1", "1.5", "1e3", "ten", "")
  with_stars(lone_group, () => {
    for result in [
      solve_spots(lone_group_spots, "--max-lookups {limit}"),
      run_command("trials sky index --max-lookups {limit}"),
    ] {
      expect result.exit_code == 2 and result.stdout == ""
      expect result.stderr.contains("--max-lookups")
    }
  })
}

// Each trial is solved here with no limit, and then cut short by the rule in README.md.
test "in trials, the limit on lookups is for each trial" with scenarios {
  (limit, do_some_give_up) = each((5, true), (100_000, false))
  (range, option) = each((none, ""), (FieldRange.parse("60", "110"), "--fov-range 60:110"))
  with_glimpse(() => {
    craft = small_craft()
    var scorecard = Scorecard.new(), cut_short = 0
    for trial in plain_trials(craft.sky, 100, 90.0, range) {
      var solution = craft.solve(trial.view)
      if solution.lookups > limit {
        solution = Solution { verdict: :gave_up, lookups: limit }
        cut_short += 1
      }

      warning = warnings.about(solution.verdict, trial.view, craft.sky.stars)
      scorecard.add(solution, trial, 0ms, warning)
    }

    result = run_command("trials sky index --count 100 --fov 90 --max-lookups {limit} {option}")
    expect result.exit_code == 0 and cut_short < 100 and (cut_short > 0) == do_some_give_up
    expect result.stdout.contains("\ngave up: {cut_short}\n") == do_some_give_up
    expect result.stdout.cut_text("solve time").0
      == scorecard.report(has_range: range is not none).cut_text("solve time").0
  })
}

// A lone star, and three groups of twelve that were each seen at a little over 15 degrees.
const three_groups = """
  253.051860 2.342517
  62.03992574 23.49733064, 65.97088373 16.81705322, 58.74633790 22.18112567
  68.99623366 21.54776311, 62.32885585 25.85511669, 59.99099679 23.57476915
  61.83654628 18.12452502, 65.40099054 24.45039671, 63.06871058 15.96653312
  65.13109089 20.57312050, 68.17628568 20.38867509, 66.23067911 18.69626601
  164.23904327 -33.52141506, 151.54800130 -33.01766759, 158.13038318 -28.70458488
  154.75333034 -35.13916974, 153.89995597 -33.38459059, 160.71657433 -29.17587659
  159.06102646 -34.01296400, 157.06653636 -30.22948455, 157.70829625 -35.87919602
  158.49284374 -38.45216871, 161.43085123 -32.96429040, 158.79707035 -30.91648437
  331.75599225 45.08925266, 334.85325052 46.46682561, 323.08715789 47.47178984
  332.02104687 42.49887417, 328.46634446 47.25631156, 331.55106932 48.03933080
  324.07831693 42.13838346, 335.31116719 42.35601840, 329.34921443 45.08353182
  331.60666811 39.57238684, 335.77586639 41.05985232, 333.36739085 40.12169861
  """

const field_warning = "field of view is doubtful: the stars fit another one better\n"

test "solve warns of a field of view that's just too far off, and not of one that just isn't"
    with scenarios {
  further = "507 303, 580 815, 724 245, 235 668, 395 187, 604 220, 740 583, 302 377, "
    + "766 748, 472 578, 323 702, 491 722"
  nearer = "787 286, 194 696, 673 755, 281 482, 299 609, 785 645, 526 422, 565 700, "
    + "395 355, 338 184, 677 408, 626 607"
  with_stars(three_groups, () => {
    expect solve_spots(further) == CommandResult {
      stdout: "pointing at ra 64.0000 dec 21.0000 roll 37.0000\n{twelve_stars}{field_warning}",
    }

    expect solve_spots(nearer) == CommandResult {
      stdout: "pointing at ra 158.0000 dec -33.0000 roll 212.0000\n{twelve_stars}",
    }
  })
}

test "with a range, a doubtful field of view is warned of after its line and before the pairs"
    with scenarios {
  spots = "450 566, 393 730, 173 227, 623 535, 267 457, 254 607, 530 147, 670 693, "
    + "420 455, 810 465, 761 698, 796 563"
  with_stars(three_groups, () => {
    expect solve_spots(spots, "--pairs", fov: "12 to 15") == CommandResult {
      stdout: "pointing at ra 331.0000 dec 44.0000 roll 105.0000\n{twelve_stars}"
        + "field of view 15.0000 degrees\n{field_warning}"
        + List.filled_by(12, i => "spot {i + 1} is star {i + 26}\n").join(""),
    }
  })
}

// The rule in README.md. This closes in on the best fit by thirds, with none of the solver's steps.
// Returns how many of the answer's match radii it moves the farthest corner.
fn radii_to_best_fit(fix: Fix, view: Glimpse, sky: Sky) -> F64 {
  var low = 0.1, high = 120.0
  for _ in 0..70 {
    (a, b) = (low + (high - low) / 3.0, high - (high - low) / 3.0)
    if fit_at(a, fix, view, sky).1 < fit_at(b, fix, view, sky).1 { high = b } else { low = a }
  }

  (best, lens) = (fit_at(low, fix, view, sky).0, Camera { field_of_view: low, jitter: 0.0 }.lens())
  var farthest = 0.0
  for (x, y) in [(0.0, 0.0), (0.0, 1024.0), (1024.0, 0.0), (1024.0, 1024.0)] {
    told = fix.orientation.to_sky(fix.camera.lens().direction_of(Spot { x, y }))
    farthest = max(farthest, (best.to_sky(lens.direction_of(Spot { x, y })) - told).length())
  }

  farthest / fix.camera.match_radius()
}

// Returns the orientation that fits the pairs best at this field of view, and its misfit.
fn fit_at(field_of_view: FieldOfView, fix: Fix, view: Glimpse, sky: Sky) -> (Orientation, F64) {
  spots = Camera { field_of_view, jitter: 0.0 }.directions_of(view.spots)
  sightings = fix.pairs.map(pair => Sighting { seen: spots[pair.spot], star: sky.stars[pair.star] })
  best = fix.orientation.refined(sightings) else panic("eight stars will do")
  (best, sightings.sum(each => (best.to_sky(each.seen) - each.star).length_squared()))
}

// The stars are in any part of the view, and the truth is up to 0.8% from what's stated.
test "with any camera, solve doubts the field of view exactly when the rule says" with scenarios {
  (stated, line) = each(
    (0.1, "0.1"),
    (15.0, "15"),
    (119.0, "119"),
    (0.2, "0.1 to 0.2"),
    (15.0, "12 to 15"),
    (15.0, "15 to 15.01"),
    (70.0, "70 to 120"),
  )

  with_tool(() => {
    var rng = random.new(1), outcomes = Set<(Bool, Bool)>()
    for _ in 0..60 {
      width = 200.0 + 824.0 * rng.float()
      (left, top) = ((1024.0 - width) * rng.float(), (1024.0 - width) * rng.float())
      spots = List.filled_by(20, _ => Spot {
        x: left + width * rng.float(),
        y: top + width * rng.float(),
      })

      truth = max(stated * (0.992 + 0.016 * rng.float()), 0.1)
      stars = samples.stars_behind(spots, Orientation.tumbled(edit rng), truth)
      text = "fov {line}\njitter 0.5\n" + spots.map(spot => "{spot.x} {spot.y}\n").join("")
      (sky, view) = (Sky.parse(stars), Glimpse.parse(text))
      :found(fix) = craft_in(sky, 5).solve(view).verdict else continue

      index_sky(stars, neighbors: 5)
      result = run_command("solve sky index -", input: text)
      is_uncertain = result.stdout.contains("uncertain")
      is_off = radii_to_best_fit(fix, view, sky) > 1.0
      expect result.exit_code == 0
      expect result.stdout.ends_with(field_warning) == (is_off and not is_uncertain)
      expect result.stdout.lines().size
        == 2 + Int(view.range is not none) + Int(is_off or is_uncertain)
      outcomes.add((is_off, is_uncertain))
    }

    expect outcomes.size == 4
  })
}

test "trials counts the answers whose field of view solve would doubt" with scenarios {
  with_glimpse(() => {
    expect not run_command("trials sky index --count 40 --fov 90").stdout.contains("doubtful")

    craft = small_craft()
    var doubted = Scorecard.new()
    for trial in plain_trials(craft.sky, 40, 90.45, FieldRange.parse("80", "90")) {
      solution = craft.solve(trial.view)
      if printed(solution, trial.view, craft.sky).contains(field_warning) {
        doubted.add(solution, trial, 0ms, none)
      }
    }

    [_, solved, _, wrong] = doubted.report().lines()[0].words().filter_map(word => word.to_int())
      else panic("it has four")
    expect solved + wrong > 20
    expect run_command("trials sky index --count 40 --fov 90.45 --fov-range 80:90").stdout
      .contains("\ndoubtful field of view: {solved} solved, {wrong} wrong\n")
  })
}
