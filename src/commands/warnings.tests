// The warnings that the roll is uncertain, and that the field of view is doubtful.
import random
import server/scenarios { CommandResult, run_command }
import ../camera { Camera, FieldOfView, FieldRange, Spot }
import ../confirm { Fix }
import ../glimpse { Glimpse }
import ../main { printed, with_tool }
import ../navigator { craft_in }
import ../orientation { Angles, Orientation, Sighting }
import ../samples
import ../sky { Sky }
import ../trials { Scorecard, Trial }
import ./helpers {
  four_groups, index_sky, plain_trials, six_groups, small_craft, solve_spots, twelve_stars,
  with_glimpse, with_stars,
}

const roll_warning = "roll is uncertain: the confirming stars are too close together\n"

test "solve warns of the roll before it lists a cluster's pairs, whatever specks there are"
    with scenarios {
  cluster =
    "490 603, 472 475, 584 573, 549 473, 484 447, 458 490, 501 481, 491 506, 522 487, 568 586"
  with_stars(six_groups, () => {
    expect solve_spots("{cluster}, 40 60, 980 90, 930 970", "--pairs") == CommandResult {
      stdout: "pointing at ra 130.0000 dec 25.0000 roll 40.0000\n"
        + "confirmed by 10 stars (13 spots, 74 lookups)\n{roll_warning}"
        + List.filled_by(10, i => "spot {i + 1} is star {i + 31}\n").join(""),
    }
  })
}

test "solve warns of stars that are just too close together, and not of those that just aren't"
    with scenarios {
  closer = "534 601, 212 953, 223 731, 297 469, 342 753, 200 559, 272 500, 321 671, 517 878, 83 885"
  wider = "480 943, 246 501, 226 700, 224 787, 493 673, 140 787, 338 941, 134 495, 189 471, 529 702"
  confirmed = "confirmed by 10 stars (10 spots, 3 lookups)\n"
  with_stars(six_groups, () => {
    expect solve_spots(closer) == CommandResult {
      stdout: "pointing at ra 250.0000 dec 35.0000 roll 120.0000\n{confirmed}{roll_warning}",
    }

    expect solve_spots(wider)
      == CommandResult { stdout: "pointing at ra 310.0000 dec -35.0000 roll 200.0000\n{confirmed}" }
  })
}

// The rule in README.md. Lengths are multiplied by the number of spots, so nothing is rounded.
fn deserves_warning(pixels: [(Int, Int)]) -> Bool {
  (n, x, y) = (pixels.size, pixels.sum(each => each.0), pixels.sum(each => each.1))
  squares = pixels.sum(each => (n * each.0 - x).pow(2) + (n * each.1 - y).pow(2))
  [(0, 0), (0, 1024), (1024, 0), (1024, 1024)].any(corner => {
    4 * ((n * corner.0 - x).pow(2) + (n * corner.1 - y).pow(2)) > 9 * squares
  })
}

// Solves a view of stars at these pixels, and three specks. Returns whether it was warned of.
fn expect_right_warning(stars: [(Int, Int)]) -> Bool {
  aim = Orientation.of(Angles { right_ascension: 50.0, declination: 20.0, roll: 70.0 })
  sky = samples.stars_behind(stars.map(((x, y)) => Spot { x: F64(x), y: F64(y) }), aim)
  var pixels: List<(Int, Int)> = [(3, 5), (1020, 9), (500, 1021)]
  pixels.extend(stars)
  index_sky(sky, neighbors: 5)
  result = solve_spots(pixels.map(((x, y)) => "{x} {y}").join(", "), "--pairs")
  expect result.exit_code == 0

  listed = result.stdout.lines().filter_map(line => {
    pixels[(try (try line.strip_prefix("spot ")).cut(' ').0.to_int()) - 1]
  })

  is_warned = "{result.stdout.lines()[2]}\n" == roll_warning
  expect is_warned == deserves_warning(listed)
  expect result.stdout.lines().size == 2 + Int(is_warned) + listed.size
  is_warned
}

test "solve warns exactly when the spots that it lists are too close together" with scenarios {
  with_tool(() => {
    var rng = random.new(1), warnings = 0
    for _ in 0..100 {
      (width, height) = (100 + rng.below(500), 100 + rng.below(500))
      (left, top) = (rng.below(1025 - width), rng.below(1025 - height))
      stars =
        List.filled_by(16 + rng.below(10), _ => (left + rng.below(width), top + rng.below(height)))
      warnings += Int(expect_right_warning(stars))
    }

    expect 20 <= warnings <= 80
  })
}

test "a corner that's exactly 1.5 spreads away gets no warning, and one a pixel further does"
    with scenarios {
  // Their middle is at 540, 448, which is farthest from the bottom left corner.
  stars = [
    (348, 258),
    (421, 442),
    (438, 506),
    (695, 560),
    (541, 402),
    (562, 425),
    (421, 490),
    (471, 491),
    (692, 360),
    (811, 546),
  ]
  with_tool(() => {
    expect not expect_right_warning(stars)
    expect expect_right_warning(stars.map(((x, y)) => (x + 1, y)))
    expect expect_right_warning(stars.map(((x, y)) => (x, y - 1)))
  })
}

test "with a range, solve warns of the field of view too, before the pairs" with scenarios {
  spots = "586 448, 706 463, 608 395, 742 316, 704 315, 718 352, 696 409, 758 380, 636 363, "
    + "606 478, 636 434, 746 414"
  answer = "pointing at ra 48.0000 dec -38.0000 roll 141.0000\n{twelve_stars}"
    + "field of view 14.6300 degrees\n"
    + "roll and field of view are uncertain: the confirming stars are too close together\n"
  with_stars(four_groups, () => {
    expect solve_spots(spots, fov: "12 to 18") == CommandResult { stdout: answer }
    expect solve_spots(spots, "--pairs", fov: "12 to 18").stdout.starts_with("{answer}spot 1 is")
  })
}

test "trials counts the answers that solve would warn of, if there are any" with scenarios {
  with_glimpse(() => {
    expect not run_command("trials sky index --count 5 --fov 100").stdout.contains("uncertain")

    var rng = random.new(1)
    text = List
      .filled_by(150, _ => {
        cluster = List.filled_by(14, _ => Spot { x: 90.0 * rng.float(), y: 90.0 * rng.float() })
        samples.stars_behind(cluster, Orientation.tumbled(edit rng))
      })
      .join("")

    craft = craft_in(Sky.parse(text), 5)
    camera = Camera { field_of_view: 15.0, jitter: 0.5 }
    corners =
      [0.0, 1024.0].flat_map(x => [0.0, 1024.0].map(y => camera.lens().direction_of(Spot { x, y })))
    var solved = 0, wrong = 0
    for Trial { truth, view, .. } in plain_trials(craft.sky, 200, 15.0) {
      solution = craft.solve(view)
      :found(fix) = solution.verdict else continue
      if not printed(solution, view, craft.sky).contains(roll_warning) { continue }

      misses = corners.map(at => (fix.orientation.to_sky(at) - truth.to_sky(at)).length())
      if misses.any(miss => miss > 2.0 * camera.match_radius()) { wrong += 1 } else { solved += 1 }
    }

    index_sky(text, neighbors: 5)
    expect solved > wrong > 0
    expect run_command("trials sky index --count 200").stdout.lines()[1]
      == "uncertain roll: {solved} solved, {wrong} wrong"
  })
}

// A lone star, and three groups of twelve that were each seen at a little over 15 degrees.
const three_groups = """
  253.051860 2.342517
  62.03992574 23.49733064, 65.97088373 16.81705322, 58.74633790 22.18112567
  68.99623366 21.54776311, 62.32885585 25.85511669, 59.99099679 23.57476915
  61.83654628 18.12452502, 65.40099054 24.45039671, 63.06871058 15.96653312
  65.13109089 20.57312050, 68.17628568 20.38867509, 66.23067911 18.69626601
  164.23904327 -33.52141506, 151.54800130 -33.01766759, 158.13038318 -28.70458488
  154.75333034 -35.13916974, 153.89995597 -33.38459059, 160.71657433 -29.17587659
  159.06102646 -34.01296400, 157.06653636 -30.22948455, 157.70829625 -35.87919602
  158.49284374 -38.45216871, 161.43085123 -32.96429040, 158.79707035 -30.91648437
  331.75599225 45.08925266, 334.85325052 46.46682561, 323.08715789 47.47178984
  332.02104687 42.49887417, 328.46634446 47.25631156, 331.55106932 48.03933080
  324.07831693 42.13838346, 335.31116719 42.35601840, 329.34921443 45.08353182
  331.60666811 39.57238684, 335.77586639 41.05985232, 333.36739085 40.12169861
  """

const field_warning = "field of view is doubtful: the stars fit another one better\n"

test "solve warns of a field of view that's just too far off, and not of one that just isn't"
    with scenarios {
  further = "507 303, 580 815, 724 245, 235 668, 395 187, 604 220, 740 583, 302 377, "
    + "766 748, 472 578, 323 702, 491 722"
  nearer = "787 286, 194 696, 673 755, 281 482, 299 609, 785 645, 526 422, 565 700, "
    + "395 355, 338 184, 677 408, 626 607"
  with_stars(three_groups, () => {
    expect solve_spots(further) == CommandResult {
      stdout: "pointing at ra 64.0000 dec 21.0000 roll 37.0000\n{twelve_stars}{field_warning}",
    }

    expect solve_spots(nearer) == CommandResult {
      stdout: "pointing at ra 158.0000 dec -33.0000 roll 212.0000\n{twelve_stars}",
    }
  })
}

test "with a range, a doubtful field of view is warned of after its line and before the pairs"
    with scenarios {
  spots = "450 566, 393 730, 173 227, 623 535, 267 457, 254 607, 530 147, 670 693, "
    + "420 455, 810 465, 761 698, 796 563"
  with_stars(three_groups, () => {
    expect solve_spots(spots, "--pairs", fov: "12 to 15") == CommandResult {
      stdout: "pointing at ra 331.0000 dec 44.0000 roll 105.0000\n{twelve_stars}"
        + "field of view 15.0000 degrees\n{field_warning}"
        + List.filled_by(12, i => "spot {i + 1} is star {i + 26}\n").join(""),
    }
  })
}

// The rule in README.md. This closes in on the best fit by thirds, with none of the solver's steps.
// Returns how many of the answer's match radii it moves the farthest corner.
fn radii_to_best_fit(fix: Fix, view: Glimpse, sky: Sky) -> F64 {
  var low = 0.1, high = 120.0
  for _ in 0..70 {
    (a, b) = (low + (high - low) / 3.0, high - (high - low) / 3.0)
    if fit_at(a, fix, view, sky).1 < fit_at(b, fix, view, sky).1 { high = b } else { low = a }
  }

  (best, lens) = (fit_at(low, fix, view, sky).0, Camera { field_of_view: low, jitter: 0.0 }.lens())
  var farthest = 0.0
  for (x, y) in [(0.0, 0.0), (0.0, 1024.0), (1024.0, 0.0), (1024.0, 1024.0)] {
    told = fix.orientation.to_sky(fix.camera.lens().direction_of(Spot { x, y }))
    farthest = max(farthest, (best.to_sky(lens.direction_of(Spot { x, y })) - told).length())
  }

  farthest / fix.camera.match_radius()
}

// Returns the orientation that fits the pairs best at this field of view, and its misfit.
fn fit_at(field_of_view: FieldOfView, fix: Fix, view: Glimpse, sky: Sky) -> (Orientation, F64) {
  spots = Camera { field_of_view, jitter: 0.0 }.directions_of(view.spots)
  sightings = fix.pairs.map(pair => Sighting { seen: spots[pair.spot], star: sky.stars[pair.star] })
  best = fix.orientation.refined(sightings) else panic("eight stars will do")
  (best, sightings.sum(each => (best.to_sky(each.seen) - each.star).length_squared()))
}

// The stars are in any part of the view, and the truth is up to 0.8% from what's stated.
test "with any camera, solve doubts the field of view exactly when the rule says" with scenarios {
  (stated, line) = each(
    (0.1, "0.1"),
    (15.0, "15"),
    (119.0, "119"),
    (0.2, "0.1 to 0.2"),
    (15.0, "12 to 15"),
    (15.0, "15 to 15.01"),
    (70.0, "70 to 120"),
  )

  with_tool(() => {
    var rng = random.new(1), outcomes = Set<(Bool, Bool)>()
    for _ in 0..60 {
      width = 200.0 + 824.0 * rng.float()
      (left, top) = ((1024.0 - width) * rng.float(), (1024.0 - width) * rng.float())
      spots = List.filled_by(20, _ => Spot {
        x: left + width * rng.float(),
        y: top + width * rng.float(),
      })

      truth = max(stated * (0.992 + 0.016 * rng.float()), 0.1)
      stars = samples.stars_behind(spots, Orientation.tumbled(edit rng), truth)
      text = "fov {line}\njitter 0.5\n" + spots.map(spot => "{spot.x} {spot.y}\n").join("")
      (sky, view) = (Sky.parse(stars), Glimpse.parse(text))
      :found(fix) = craft_in(sky, 5).solve(view).verdict else continue

      index_sky(stars, neighbors: 5)
      result = run_command("solve sky index -", input: text)
      is_uncertain = result.stdout.contains("uncertain")
      is_off = radii_to_best_fit(fix, view, sky) > 1.0
      expect result.exit_code == 0
      expect result.stdout.ends_with(field_warning) == (is_off and not is_uncertain)
      expect result.stdout.lines().size
        == 2 + Int(view.range is not none) + Int(is_off or is_uncertain)
      outcomes.add((is_off, is_uncertain))
    }

    expect outcomes.size == 4
  })
}

test "trials counts the answers whose field of view solve would doubt" with scenarios {
  with_glimpse(() => {
    expect not run_command("trials sky index --count 40 --fov 90").stdout.contains("doubtful")

    craft = small_craft()
    var doubted = Scorecard.new()
    for trial in plain_trials(craft.sky, 40, 90.45, FieldRange.parse("80", "90")) {
      solution = craft.solve(trial.view)
      if printed(solution, trial.view, craft.sky).contains(field_warning) {
        doubted.add(solution, trial, 0ms, none)
      }
    }

    [_, solved, _, wrong] = doubted.report().lines()[0].words().filter_map(word => word.to_int())
      else panic("it has four")
    expect solved + wrong > 20
    expect run_command("trials sky index --count 40 --fov 90.45 --fov-range 80:90").stdout
      .contains("\ndoubtful field of view: {solved} solved, {wrong} wrong\n")
  })
}
