// A field of view that's only known to be in a range.
import server/scenarios { CommandResult, read_file, run_command, write_file }
import ../camera { Camera }
import ../glimpse { Glimpse }
import ../main { with_tool }
import ../samples { sky_text }
import ../sky { Sky }
import ./helpers {
  ambiguous, four_groups, orientation_in, solve_patch, solve_spots, twelve_stars, with_glimpse,
  with_stars,
}

test "glimpse states a range, and keeps the true field of view in a comment" with scenarios {
  spots = [
    (630, 939),
    (900, 608),
    (152, 624),
    (156, 434),
    (109, 134),
    (656, 119),
    (579, 279),
    (504, 488),
    (705, 702),
    (391, 214),
    (758, 245),
    (464, 726),
  ]
  with_stars(four_groups, () => {
    aim = "--ra 41 --dec 22 --roll 33 --fov 15.37 --jitter 0 --missing 0 --specks 0"
    expect run_command("glimpse sky {aim} --fov-range 14:16") == CommandResult {
      stdout: "# truth: ra 41.0000 dec 22.0000 roll 33.0000\n# true fov 15.37\n"
        + "fov 14 to 16\njitter 0\n"
        + spots.map(((x, y)) => "{x}.000 {y}.000\n").join(""),
    }
  })
}

test "a range doesn't change a glimpse's spots, even if the truth is outside it" with scenarios {
  with_tool(() => {
    write_file("sky", sky_text(100, 1))
    exact = run_command("glimpse sky --fov 90").stdout
    expect run_command("glimpse sky --fov 90 --fov-range 0.1:0.2").stdout
      == exact.replace("fov 90\n", "# true fov 90\nfov 0.1 to 0.2\n")
  })
}

test "a range that's outside the limits is refused, with those limits" with scenarios {
  range = each(
    "16:14",
    "15:15",
    "10:20.001",
    "0.09:0.15",
    "100:120.1",
    "-2:-1",
    "14:",
    ":16",
    "14:15:16",
    "nan:16",
    "14:x",
  )
  with_stars(four_groups, () => {
    for result in [
      run_command("solve sky index -", input: "fov {range.replace(":", " to ")}\njitter 1\n"),
      run_command("glimpse sky --fov-range {range}"),
      run_command("trials sky index --fov-range {range}"),
    ] {
      expect result.exit_code == 2 and result.stdout == ""
      expect result.stderr.contains("from 0.1 to 120, and HIGH more than LOW and at most twice it")
    }
  })
}

const first_group: Text = "391 214, 464 726, 109 134, 900 608, 156 434, 656 119, 579 279, 504 488, "
  + "152 624, 705 702, 630 939, 758 245"

test "solve finds the field of view in a range, and gives it before the pairs" with scenarios {
  stars = [11, 6, 8, 10, 9, 7, 3, 12, 4, 5, 2, 1]
  with_stars(four_groups, () => {
    expect solve_spots(first_group, "--pairs", fov: "14 to 16") == CommandResult {
      stdout: "pointing at ra 41.0000 dec 22.0000 roll 33.0000\n{twelve_stars}"
        + "field of view 15.3700 degrees\n"
        + List.filled_by(12, i => "spot {i + 1} is star {stars[i]}\n").join(""),
    }
  })
}

test "solve is still lost if its range has two fits, or none" with scenarios {
  with_stars(four_groups, () => {
    expect solve_spots(first_group, fov: "12 to 20") == ambiguous(12)
    expect solve_spots(first_group, fov: "16 to 17.5") == CommandResult {
      exit_code: 1,
      stdout: "still lost: too few stars confirm any orientation (12 spots, 495 lookups)\n",
    }
  })
}

test "solve holds the field of view at the nearer end, and never rounds it out of the range"
    with scenarios {
  with_stars(four_groups, () => {
    expect solve_spots(first_group, fov: "17 to 18.2") == CommandResult {
      stdout: "pointing at ra 352.0004 dec -31.0002 roll 254.0002\n{twelve_stars}"
        + "field of view 18.2000 degrees\n",
    }

    for (range, told) in [("17 to 18.19998", "18.1999"), ("15.38001 to 16", "15.3801")] {
      expect solve_spots(first_group, fov: range).stdout.lines()[2]
        == "field of view {told} degrees"
    }
  })
}

test "solve finds a wide camera's field of view" with scenarios {
  spots = "404 733, 184 230, 634 538, 278 885, 460 265, 150 794, 681 696, 431 458, 821 468, "
    + "823 790, 133 582, 735 229"
  with_stars(four_groups, () => {
    expect solve_spots(spots, fov: "45 to 90") == CommandResult {
      stdout: "pointing at ra 203.0000 dec 9.0000 roll 307.0000\n{twelve_stars}"
        + "field of view 71.2900 degrees\n",
    }
  })
}

test "with a range, the lower end sets the decimals, and what's printed puts spots on their stars"
    with scenarios {
  (fov, range, places) = each(
    (0.1234567, "0.1:0.2", 6),
    (0.6123456, "0.49:0.9", 6),
    (0.5123456, "0.5:0.9", 5),
    (6.1234567, "4.9:9", 5),
    (5.1234567, "5:10", 4),
    (100.1234567, "60:120", 4),
  )

  with_tool(() => {
    (glimpse, answer) = solve_patch(fov, "--ra 83.0000444 --dec 0.0000444 --fov-range {range}")
    [angles, _, field, ..] = answer.lines().map(line => line.words().list()) else panic("it's lost")
    for number in [angles[3], angles[5], angles[7], field[3]] {
      expect number.cut('.').1?.size == places
    }

    camera = Camera { field_of_view: field[3].to_float() else panic("it's a number"), jitter: 0.0 }
    (spots, stars) = (
      camera.directions_of(Glimpse.parse(glimpse).spots),
      Sky.parse(read_file("sky") else "").stars,
    )
    expect answer.lines().size >= 3 + 8
    for line in answer.lines()[3..] {
      [spot, star] = line.words().filter_map(word => word.to_int()) else panic("it's a pair")
      miss = sky.distance(orientation_in(answer).to_sky(spots[spot - 1]), stars[star - 1])
      expect miss < 0.1 * camera.match_radius()
    }
  })
}

test "trials tells the solver only the range, and adds a row for the field of view" with scenarios {
  with_glimpse(() => {
    inside = run_command("trials sky index --count 5 --fov 100 --fov-range 60:110").stdout
      .lines()
      .map(line => "{line}")
    expect inside[0] == "5 trials: 5 solved, 0 still lost, 0 wrong"
    expect inside[3].starts_with("error with roll") and inside[4].starts_with("fov error (arcsec)")
    expect inside[4].words()
      .list()[3..]
      .all(word => word.to_float() is some(error) and 0.0 < error < 900.0)

    outside = run_command("trials sky index --count 2 --fov 100 --fov-range 60:90").stdout
    expect outside.starts_with("2 trials: 0 solved, 2 still lost, 0 wrong\n")
    expect outside.lines()[4].words().list() == ["fov", "error", "(arcsec)", "-", "-", "-"]
  })
}
