// `sky`, `index` and `glimpse`, and how they save their files.
import random
import server/scenarios {
  CommandResult, check_all_or_nothing, check_concurrent, read_file, read_file_bytes, run_command,
  write_file,
}
import ../camera { Spot }
import ../glimpse { Glimpse }
import ../main { with_tool }
import ../orientation { Angles, Orientation }
import ../samples { index_bytes, sky_text }
import ../sky { Sky }
import ./helpers { index_sky }

test "sky prints or saves a sky" with scenarios {
  with_tool(() => {
    expect run_command("sky --stars 5 --seed 9") == CommandResult { stdout: sky_text(5, 9) }
    expect run_command("sky --stars 5 --seed 9 -o five") == CommandResult {}
    expect read_file("five") == sky_text(5, 9)
    expect run_command("sky --stars -1").exit_code == 2
  })
}

test "index saves a sky's patterns" with scenarios {
  with_tool(() => {
    write_file("sky", sky_text(5, 1))
    expect run_command("index sky -o index")
      == CommandResult { stderr: "indexed 5 patterns of 5 stars\n" }
    expect read_file_bytes("index") == index_bytes(Sky.parse(sky_text(5, 1)), 11)
  })
}

test "glimpse shows the stars that the camera is aimed at" with scenarios {
  with_tool(() => {
    write_file("sky", "30 -10\n210 10\n")
    expect run_command("glimpse sky --ra 30 --dec -10 --roll 5 --jitter 0 --missing 0 --specks 0")
      == CommandResult {
        stdout: "# truth: ra 30.0000 dec -10.0000 roll 5.0000\nfov 15\njitter 0\n512.000 512.000\n",
      }
  })
}

test "glimpse tumbles as its seed says" with scenarios {
  with_tool(() => {
    write_file("sky", sky_text(100, 1))
    expect run_command("glimpse sky --seed 4") == run_command("glimpse sky --seed 4")
    expect run_command("glimpse sky --seed 4") != run_command("glimpse sky --seed 5")
  })
}

test "the default tumble isn't aimed at the default sky's first star" with scenarios {
  with_tool(() => {
    write_file("sky", "253.051860 2.342517\n")
    view = Glimpse.parse(run_command("glimpse sky --fov 1 --missing 0 --specks 0").stdout)
    expect view.spots.is_empty()
  })
}

// Each of an invented sky's stars is swapped for a group that the narrowest camera could solve. The
// groups fill a hundred-thousandth of the sphere, so a fair tumble sees none of them. The last gap
// between the seeds is the one between a seed's streams.
test "neither glimpse nor trials tumbles onto the stars, whatever the two seeds" with scenarios {
  (seed, gap) = (each(1, 0, 7, -1, Int.min_value() + 1), each(0, 1, -1, 0x78dd_e6e5_fd29_f054))
  with_tool(() => {
    var rng = random.new(5), groups = ""
    for line in sky_text(30, seed + gap).lines()[1..] {
      [right_ascension, declination] =
        line.words().filter_map(word => word.to_float()) else panic("it's a star")
      spots = List.filled_by(12, _ => Spot { x: 1024.0 * rng.float(), y: 1024.0 * rng.float() })
      aim = Orientation.of(Angles { right_ascension, declination, roll: 0.0 })
      groups.add(samples.stars_behind(spots, aim, 0.1))
    }

    index_sky(groups, neighbors: 5)
    options = "--seed {seed} --fov 0.15 --missing 0 --specks 0"
    expect run_command("trials sky index --count 100 {options}").stdout
      .starts_with("100 trials: 0 solved, 100 still lost")
    for aim in ["", "--roll 5"] {
      expect Glimpse.parse(run_command("glimpse sky {aim} {options}").stdout).spots.is_empty()
    }
  })
}

test "a seed keeps its sky, and its glimpse if all three angles are given" with scenarios {
  with_tool(() => {
    expect run_command("sky --stars 1 -o sky").exit_code == 0
    expect (read_file("sky") else "").ends_with("\n253.051860 2.342517\n")
    expect run_command("glimpse sky --ra 253 --dec 2 --roll 30 --specks 2 --seed 7").stdout
      .ends_with("jitter 0.5\n498.571 494.349\n413.395 155.460\n62.210 106.942\n")
  })
}

test "an option that's out of range is refused" with scenarios {
  options = each("--fov 0", "--fov 180", "--jitter -1", "--missing 1.5", "--dec 91", "--ra 361")
  with_tool(() => {
    write_file("sky", "")
    result = run_command("glimpse sky {options}")
    expect result.exit_code == 2 and result.stderr.contains("has to be from")
  })
}

test "a sky that can't be read is named" with scenarios {
  with_tool(() => {
    expect run_command("glimpse sky")
      == CommandResult { exit_code: 2, stderr: "starnav: \"sky\": no such file or folder\n" }

    write_file("sky", "1 2\nthree\n")
    result = run_command("glimpse sky")
    expect result.exit_code == 2 and result.stderr.starts_with("starnav: \"sky\": line 2: expected")
  })
}

test "the output never replaces the sky" with scenarios {
  command = each("glimpse", "index")
  with_tool(() => {
    write_file("sky", "1 2\n")
    expect run_command("{command} sky -o ./sky")
      == CommandResult { exit_code: 2, stderr: "starnav: --out would overwrite the sky\n" }
    expect read_file("sky") == "1 2\n"
  })
}

test "whatever fails, a sky is saved whole or not at all" with scenarios {
  with_tool(() => check_all_or_nothing("sky --stars 5 -o five"))
}

test "whatever fails, an index or a glimpse is saved whole or not at all" with scenarios {
  command = each("glimpse", "index")
  with_tool(() => {
    write_file("sky", sky_text(5, 1))
    write_file("out", "an older one")
    check_all_or_nothing("{command} sky -o out")
  })
}

test "an index can be rebuilt while another run reads or rebuilds it" with scenarios {
  other = each("trials sky index --count 0", "index sky --neighbors 3 -o index")
  with_tool(() => {
    index_sky(sky_text(6, 1))
    check_concurrent("index sky --neighbors 4 -o index", other)
  })
}
