// What `solve` answers when the field of view is stated.
import server/scenarios { CommandResult, read_file, run_command, write_file }
import ../camera { Camera }
import ../glimpse { Glimpse }
import ../main { with_tool }
import ../sky { Sky }
import ./helpers {
  ambiguous, orientation_in, six_groups, solve_patch, solve_spots, with_glimpse, with_stars,
}

test "solve says where the craft is pointing, from a file or from standard input" with scenarios {
  with_glimpse(() => {
    result = run_command("solve sky index glimpse")
    expect result.exit_code == 0
    expect result.stdout.starts_with(
      "pointing at ra 200.0000 dec -35.0000 roll 77.0000\nconfirmed by"
    )
    expect run_command("solve sky index -", input: read_file("glimpse") else "") == result
  })
}

test "solve can list which star each spot is" with scenarios {
  with_stars("180 0, 0 0, 4 1, 1 3, 2.5 -1, 6 6, 357 2, 355 -4, 358 -6", () => {
    // The ninth spot is a speck, and the others are the stars from the last to the second.
    camera = Camera { field_of_view: 15.0, jitter: 0.5 }
    stars = Sky.parse(read_file("sky") else "").stars
    spots = stars.reversed().filter_map(star => camera.lens().spot_of(star))
    view = Glimpse { camera, spots }.file_text() + "5 5\n"

    output = run_command("solve sky index - --pairs", input: view).stdout
    expect output.starts_with(
      "pointing at ra 0.0000 dec 0.0000 roll 0.0000\nconfirmed by 8 stars (9 spots"
    )
    expect output.lines()[2..].map(line => "{line}")
      == List.filled_by(8, i => "spot {i + 1} is star {9 - i}")
  })
}

test "the narrowest camera's answer isn't rounded off its stars" with scenarios {
  with_tool(() => {
    (_, answer) = solve_patch(0.1, "--ra 83.00004 --dec 0.00004")
    expect answer.starts_with("pointing at ra 83.000040 dec 0.000040 roll")
  })
}

test "with any camera, the angles as printed put each listed spot on its star" with scenarios {
  fov = each(0.1, 0.3, 0.5, 2.0, 5.0, 90.0)
  with_tool(() => {
    (glimpse, answer) = solve_patch(fov, "--ra 83.0000444 --dec 0.0000444")
    (view, stars) = (Glimpse.parse(glimpse), Sky.parse(read_file("sky") else "").stars)
    expect answer.lines().size >= 2 + 8
    for line in answer.lines()[2..] {
      [spot, star] = line.words().filter_map(word => word.to_int()) else panic("it's a pair")
      for told in [orientation_in(answer), orientation_in(glimpse)] {
        miss = sky.distance(told.to_sky(view.directions()[spot - 1]), stars[star - 1])
        expect miss < 0.1 * view.camera.match_radius()
      }
    }
  })
}

test "solve finds its only pattern, a near square whose longer diagonal is seen as the shorter"
    with scenarios {
  stars = """
    100.499372 15.572741, 99.503299 14.426177, 99.398094 15.485932, 100.599172 14.512494
    99.558931 23.210036, 91.347360 14.458058, 100.099706 6.742329, 108.478179 15.080980
    99.877599 22.476553, 98.284632 23.007535, 99.491516 24.572463, 91.002089 15.308301
    91.509911 13.283372, 90.129252 14.388097, 99.109129 6.748530, 101.098690 6.632524
    100.250323 5.978469, 109.405292 15.123343, 108.012764 16.081473, 107.615341 14.758809
    """
  spots = "462 512, 562 512, 512 462.1, 512 561.9, 100 130, 900 90, 940 880, 140 930"
  with_stars(stars, neighbors: 3, () => {
    expect solve_spots(spots) == CommandResult {
      stdout: "pointing at ra 100.0000 dec 15.0000 roll 50.0000\n"
        + "confirmed by 8 stars (8 spots, 5 lookups)\n",
    }
  })
}

test "solve says that it's still lost" with scenarios {
  with_glimpse(() => {
    expect run_command("solve sky index -", input: "fov 90\njitter 1\n5 5\n") == CommandResult {
      exit_code: 1,
      stdout: "still lost: too few stars confirm any orientation (1 spot, 0 lookups)\n",
    }
  })
}

test "solve is still lost if the stars have a twin, or fit another way round" with scenarios {
  spots = each(
    "757 381, 879 487, 827 877, 787 662, 149 596, 375 784, 173 280, 235 500, 600 372, 509 676",
    "224 707, 375 133, 868 341, 537 406, 306 518, 800 317, 649 891, 156 683, 487 618, 718 506",
  )

  options = each("", "--pairs")
  with_stars(six_groups, () => { expect solve_spots(spots, options) == ambiguous(10) })
}

test "solve names a glimpse that it can't read" with scenarios {
  with_glimpse(() => {
    write_file("bad", "fov 90\njitter 1\n5\n")
    expect run_command("solve sky index bad") == CommandResult {
      exit_code: 2,
      stderr: "starnav: \"bad\": line 3: expected x and y, from 0 to 1024\n",
    }

    expect run_command("solve sky index index")
      == CommandResult { exit_code: 2, stderr: "starnav: \"index\": it isn't text\n" }
  })
}

test "solve counts comments and blank lines when it names a bad line" with scenarios {
  with_glimpse(() => {
    expect run_command("solve sky index -", input: "# a note\nfov 15\n\njitter 0.5\n5 5\n5 1025\n")
      == CommandResult {
        exit_code: 2,
        stderr: "starnav: \"-\": line 6: expected x and y, from 0 to 1024\n",
      }
  })
}
