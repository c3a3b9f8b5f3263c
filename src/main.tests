// These tests run the real main on a simulated machine.
import server/scenarios {
  CommandResult, check_all_or_nothing, read_file, read_file_bytes, run_command, write_file,
}
import ./samples { sky_text }

fn with_tool(scene: fn()) { scenarios.run(main, autostart: false, scene) }

test "sky prints or saves a sky" with scenarios {
  with_tool(() => {
    expect run_command("sky --stars 5 --seed 9") == CommandResult { stdout: sky_text(5, 9) }
    expect run_command("sky --stars 5 --seed 9 -o five") == CommandResult {}
    expect read_file("five") == sky_text(5, 9)
    expect run_command("sky --stars -1").exit_code == 2
  })
}

test "whatever fails, a sky is saved whole or not at all" with scenarios {
  with_tool(() => check_all_or_nothing("sky --stars 5 -o five"))
}

test "glimpse shows the stars that the camera is aimed at" with scenarios {
  with_tool(() => {
    write_file("sky", "30 -10\n210 10\n")
    expect run_command("glimpse sky --ra 30 --dec -10 --roll 5 --jitter 0 --missing 0 --specks 0")
      == CommandResult {
        stdout: "# truth: ra 30.0000 dec -10.0000 roll 5.0000\nfov 15\njitter 0\n512.000 512.000\n",
      }
  })
}

test "glimpse tumbles as its seed says" with scenarios {
  with_tool(() => {
    write_file("sky", sky_text(100, 1))
    expect run_command("glimpse sky --seed 4") == run_command("glimpse sky --seed 4")
    expect run_command("glimpse sky --seed 4") != run_command("glimpse sky --seed 5")
  })
}

test "an option that's out of range is refused" with scenarios {
  options = each("--fov 0", "--fov 180", "--jitter -1", "--missing 1.5", "--dec 91", "--ra 361")
  with_tool(() => {
    write_file("sky", "")
    result = run_command("glimpse sky {options}")
    expect result.exit_code == 2 and result.stderr.contains("has to be from")
  })
}

test "a sky that can't be read is named" with scenarios {
  with_tool(() => {
    expect run_command("glimpse sky")
      == CommandResult { exit_code: 2, stderr: "starnav: \"sky\": no such file or folder\n" }

    write_file("sky", "1 2\nthree\n")
    result = run_command("glimpse sky")
    expect result.exit_code == 2 and result.stderr.starts_with("starnav: \"sky\": line 2: expected")
  })
}

test "the output never replaces the sky" with scenarios {
  command = each("glimpse", "index")
  with_tool(() => {
    write_file("sky", "1 2\n")
    expect run_command("{command} sky -o ./sky")
      == CommandResult { exit_code: 2, stderr: "starnav: --out would overwrite the sky\n" }
    expect read_file("sky") == "1 2\n"
  })
}

test "index saves a sky's patterns" with scenarios {
  with_tool(() => {
    write_file("sky", sky_text(5, 1))
    expect run_command("index sky -o index")
      == CommandResult { stderr: "indexed 5 patterns of 5 stars\n" }
    expect read_file_bytes("index") == Index.build(Sky.parse(sky_text(5, 1)), 11).encode()
  })
}

test "whatever fails, an index or a glimpse is saved whole or not at all" with scenarios {
  command = each("glimpse", "index")
  with_tool(() => {
    write_file("sky", sky_text(5, 1))
    write_file("out", "an older one")
    check_all_or_nothing("{command} sky -o out")
  })
}
