// These tests run the real main on a simulated machine.
import server/scenarios { CommandResult, check_all_or_nothing, read_file, run_command }
import ./samples { sky_text }

fn with_tool(scene: fn()) { scenarios.run(main, autostart: false, scene) }

test "sky prints or saves a sky" with scenarios {
  with_tool(() => {
    expect run_command("sky --stars 5 --seed 9") == CommandResult { stdout: sky_text(5, 9) }
    expect run_command("sky --stars 5 --seed 9 -o five") == CommandResult {}
    expect read_file("five") == sky_text(5, 9)
    expect run_command("sky --stars -1").exit_code == 2
  })
}

test "whatever fails, a sky is saved whole or not at all" with scenarios {
  with_tool(() => check_all_or_nothing("sky --stars 5 -o five"))
}
