// What `trials` counts and reports.
import server/scenarios { CommandResult, run_command, write_file }
import ../samples { sky_text }
import ../trials { Scorecard }
import ../warnings
import ./helpers { plain_trials, refused, small_craft, with_glimpse }

test "trials counts what was solved and what stayed lost" with scenarios {
  with_glimpse(() => {
    clear = run_command("trials sky index --count 5 --fov 100")
    expect clear.exit_code == 0
      and clear.stdout.starts_with("5 trials: 5 solved, 0 still lost, 0 wrong\n")

    blind = run_command("trials sky index --count 2 --fov 100 --missing 1")
    expect blind.exit_code == 0
      and blind.stdout.starts_with("2 trials: 0 solved, 2 still lost, 0 wrong\n")

    write_file("other", sky_text(150, 2))
    expect run_command("trials other index") == refused("it was built from a different sky")
  })
}

test "with no trials, each row has dashes, and a range still adds its row" with scenarios {
  with_glimpse(() => {
    expect run_command("trials sky index --count 0 --fov-range 12:18") == CommandResult {
      stdout: """
        0 trials: 0 solved, 0 still lost, 0 wrong
                                    median       95%     worst
        pointing error (arcsec)          -         -         -
        error with roll (arcsec)         -         -         -
        fov error (arcsec)               -         -         -
        confirming stars                 -         -         -
        lookups                          -         -         -
        solve time (ms)                  -         -         -

        """,
    }
  })
}

test "trials that are shared among cores score what one loop would" with scenarios {
  with_glimpse(() => {
    craft = small_craft()
    var scorecard = Scorecard.new()
    for trial in plain_trials(craft.sky, 100, 90.0) {
      solution = craft.solve(trial.view)
      warning = warnings.about(solution.verdict, trial.view, craft.sky.stars)
      scorecard.add(solution, trial, 0ms, warning)
    }

    // The last row is the times.
    report = run_command("trials sky index --count 100 --fov 90").stdout
    expect report.cut_text("solve time").0 == scorecard.report().cut_text("solve time").0
  })
}
