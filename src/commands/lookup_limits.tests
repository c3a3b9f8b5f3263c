// Giving up early, by `--max-lookups`.
import server/scenarios { CommandResult, run_command }
import ../camera { FieldRange }
import ../trials { Scorecard }
import ../verdicts { Solution }
import ../warnings
import ./helpers { plain_trials, small_craft, solve_spots, twelve_stars, with_glimpse, with_stars }

const lone_group = """
  126.19541574 -10.82106781, 123.55755781 -9.65929662, 130.35622095 -16.16974972
  120.49873537 -14.16626117, 132.48692284 -15.79878140, 124.62704154 -21.48289267
  131.29040301 -19.10123768, 125.46637111 -16.87130180, 123.06660211 -18.43286984
  125.90047864 -13.01948585, 128.07378060 -19.97718800, 121.20012656 -20.64237223
  """

const lone_group_spots: Text = "888 386, 175 107, 696 404, 523 478, 223 833, 286 363, "
  + "545 104, 316 725, 817 600, 614 732, 457 879, 148 300"

fn gave_up(after: Str) -> CommandResult {
  CommandResult { exit_code: 1, stdout: "still lost: gave up after {after}\n" }
}

test "solve answers within its limit, and otherwise only says that it gave up" with scenarios {
  with_stars(lone_group, () => {
    for limit in [3, Int.max_value()] {
      expect solve_spots(lone_group_spots, "--max-lookups {limit}") == CommandResult {
        stdout: "pointing at ra 126.0000 dec -17.0000 roll 58.0000\n{twelve_stars}",
      }
    }

    expect solve_spots(lone_group_spots, "--max-lookups 2 --pairs")
      == gave_up("2 lookups (12 spots)")
    expect solve_spots(lone_group_spots, "--max-lookups 1", fov: "12 to 18")
      == gave_up("1 lookup (12 spots)")
  })
}

test "solve only gives up if there's still a group to look up" with scenarios {
  mirrored = "136 386, 849 107, 328 404, 501 478, 801 833, 738 363, "
    + "479 104, 708 725, 207 600, 410 732, 567 879, 876 300"
  specks =
    "766 411, 676 177, 923 575, 271 825, 584 694, 781 747, 257 276, 908 272, 636 421, 779 925, "
      + "622 290, 174 190, 526 129, 201 468, 385 645, 402 886, 313 354, 261 550, 735 516, 256 918"
  with_stars(lone_group, () => {
    expect solve_spots(mirrored, "--max-lookups 495") == CommandResult {
      exit_code: 1,
      stdout: "still lost: too few stars confirm any orientation (12 spots, 495 lookups)\n",
    }

    expect solve_spots(mirrored, "--max-lookups 494") == gave_up("494 lookups (12 spots)")
    expect solve_spots(specks, "--max-lookups 1000", fov: "12 to 18")
      == gave_up("1,000 lookups (20 spots)")
    expect solve_spots("5 5", "--max-lookups 1") == solve_spots("5 5")
  })
}

test "a limit that isn't a whole number from 1 up is refused, by the option's name" with scenarios {
  limit = each("0", "-1", "1.5", "1e3", "ten", "")
  with_stars(lone_group, () => {
    for result in [
      solve_spots(lone_group_spots, "--max-lookups {limit}"),
      run_command("trials sky index --max-lookups {limit}"),
    ] {
      expect result.exit_code == 2 and result.stdout == ""
      expect result.stderr.contains("--max-lookups")
    }
  })
}

// Each trial is solved here with no limit, and then cut short by the rule in README.md.
test "in trials, the limit on lookups is for each trial" with scenarios {
  (limit, do_some_give_up) = each((5, true), (100_000, false))
  (range, option) = each((none, ""), (FieldRange.parse("60", "110"), "--fov-range 60:110"))
  with_glimpse(() => {
    craft = small_craft()
    var scorecard = Scorecard.new(), cut_short = 0
    for trial in plain_trials(craft.sky, 100, 90.0, range) {
      var solution = craft.solve(trial.view)
      if solution.lookups > limit {
        solution = Solution { verdict: :gave_up, lookups: limit }
        cut_short += 1
      }

      warning = warnings.about(solution.verdict, trial.view, craft.sky.stars)
      scorecard.add(solution, trial, 0ms, warning)
    }

    result = run_command("trials sky index --count 100 --fov 90 --max-lookups {limit} {option}")
    expect result.exit_code == 0 and cut_short < 100 and (cut_short > 0) == do_some_give_up
    expect result.stdout.contains("\ngave up: {cut_short}\n") == do_some_give_up
    expect result.stdout.cut_text("solve time").0
      == scorecard.report(has_range: range is not none).cut_text("solve time").0
  })
}
