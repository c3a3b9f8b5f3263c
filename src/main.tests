// The tests in commands/ run the real main on a simulated machine, with a file for each subject.
// What needs main's private names is here.
import server/scenarios { run_command }
import ./commands/helpers { index_sky }
import ./navigator { craft_in }
import ./samples { random_sky, sky_text }

pub fn with_tool(scene: fn()) { scenarios.run(main, autostart: false, scene) }

// What `solve` prints for a solution.
pub fn printed(solution: Solution, view: Glimpse, sky: Sky, pairs: Bool = false) -> Text {
  solution_text(solution, view, sky, SolveOptions { pairs })
}

// With so many specks, it takes more lookups than are done while the file is checked.
test "solve gives the same answer from a file as from an index in memory" with scenarios {
  faults = each("--specks 5", "--specks 200 --seed 2", "--specks 100 --missing 1")
  range = each("", "--fov-range 68:73")
  with_tool(() => {
    index_sky(sky_text(410, 1))
    craft = craft_in(random_sky(410, 1), 11)
    glimpse = run_command("glimpse sky --fov 70 {faults} {range}").stdout
    view = Glimpse.parse(glimpse)
    solution = craft.solve(view)
    expect (solution.lookups <= scanned_lookups) == (faults == "--specks 5")
    expect run_command("solve sky index - --pairs", input: glimpse).stdout
      == printed(solution, view, craft.sky, pairs: true)

    for limit in [scanned_lookups, scanned_lookups + 1] {
      expect run_command("solve sky index - --pairs --max-lookups {limit}", input: glimpse).stdout
        == printed(craft.solve(view, limit), view, craft.sky, pairs: true)
    }
  })
}

test "solve answers from a file as from memory when its first lookups find too much to keep"
    with scenarios {
  with_tool(() => {
    text = List.filled_by(225, i => "{i % 15} {i / 15 - 7}\n").join("")
    index_sky(text, neighbors: 7)
    craft = craft_in(Sky.parse(text), 7)
    glimpse = run_command("glimpse sky --ra 7 --dec 0 --fov 10").stdout

    view = Glimpse.parse(glimpse)
    stars = Grid.new(craft.sky.stars)
    navigator = Navigator.new(craft.sky, stars, craft.index.header)
    var poll = navigator.open_poll(view, scanned_lookups)
    expect poll.next_batch() and craft.index.lookup(poll.windows()).size > 10_000
    expect run_command("solve sky index - --pairs", input: glimpse).stdout
      == printed(craft.solve(view), view, craft.sky, pairs: true)
  })
}
