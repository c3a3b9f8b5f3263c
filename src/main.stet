// The starnav command. Only this module and index_file touch files, the terminal or the clock.
import cli
import cores
import error
import io
import random
import system
import ./camera { Camera, FieldOfView, FieldRange, Jitter }
import ./glimpse { Chance, Faults, Glimpse, SpeckCount }
import ./grid { Grid }
import ./index { Draft, Index, Refusal, is_intact }
import ./index_file { SavedIndex }
import ./lines
import ./navigator { Navigator, Poll }
import ./orientation { Angles, Orientation }
import ./quads { NeighborCount }
import ./sky { Sky, StarCount }
import ./trials { Scorecard, Series, Trial }
import ./verdicts { LookupLimit, Solution, is_borne_out, keeps_to }
import ./warnings

// Works out where a lost spacecraft is pointing, from one noisy view of an invented sky.
type Command =
  | sky(SkyOptions)                         // invent a sky
  | index(sky: cli.File, IndexOptions)      // build and save a sky's pattern index
  | glimpse(sky: cli.File, GlimpseOptions)  // simulate one view of a sky
  // find a glimpse's orientation
  | solve(sky: cli.File, index: cli.File, glimpse: cli.FileOrDash, SolveOptions)
  // solve many glimpses, and report the accuracy
  | trials(sky: cli.File, index: cli.File, TrialsOptions)

data SkyOptions {
  stars: StarCount = 10_000,  // how many stars
  seed: Int = 1,              // the same seed gives the same sky
  out: cli.File?,             // where to save it, instead of printing it
}

data IndexOptions {
  neighbors: NeighborCount = 11,  // group each star with every three of its N nearest
  out: cli.File,                  // where to save it
}

data GlimpseOptions {
  ra: Turn?,                // the right ascension to aim at, in degrees, instead of a random one
  dec: Declination?,        // the declination, likewise
  roll: Turn?,              // the roll, likewise
  fov: FieldOfView = 15.0,  // the field of view, in degrees
  fov_range: FieldRange?,   // state only this range for it, such as 14:16
  jitter: Jitter = 0.5,     // the standard deviation of a star's position, in pixels
  missing: Chance = 0.1,    // the chance that a star isn't seen
  specks: SpeckCount = 5,   // how many false spots to add
  seed: Int = 1,            // the same seed gives the same glimpse
  out: cli.File?,           // where to save it, instead of printing it
}

data SolveOptions {
  pairs: Bool,                       // also list which star each spot is, counting both from 1
  max_lookups: LookupLimit? = none,  // give up after N lookups
}

data TrialsOptions {
  count: Size = 1000,         // how many glimpses, each in a random orientation
  fov: FieldOfView = 15.0,    // the field of view, in degrees
  fov_range: FieldRange?,     // tell the solver only this range for it, such as 14:16
  jitter: Jitter = 0.5,       // the standard deviation of a star's position, in pixels
  missing: Chance = 0.1,      // the chance that a star isn't seen
  specks: SpeckCount = 5,     // how many false spots to add
  seed: Int = 1,              // the same seed gives the same glimpses
  max_lookups: LookupLimit?,  // give up on a trial after N lookups
}

type Turn = F64 where 0.0 <= it <= 360.0, "has to be from 0 to 360 degrees"
type Declination = F64 where -90.0 <= it <= 90.0, "has to be from -90 to 90 degrees"

Command is cli.Cli
SkyOptions is cli.Cli { out as "-o --out FILE" }
IndexOptions is cli.Cli { out as "-o --out FILE" }
GlimpseOptions is cli.Cli { fov_range as "--fov-range LOW:HIGH", out as "-o --out FILE" }
SolveOptions is cli.Cli
TrialsOptions is cli.Cli { fov_range as "--fov-range LOW:HIGH" }

const exit_lost: u8 = 1
const exit_trouble: u8 = 2
const exit_refused: u8 = 3

// How many lookups `solve` does while it checks the index. At the usual noise, that's all it needs.
const scanned_lookups = 512

fn invent_sky(options: SkyOptions) {
  io.save_or_print(options.out?.path(), write => sky.invent(options.stars, options.seed, write))
}

fn build_index(sky_file: cli.File, options: IndexOptions) {
  refuse_to_overwrite(sky_file, options.out)
  sky = read_sky(sky_file)
  draft = Draft.new(sky, options.neighbors)
  index_file.save(draft, options.out.path())

  patterns = draft.header.pattern_count.with_noun("pattern", "patterns")
  io.print_error("indexed {patterns} of {sky.stars.size.with_noun("star", "stars")}")
}

fn simulate_glimpse(sky_file: cli.File, options: GlimpseOptions) {
  if options.out is some(out) { refuse_to_overwrite(sky_file, out) }
  var rng = trials.tumble_rng(options.seed, 0)
  tumbled = Orientation.tumbled(edit rng).angles()
  truth = Angles {
    right_ascension: options.ra else tumbled.right_ascension,
    declination: options.dec else tumbled.declination,
    roll: options.roll else tumbled.roll,
  }

  // The noise starts at the seed's fourth number. Moving it would change every aimed glimpse.
  var noise = random.new(options.seed)
  for _ in 0..3 { _ = noise.float() }

  camera = Camera { field_of_view: options.fov, jitter: options.jitter }
  faults = Faults { missing: options.missing, specks: options.specks }
  sky = read_sky(sky_file)
  view = Glimpse.simulate(sky.stars, Orientation.of(truth), camera, faults, edit noise)
    .stated_as(options.fov_range)

  // The truth is only a comment, so the solver never sees it.
  var comments = "# truth: {truth.to_fixed(camera.angle_places())}\n"
  if view.range is not none { comments.add("# true fov {options.fov}\n") }
  io.save_or_print(options.out?.path(), write => write(comments + view.file_text()))
}

fn solve(
  sky_file: cli.File,
  saved: cli.File,
  glimpse_file: cli.FileOrDash,
  options: SolveOptions,
) -> u8 {
  // The answer is about the sky and the glimpse that were read.
  claim before solution_text(solution, _, _, _) {
    any read_sky(_) returned known {
      any read_glimpse(_) returned seen { is_borne_out(solution.verdict, seen, known.stars) }
    }
  }

  claim before solution_text(solution, _, _, _) { keeps_to(solution, options.max_lookups) }

  // No answer is given until every byte of the index has passed a checksum.
  claim before io.write_stdout(_) {
    every contents: List<u8> {
      if io.holds(saved.path().display(), contents) { is_intact(contents) }
    }
  }

  sky = read_sky(sky_file)
  var index = SavedIndex.open(saved.path(), sky)
  view = read_glimpse(glimpse_file) catch e {
    index.check(sky)
    fail e
  }

  (stars, header) = (Grid.new(sky.stars), copy index.header)
  var navigator = Navigator.new(sky, stars, header)
  solution = solve_saved(edit navigator, view, options.max_lookups, edit index, sky)
  if solution.may_have_missed() {
    index.load(sky)
    index.index().audit(sky)
  }

  io.write_stdout(solution_text(solution, view, sky, options))
  if solution.verdict is :found(_) { 0 } else { exit_lost }
}

fn solve_saved(
  edit navigator: Navigator,
  view: Glimpse,
  limit: LookupLimit?,
  edit index: SavedIndex,
  sky: Sky,
) -> Solution {
  proved require identical(navigator.stars(), sky.stars[..])
  claim if succeeds {
    is_borne_out(result.verdict, view, sky.stars) and keeps_to(result, limit)
  }

  claim index.file.name == old index.file.name
  claim every contents: List<u8> {
    if succeeds and io.holds(index.file.name, contents) and (old index).is_true_to(contents) {
      is_intact(contents) and index.is_true_to(contents)
    }
  }

  if not index.is_loaded() {
    var poll = navigator.open_poll(view, scanned_lookups, limit)
    if poll_saved(edit navigator, edit poll, edit index, sky) is some(solution) {
      index.check(sky)
      return solution
    }

    index.load(sky)
  }

  navigator.solve(view, index.index(), limit)
}

// Returns none if the first batch has too many candidates.
fn poll_saved(
  edit navigator: Navigator,
  edit poll: Poll,
  edit index: SavedIndex,
  sky: Sky,
) -> Solution? {
  claim identical(navigator.stars(), (old navigator).stars())
  claim if succeeds and result is some(solution) {
    is_borne_out(solution.verdict, old poll.seen.glimpse, navigator.stars())
      and keeps_to(solution, old poll.limit)
  }

  claim index.file.name == old index.file.name
  claim every contents: List<u8> {
    if succeeds and io.holds(index.file.name, contents) and (old index).is_true_to(contents) {
      index.is_true_to(contents)
    }
  }

  while poll.next_batch() {
    invariant every contents: List<u8> {
      if io.holds(index.file.name, contents) and (old index).is_true_to(contents) {
        index.is_true_to(contents)
      }
    }

    candidates = try index.lookup(sky, poll.windows())
    if navigator.vote(edit poll, candidates) is some(solution) { return solution }
  }

  navigator.close(poll)
}

fn solution_text(solution: Solution, view: Glimpse, sky: Sky, options: SolveOptions) -> Text {
  spots = view.spots.size.with_noun("spot", "spots")
  lookups = solution.lookups.with_noun("lookup", "lookups")
  fix = match solution.verdict {
    :found(found) => found
    :ambiguous(_, _) => return "still lost: more than one orientation fits ({spots})\n"
    :too_few_stars => {
      return "still lost: too few stars confirm any orientation ({spots}, {lookups})\n"
    }
    :gave_up => return "still lost: gave up after {lookups} ({spots})\n"
  }

  places = view.narrowest().angle_places()
  var text = "pointing at {fix.orientation.angles().to_fixed(places)}\n"
  text.add("confirmed by {fix.pairs.size.with_commas()} stars ({spots}, {lookups})\n")
  if view.range is some(range) {
    text.add("field of view {range.to_fixed(fix.camera.field_of_view, places)} degrees\n")
  }

  match warnings.about(solution.verdict, view, sky.stars) {
    some(:uncertain_roll) => {
      doubt = if view.range is none { "roll is" } else { "roll and field of view are" }
      text.add("{doubt} uncertain: the confirming stars are too close together\n")
    }
    some(:doubtful_field) =>
      text.add("field of view is doubtful: the stars fit another one better\n")
    none => {}
  }

  if options.pairs {
    for pair in fix.pairs {
      text.add("spot {pair.spot + 1} is star {Int(pair.star) + 1}\n")
    }
  }

  text
}

fn run_trials(sky_file: cli.File, saved: cli.File, options: TrialsOptions) {
  claim before io.write_stdout(_) {
    every contents: List<u8> {
      if io.holds(saved.path().display(), contents) { is_intact(contents) }
    }
  }

  sky = read_sky(sky_file)
  index = index_file.load(saved.path(), sky)
  stars = Grid.new(sky.stars)
  camera = Camera { field_of_view: options.fov, jitter: options.jitter }
  faults = Faults { missing: options.missing, specks: options.specks }

  (scorecard, _) = cores.fold_stream(
    Series { camera, range: options.fov_range, faults, seed: options.seed, count: options.count },
    (edit series) => series.next_batch(stars),
    :any_order,
    Scorecard.new(),
    (take batch) => score(
      Navigator.new(sky, stars, index.header),
      sky,
      index,
      batch,
      options.max_lookups,
    ),
    (edit total, take part) => total.merge(part),
  )

  if scorecard.may_have_missed { index.audit(sky) }
  io.write_stdout(scorecard.report(has_range: options.fov_range is not none))
}

fn score(
  take navigator: Navigator,
  sky: Sky,
  index: Index,
  batch: [Trial],
  limit: LookupLimit?,
) -> Scorecard {
  claim before Scorecard.add(_, solution, _, _, _) { keeps_to(solution, limit) }

  var scorecard = Scorecard.new()
  for trial in batch {
    start = Clock.monotonic()
    solution = navigator.solve(trial.view, index, limit)
    time = Clock.monotonic() - start
    scorecard.add(solution, trial, time, warnings.about(solution.verdict, trial.view, sky.stars))
  }

  scorecard
}

fn read_glimpse(file: cli.FileOrDash) -> Glimpse {
  bytes = io.reader_or_stdin(file.path()).read_all()
  text = bytes.utf8() else fail bad_file(file.text(), "it isn't text")
  Glimpse.parse(text) catch e { fail bad_file(file.text(), "{e}") }
}

fn read_sky(file: cli.File) -> Sky {
  Sky.parse(io.read_text(file.path())) catch lines.BadLine(e) { fail bad_file(file.text(), "{e}") }
}

fn bad_file(name: Str, problem: Str) -> error.Error {
  error.other("{name}: {system.unquoted_line(problem)}")
}

fn refuse_to_overwrite(sky_file: cli.File, out: cli.File) {
  if io.is_same_file(sky_file.path(), out.path()) {
    fail error.other("--out would overwrite the sky")
  }
}

fn run(command: Command) -> u8 {
  match command {
    :sky(options) => invent_sky(options)
    :index(sky_file, options) => build_index(sky_file, options)
    :glimpse(sky_file, options) => simulate_glimpse(sky_file, options)
    :solve(sky_file, saved, glimpse_file, options) => {
      return solve(sky_file, saved, glimpse_file, options)
    }
    :trials(sky_file, saved, options) => run_trials(sky_file, saved, options)
  }

  0
}

fn main() -> u8 {
  // This saves a large index a fifth of its loading and searching, for a sixth more memory.
  cores.use_huge_pages()
  command = cli.read<Command>("starnav") catch e { return cli.report(e) }
  run(command) catch e {
    match e {
      Refusal(refusal) => io.report(exit_refused, "starnav: the index is refused: {refusal.reason}")
      else => io.report(exit_trouble, "starnav: {e}")
    }
  }
}
