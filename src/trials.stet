// Measures the navigator over many simulated glimpses, whose true orientations are known.

import random
import xxh
import sorted/numbers
import ./camera { Camera, FieldRange, Spot, corners, sensor_pixels }
import ./confirm { Fix }
import ./glimpse { Faults, Glimpse }
import ./grid { Grid }
import ./orientation { Orientation }
import ./pose { Pose }
import ./sky { distance }
import ./verdicts { Solution }
import ./warnings { Warning }

// A batch of this many spots is far more work than it takes to hand it to a core.
const batch_spots = 1024

// `camera` is the true one. The solver only gets the view, which may just have a range.
pub data Trial { truth: Orientation, camera: Camera, view: Glimpse }

// The generator for one of a seed's tumbles. A sky's stars come from `random.new(seed)`, and each
// `random.stream` is that for some other seed, so only a hash keeps tumbles apart from every sky.
pub fn tumble_rng(seed: Int, number: Size) -> random.Rng {
  random.new(xxh.xxh64(u64(number).le_bytes(), u64.wrap(seed)))
}

// The trials of a seed, of which `done` have been made. They're the same on any number of cores.
pub data Series {
  camera: Camera,
  range: FieldRange?,
  faults: Faults,
  seed: Int,
  count: Size,
  done: Size = 0,
}

pub fn Series.next_batch(edit self, stars: Grid) -> List<Trial>? {
  if @done == @count { return none }

  var batch = List<Trial>(), work = 0
  while @done < @count and work < batch_spots {
    var rng = tumble_rng(@seed, @done)
    truth = Orientation.tumbled(edit rng)
    in_view = glimpse.stars_in_view(stars, truth, @camera)
    view = Glimpse.simulate(in_view, truth, @camera, @faults, edit rng).stated_as(@range)
    work += view.spots.size + 1
    @done += 1
    batch.push(Trial { truth, camera: @camera, view })
  }

  batch
}

pub type Scorecard {
  lost: Size = 0,
  wrong: Size = 0,
  pub readonly may_have_missed: Bool = false,

  // How many of the lost trials reached their limit.
  gave_up: Size = 0,

  // The answers that have each warning.
  uncertain_roll: Warned = Warned {},
  doubtful_field: Warned = Warned {},

  // These four have an entry for each trial that was solved. The errors are in arcseconds.
  pointing_errors: List<F64> = [],
  total_errors: List<F64> = [],
  field_errors: List<F64> = [],
  confirming_stars: List<F64> = [],

  // These two have an entry for every trial.
  lookups: List<F64> = [],
  milliseconds: List<F64> = [],
}

type Warned { solved: Size = 0, wrong: Size = 0 }

fn Warned.add(edit self, other: Warned) {
  @solved += other.solved
  @wrong += other.wrong
}

fn Warned.line(self, label: Str) -> Text {
  if @solved + @wrong == 0 { return "" }
  "{label}: {@solved.with_commas()} solved, {@wrong.with_commas()} wrong\n"
}

pub fn Scorecard.new() -> Scorecard { Scorecard {} }

pub fn Scorecard.add(
  edit self,
  solution: Solution,
  trial: Trial,
  time: Duration,
  warning: Warning?,
) {
  (truth, camera) = (trial.truth, trial.camera)
  @lookups.push(F64(solution.lookups))
  @milliseconds.push(1000.0 * time.float_seconds())
  @may_have_missed |= solution.may_have_missed()
  match solution.verdict {
    :too_few_stars | :ambiguous(_, _) => @lost += 1
    :gave_up => {
      @lost += 1
      @gave_up += 1
    }
    :found(fix) if is_wrong(fix, truth, camera) => {
      @wrong += 1
      @count(warning, Warned { wrong: 1 })
    }
    :found(fix) => {
      @count(warning, Warned { solved: 1 })
      center = camera.lens().direction_of(Spot { x: sensor_pixels / 2.0, y: sensor_pixels / 2.0 })
      @pointing_errors.push(
        arcseconds(distance(fix.orientation.to_sky(center), truth.to_sky(center)))
      )
      @total_errors.push(arcseconds(fix.orientation.angle_to(truth)))
      @field_errors.push(3600.0 * (fix.camera.field_of_view - camera.field_of_view).abs())
      @confirming_stars.push(F64(fix.pairs.size))
    }
  }
}

fn Scorecard.count(edit self, warning: Warning?, answer: Warned) {
  match warning {
    some(:uncertain_roll) => @uncertain_roll.add(answer)
    some(:doubtful_field) => @doubtful_field.add(answer)
    none => {}
  }
}

pub fn Scorecard.merge(edit self, other: Scorecard) {
  @lost += other.lost
  @wrong += other.wrong
  @gave_up += other.gave_up
  @may_have_missed |= other.may_have_missed
  @uncertain_roll.add(other.uncertain_roll)
  @doubtful_field.add(other.doubtful_field)
  @pointing_errors.extend(other.pointing_errors)
  @total_errors.extend(other.total_errors)
  @field_errors.extend(other.field_errors)
  @confirming_stars.extend(other.confirming_stars)
  @lookups.extend(other.lookups)
  @milliseconds.extend(other.milliseconds)
}

// An answer is wrong if it puts a corner of the view more than two match radii from where it was.
// It does so by its own field of view, and the radii are the true camera's.
fn is_wrong(answer: Fix, truth: Orientation, camera: Camera) -> Bool {
  (found, actual, limit) = (answer.pose(), Pose.new(truth, camera), 2.0 * camera.match_radius())
  corners.any(corner => found.gap_to(actual, corner) > limit)
}

fn arcseconds(radians: F64) -> F64 { 3600.0 * radians.to_degrees() }

pub fn Scorecard.report(self, has_range: Bool = false) -> Text {
  field_row = if has_range {
    spread_row("fov error (arcsec)", @field_errors, places: 1)
  } else {
    ""
  }

  trials = @lookups.size.with_noun("trial", "trials")
  solved = @total_errors.size.with_commas()
  "{trials}: {solved} solved, {@lost.with_commas()} still lost, {@wrong.with_commas()} wrong\n"
    + @uncertain_roll.line("uncertain roll")
    + @doubtful_field.line("doubtful field of view")
    + @gave_up_line()
    + row("", ["median", "95%", "worst"])
    + spread_row("pointing error (arcsec)", @pointing_errors, places: 1)
    + spread_row("error with roll (arcsec)", @total_errors, places: 1)
    + field_row
    + spread_row("confirming stars", @confirming_stars, places: 0, worst: :lowest)
    + spread_row("lookups", @lookups, places: 0)
    + spread_row("solve time (ms)", @milliseconds, places: 2)
}

fn Scorecard.gave_up_line(self) -> Text {
  if @gave_up == 0 { "" } else { "gave up: {@gave_up.with_commas()}\n" }
}

type End = lowest | highest

// Each column is the value that so many trials matched or beat.
fn spread_row(label: Str, values: [F64], places: Int, worst: End = :highest) -> Text {
  if values.is_empty() { return row(label, ["-", "-", "-"]) }
  var best_first = copy values
  numbers.sort_floats(edit best_first)
  if worst is :lowest { best_first.reverse() }
  row(label, [50, 95, 100].map(percent => {
    best_first[(values.size * percent).ceil_div(100) - 1].to_fixed(places)
  }))
}

fn row(label: Str, cells: [Text]) -> Text {
  "{label.pad_end(24)}{cells.map(cell => " {cell.pad_start(9)}").join("")}\n"
}
