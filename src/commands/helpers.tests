// What the tests in this folder share.
import random
import server/scenarios { CommandResult, run_command, write_file }
import ../camera { Camera, FieldOfView, FieldRange }
import ../glimpse { Faults, Glimpse }
import ../main { with_tool }
import ../navigator { Craft, craft_in }
import ../orientation { Angles, Orientation }
import ../samples { random_sky }
import ../sky { Sky }
import ../trials { Trial }

pub fn index_sky(text: Str, neighbors: Int = 11) {
  write_file("sky", text)
  expect run_command("index sky --neighbors {neighbors} -o index").exit_code == 0
}

// Runs a test's commands on a machine that has these stars and their index. A comma stands for the
// end of a line.
pub fn with_stars(stars: Str, neighbors: Int = 11, scene: fn()) {
  with_tool(() => {
    index_sky(stars.replace(", ", "\n"), neighbors)
    scene()
  })
}

// Runs a test's commands on a machine that has a small sky, its index and a glimpse of it.
pub fn with_glimpse(scene: fn()) {
  with_tool(() => {
    expect run_command("sky --stars 150 -o sky").exit_code == 0
    expect run_command("index sky --neighbors 5 -o index").exit_code == 0
    aim = "--ra 200 --dec -35 --roll 77"
    expect run_command("glimpse sky {aim} --fov 90 --jitter 0 -o glimpse").exit_code == 0
    scene()
  })
}

// The sky and index of `with_glimpse`, in memory.
pub fn small_craft() -> Craft { craft_in(random_sky(150, 1), 5) }

// Solves a view of the sky that was indexed. A comma stands for the end of a line.
pub fn solve_spots(spots: Str, options: Str = "", fov: Str = "15") -> CommandResult {
  view = "fov {fov}, jitter 0.5, {spots}".replace(", ", "\n")
  run_command("solve sky index - {options}", input: view)
}

// Aims a perfect camera at a sky that just fills its view. Returns the glimpse and what solve
// prints.
pub fn solve_patch(fov: F64, aim: Str) -> (Text, Text) {
  var rng = random.new(1)
  stars =
    List.filled_by(40, _ => "{83.0 + fov * (rng.float() - 0.5)} {fov * (rng.float() - 0.5)}\n")
  index_sky(stars.join(""), neighbors: 5)
  glimpse = run_command("glimpse sky {aim} --fov {fov} --jitter 0").stdout
  (glimpse, run_command("solve sky index - --pairs", input: glimpse).stdout)
}

// Both an answer and a glimpse's truth have two words before their angles.
pub fn orientation_in(text: Str) -> Orientation {
  words = text.words().list()
  [right_ascension, declination, roll] =
    [3, 5, 7].filter_map(at => words[at].to_float()) else panic("it has three angles")
  Orientation.of(Angles { right_ascension, declination, roll })
}

// What `trials` simulates with its default seed and faults, by one plain loop over the whole sky.
pub fn plain_trials(
  sky: Sky,
  count: Size,
  fov: FieldOfView,
  range: FieldRange? = none,
) -> List<Trial> {
  camera = Camera { field_of_view: fov, jitter: 0.5 }
  List.filled_by(count, number => {
    var rng = trials.tumble_rng(1, number)
    truth = Orientation.tumbled(edit rng)
    view = Glimpse.simulate(sky.stars, truth, camera, Faults { missing: 0.1, specks: 5 }, edit rng)
    Trial { truth, camera, view: view.stated_as(range) }
  })
}

pub fn ambiguous(spots: Int) -> CommandResult {
  CommandResult {
    exit_code: 1,
    stdout: "still lost: more than one orientation fits ({spots} spots)\n",
  }
}

pub fn refused(reason: Str) -> CommandResult {
  CommandResult { exit_code: 3, stderr: "starnav: the index is refused: {reason}\n" }
}

pub const twelve_stars = "confirmed by 12 stars (12 spots, 3 lookups)\n"

// Six groups of ten stars. The second is a copy of the first, and the third is the same after a
// half turn.
pub const six_groups = """
  5.658551 19.814098, 4.911699 17.551746, 8.644630 13.053273, 7.506024 16.052182
  15.626489 21.507269, 13.924771 17.501665, 12.881727 25.412722
  13.713568 22.150425, 7.692245 21.122223, 11.308900 17.926165
  186.967210 -22.955445, 188.070028 -25.101218, 194.405356 -25.787522, 191.189421 -24.471616
  192.661193 -15.150463, 194.637982 -19.029637, 187.937904 -14.301055
  190.918928 -16.016811, 187.512962 -20.700568, 192.503462 -20.564636
  75.500392 -31.972610, 71.110045 -24.166834, 63.657453 -28.283104, 69.278784 -28.524439
  73.449438 -29.515487, 64.725459 -27.808051, 68.750945 -35.822688
  76.544748 -31.403016, 70.742961 -31.471511, 66.519917 -30.393776
  131.216524 24.176553, 130.112219 25.796283, 129.743661 23.629773, 129.131176 25.087230
  129.666785 25.998259, 130.445307 25.758947, 129.812368 25.453904
  130.199242 25.266449, 129.613666 25.186945, 130.075044 23.634766
  251.590959 35.364476, 254.556321 41.950386, 250.868398 40.282253, 247.319234 37.394683
  252.336385 38.914793, 247.811643 39.298300, 247.567879 37.946026
  250.793903 38.600753, 255.915540 37.482610, 252.168873 43.144981
  307.022112 -29.181176, 305.499105 -36.407717, 304.114598 -33.698653, 303.650681 -32.485451
  308.722057 -32.861312, 302.253007 -32.828274, 304.760110 -29.847035
  303.574448 -36.965424, 304.665238 -37.074394, 309.146939 -32.283107
  """

// Four groups of twelve stars. The second is a larger copy of the first, and the third is tight.
pub const four_groups = """
  35.235714 23.252401, 43.081255 15.638219, 37.969605 24.368202, 46.954118 23.428689
  40.075294 18.010753, 43.511207 19.668414, 35.415055 25.680608, 43.280759 30.028456
  45.281129 25.846713, 36.694078 17.555238, 39.975048 26.754441, 40.896116 22.369699
  357.483230 -34.431323, 349.409873 -26.718541, 0.618428 -30.176819, 358.557093 -27.926057
  344.466877 -26.663103, 352.285370 -23.874339, 347.440581 -30.689890, 351.480210 -37.492728
  347.409141 -36.545331, 357.058377 -30.898145, 352.437656 -31.255773, 357.795134 -39.601887
  48.049218 -40.782223, 48.957620 -39.225255, 50.074511 -41.673781, 48.486118 -41.927838
  50.289879 -41.183467, 50.255937 -40.277709, 48.320177 -39.382767, 48.018327 -40.173004
  49.072140 -42.254544, 49.481630 -40.801569, 48.885878 -39.987612, 49.139407 -41.637987
  202.457394 -23.725082, 215.779606 -16.385063, 183.479576 10.329036, 191.463979 -20.561220
  233.424809 1.412963, 211.031313 34.746970, 190.173673 29.321214, 221.366275 16.690445
  195.253527 15.399836, 172.421826 13.409327, 210.370849 6.365792, 194.425227 -7.982230
  """
