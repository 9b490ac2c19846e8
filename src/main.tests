// These tests run the real main on a simulated machine.
import json
import server/scenarios { CommandResult, run_command, write_file }
import ./bond { Bond }
import ./cavity { Cavity }
import ./job { Opening, Wall }
import ./masonry { Brick, Length }
import ./rates { HeightRate }
import ./samples { corner, opening, standard_cavity }

const garden_wall: Str = embed "../examples/garden-wall.json"
const garden_wall_quote: Str = embed "../examples/garden-wall.txt"
const extension: Str = embed "../examples/extension.json"
const cavity_extension: Str = embed "../examples/cavity-extension.json"
const cavity_extension_quote: Str = embed "../examples/cavity-extension.txt"

fn with_tool(scene: fn()) {
  scenarios.run(main, autostart: false, files: [("job.json", garden_wall)], scene)
}

// Gives the job to the command on standard input.
fn run_text(source: Str) -> CommandResult { run_command("", input: source) }
fn run_job(job: Job) -> CommandResult { run_text(json.encode(job)) }

// Runs an example with one piece of its text replaced.
fn run_edited(example: Str, from: Str, to: Str) -> CommandResult {
  run_text(example.replace(from, to))
}

// An example with a discount, as it would be typed.
fn discounted(example: Str, percent: Str) -> Text {
  rate = `"per_corner":`
  example.replace(rate, "\"discount_percent\": {percent}, {rate}")
}

// An example with these walls in place of its own, and no corners.
fn with_walls(example: Str, walls: [(Text, Wall)]) -> Job {
  Job { ..Job.from_json(example), walls: Map.of_pairs(walls), corners: [] }
}

// One wall named "pier", in this brick and bond, at the garden wall's prices.
fn pier(brick: Brick, bond: Bond, length: Length, height: Length) -> Job {
  var job = with_walls(garden_wall, [("pier", Wall { length, height })])
  job.masonry.brick = brick
  job.masonry.bond = bond
  job
}

fn gated_wall(gate_width: Length) -> Wall {
  Wall { length: 2690, height: 2100, openings: [opening(890, 0, gate_width, 2100)] }
}

fn refusal(message: Str) -> CommandResult {
  CommandResult { exit_code: 1, stderr: "wall-estimate: {message}\n" }
}

fn smaller_than_brick(wall: Str) -> CommandResult {
  refusal("wall \"{wall}\" is smaller than a brick: lengths are in millimeters")
}

fn too_narrow() -> CommandResult {
  refusal(
    "the brick is too narrow for a bond with headers: "
      + "its length can be at most 30 mm over twice its width"
  )
}

fn extra_too_low(unit: Str) -> CommandResult {
  refusal("an extra for height begins lower than a {unit}: lengths are in millimeters")
}

// --- The command line ---

test "a job is read from a file or from standard input" with scenarios {
  with_tool(() => {
    expect run_command("job.json") == CommandResult { stdout: garden_wall_quote }
    expect run_text(garden_wall) == CommandResult { stdout: garden_wall_quote }
  })
}

test "help is printed in place of a quote" with scenarios {
  with_tool(() => {
    help = """
      usage: wall-estimate [JOB]
      Prices the brick walls that a JSON file describes.
        -h, --help

      """
    expect run_command(each("--help", "-h", "job.json --help")) == CommandResult { stdout: help }
  })
}

test "a file that can't be read ends the tool with 2" with scenarios {
  with_tool(() => {
    expect run_command("x")
      == CommandResult { exit_code: 2, stderr: "wall-estimate: \"x\": no such file or folder\n" }
  })
}

// --- Quotes ---

test "a top-up is shown, and an extra that doesn't apply isn't" with scenarios {
  with_tool(() => {
    lines = run_edited(garden_wall, "220", "2000").stdout
      .lines()
      .map(line => line.words().list().join(" "))
    expect lines.has("Top-up to the minimum day charge 898.40")
    expect lines.has("Labor 2,000.00")
    expect not run_edited(garden_wall, `"above": 1500`, `"above": 1800`).stdout.contains("Above")
  })
}

test "a ring of walls has four corners" with scenarios {
  with_tool(() => {
    side = Wall { length: 1790, height: 1650 }
    var job = with_walls(garden_wall, [
      ("front", Wall { length: 2690, height: 1650, openings: [opening(890, 0, 910, 1650)] }),
      ("right", side),
      ("back", Wall { length: 2690, height: 1650 }),
      ("left", side),
    ])

    job.masonry.bond = :english_garden_wall
    job.corners = [
      corner("front", "right"),
      corner("right", "back"),
      corner("back", "left"),
      corner("left", "front"),
    ]

    quote = """
      Wall   Courses  Built height  Cuts
      front       22      1,650 mm    20
      right       22      1,650 mm    10
      back        22      1,650 mm    10
      left        22      1,650 mm    10

      The walls take 1,408 bricks and 537.4 liters of mortar.

        Bricks          1,479 with waste: 4 packs of 400 at 310.00       1,240.00
        Cement          177.4 kg with waste: 8 packs of 25 kg at 6.50       52.00
        Sand            886.8 kg with waste: 2 packs of 850 kg at 55.00    110.00
      Materials                                                          1,402.00

        Laying          1,408 bricks at 600.00 per 1,000                   844.80
        Above 1,500 mm  128 bricks at 100.00 per 1,000                      12.80
        Openings        1 at 25.00                                          25.00
        Corners         4 at 30.00                                         120.00
      Labor                                                              1,002.60

      Total                                                              2,404.60

      """
    write_file("store.json", json.encode(job))
    expect run_command("store.json") == CommandResult { stdout: quote }
  })
}

test "an opening just over the threshold comes off the labor, and one at it doesn't"
    with scenarios {
  with_tool(() => {
    openings: List<Opening> = [opening(890, 900, 1000, 500), opening(3590, 900, 1000, 500.1)]
    var job = with_walls(garden_wall, [("boundary", Wall { length: 6290, height: 1800, openings })])
    job.masonry.bond = :flemish_garden_wall
    quote = """
      Wall      Courses  Built height  Cuts
      boundary       24      1,800 mm    80

      The walls take 1,227 bricks and 468.3 liters of mortar.

        Bricks          1,289 with waste: 4 packs of 400 at 310.00      1,240.00
        Cement          154.6 kg with waste: 7 packs of 25 kg at 6.50      45.50
        Sand            772.7 kg with waste: 1 pack of 850 kg at 55.00     55.00
      Materials                                                         1,340.50

        Laying          1,286 bricks at 600.00 per 1,000                  771.60
        Above 1,500 mm  224 bricks at 100.00 per 1,000                     22.40
        Openings        2 at 25.00                                         50.00
      Labor                                                               844.00

      Total                                                             2,184.50

      """
    expect run_job(job) == CommandResult { stdout: quote }
  })
}

test "an extension is quoted with its inner leaf and ties" with scenarios {
  with_tool(() => {
    expect run_text(cavity_extension) == CommandResult { stdout: cavity_extension_quote }
  })
}

test "an extra for height may begin at 0, or at the height of its brick or block" with scenarios {
  with_tool(() => {
    var job = with_walls(extension, [("infill", Wall { length: 2690, height: 900 })])
    job.rates.at_height = [
      HeightRate { above: 0, extra_per_thousand: 20 },
      HeightRate { above: 65, extra_per_thousand: 30 },
    ]

    job.cavity = Cavity {
      ..standard_cavity(),
      at_height: [HeightRate { above: 215, extra_per_thousand: 300 }],
    }

    quote = """
      Wall    Courses  Built height  Cuts
      infill       12        900 mm    12

      Inner leaf  Courses  Built height  Cuts
      infill            4        900 mm     4

      The walls take 144 bricks, 24 blocks, 7 ties and 58.9 liters of mortar.

        Bricks        155 with waste: 1 pack of 500 at 425.00        425.00
        Blocks        26 with waste: 1 pack of 72 at 130.00          130.00
        Ties          8 with waste: 1 pack of 50 at 14.50             14.50
        Ready mix     127.3 kg with waste: 7 packs of 20 kg at 5.25   36.75
      Materials                                                      606.25

        Laying        144 bricks at 650.00 per 1,000                  93.60
        Above 0 mm    144 bricks at 20.00 per 1,000                    2.88
        Above 65 mm   144 bricks at 30.00 per 1,000                    4.32
        Laying        24 blocks at 1,900.00 per 1,000                 45.60
        Above 215 mm  24 blocks at 300.00 per 1,000                    7.20
        Top-up        to the minimum day charge                       66.40
      Labor                                                          220.00

      Total                                                          826.25

      """
    expect run_job(job) == CommandResult { stdout: quote }
  })
}

// --- Quotes with slivers ---

test "a sliver at the end of a wall isn't a cut" with scenarios {
  with_tool(() => {
    walls: List<(Text, Wall)> = [
      ("a", Wall { length: 4500.1, height: 1800 }),
      ("b", Wall { length: 4505, height: 1800 }),
      ("c", Wall { length: 4510, height: 1800 }),
      ("d", Wall { length: 4510.1, height: 1800 }),
    ]

    quote = """
      Wall  Courses  Built height  Cuts
      a          24      1,800 mm    24
      b          24      1,800 mm    24
      c          24      1,800 mm    24
      d          24      1,800 mm    36

      The walls take 1,927 bricks and 572.9 liters of mortar.

        Bricks          2,072 with waste: 5 packs of 500 at 425.00        2,125.00
        Ready mix       1,237.5 kg with waste: 62 packs of 20 kg at 5.25    325.50
      Materials                                                           2,450.50

        Laying          1,927 bricks at 650.00 per 1,000                  1,252.55
        Above 1,500 mm  322 bricks at 90.00 per 1,000                        28.98
      Labor                                                               1,281.53

      Total                                                               3,732.03

      """
    expect run_job(with_walls(extension, walls)) == CommandResult { stdout: quote }
  })
}

test "a sliver beside an opening isn't a cut" with scenarios {
  with_tool(() => {
    walls: List<(Text, Wall)> = [
      ("a", gated_wall(895)),
      ("b", gated_wall(890)),
      ("c", gated_wall(889.9)),
    ]
    quote = """
      Wall  Courses  Built height  Cuts
      a          28      2,100 mm    56
      b          28      2,100 mm    56
      c          28      2,100 mm    70

      The walls take 679 bricks and 201.9 liters of mortar.

        Bricks          730 with waste: 2 packs of 500 at 425.00          850.00
        Ready mix       436.2 kg with waste: 22 packs of 20 kg at 5.25    115.50
      Materials                                                           965.50

        Laying          679 bricks at 650.00 per 1,000                    441.35
        Above 1,500 mm  194 bricks at 90.00 per 1,000                      17.46
        Openings        3 at 40.00                                        120.00
      Labor                                                               578.81

      Total                                                             1,544.31

      """
    expect run_job(with_walls(extension, walls)) == CommandResult { stdout: quote }
  })
}

test "a sliver in a bond with headers isn't a cut" with scenarios {
  with_tool(() => {
    var job = with_walls(garden_wall, [("pier", Wall { length: 905, height: 300 })])
    job.masonry.bond = :english
    quote = """
      Wall  Courses  Built height  Cuts
      pier        4        300 mm     4

      The walls take 33 bricks and 12.6 liters of mortar.

        Bricks   35 with waste: 1 pack of 400 at 310.00         310.00
        Cement   4.2 kg with waste: 1 pack of 25 kg at 6.50       6.50
        Sand     20.8 kg with waste: 1 pack of 850 kg at 55.00   55.00
      Materials                                                 371.50

        Laying   33 bricks at 600.00 per 1,000                   19.80
        Top-up   to the minimum day charge                      200.20
      Labor                                                     220.00

      Total                                                     591.50

      """
    expect run_job(job) == CommandResult { stdout: quote }
  })
}

test "a sliver that a sill passes through is a cut" with scenarios {
  with_tool(() => {
    wall = Wall { length: 905, height: 300, openings: [opening(450, 180, 455, 120)] }
    var job = with_walls(garden_wall, [("pier", wall)])
    job.masonry.bond = :stretcher
    quote = """
      Wall  Courses  Built height  Cuts
      pier        4        300 mm     7

      The walls take 14 bricks and 4.2 liters of mortar.

        Bricks    15 with waste: 1 pack of 400 at 310.00      310.00
        Cement    1.4 kg with waste: 1 pack of 25 kg at 6.50    6.50
        Sand      7 kg with waste: 1 pack of 850 kg at 55.00   55.00
      Materials                                               371.50

        Laying    17 bricks at 600.00 per 1,000                10.20
        Openings  1 at 25.00                                   25.00
        Top-up    to the minimum day charge                   184.80
      Labor                                                   220.00

      Total                                                   591.50

      """
    expect run_job(job) == CommandResult { stdout: quote }
  })
}

// --- Quotes with a discount ---

test "a discount has a line under the charges, and one of 0 changes nothing" with scenarios {
  with_tool(() => {
    quote = """
      Wall    Courses  Built height  Cuts
      street       24      1,800 mm    62
      side         14      1,050 mm    14

      The walls take 1,664 bricks and 635.1 liters of mortar.

        Bricks          1,748 with waste: 5 packs of 400 at 310.00       1,550.00
        Cement          209.6 kg with waste: 9 packs of 25 kg at 6.50       58.50
        Sand            1,048 kg with waste: 2 packs of 850 kg at 55.00    110.00
      Materials                                                          1,718.50

        Laying          1,668 bricks at 600.00 per 1,000                 1,000.80
        Above 1,500 mm  208 bricks at 100.00 per 1,000                      20.80
        Openings        2 at 25.00                                          50.00
        Corners         1 at 30.00                                          30.00
        Discount        10% of 1,101.60                                   -110.16
      Labor                                                                991.44

      Total                                                              2,709.94

      """
    expect run_text(discounted(garden_wall, each("10", "10.0"))) == CommandResult { stdout: quote }
    expect run_text(discounted(garden_wall, "0")) == CommandResult { stdout: garden_wall_quote }
  })
}

test "a discount covers the labor on both leaves" with scenarios {
  with_tool(() => {
    quote = """
      Wall   Courses  Built height  Cuts
      left        36      2,700 mm    26
      back        36      2,700 mm    42
      right       36      2,700 mm    18

      Inner leaf  Courses  Built height  Cuts
      left             12      2,700 mm    23
      back             12      2,700 mm    56
      right            12      2,700 mm    18

      The walls take 1,454 bricks, 221 blocks, 83 ties and 579.3 liters of mortar.

        Bricks          1,564 with waste: 4 packs of 500 at 425.00        1,700.00
        Blocks          233 with waste: 4 packs of 72 at 130.00             520.00
        Ties            92 with waste: 2 packs of 50 at 14.50                29.00
        Ready mix       1,251.3 kg with waste: 63 packs of 20 kg at 5.25    330.75
      Materials                                                           2,579.75

        Laying          1,470 bricks at 650.00 per 1,000                    955.50
        Above 1,500 mm  680 bricks at 90.00 per 1,000                        61.20
        Above 2,400 mm  196 bricks at 120.00 per 1,000                       23.52
        Laying          224 blocks at 1,900.00 per 1,000                    425.60
        Above 1,500 mm  115 blocks at 300.00 per 1,000                       34.50
        Openings        3 at 40.00                                          120.00
        Corners         2 at 45.00                                           90.00
        Discount        2.5% of 1,710.32                                    -42.75
      Labor                                                               1,667.57

      Total                                                               4,247.32

      """
    expect run_text(discounted(cavity_extension, "2.5")) == CommandResult { stdout: quote }
  })
}

test "a discount is shown in full, even where the top-up takes some back" with scenarios {
  with_tool(() => {
    var job = with_walls(garden_wall, [("screen", Wall { length: 4490, height: 1500 })])
    job.masonry.bond = :stretcher
    job.rates.discount_percent = 50
    quote = """
      Wall    Courses  Built height  Cuts
      screen       20      1,500 mm    20

      The walls take 400 bricks and 118.9 liters of mortar.

        Bricks    420 with waste: 2 packs of 400 at 310.00         620.00
        Cement    39.3 kg with waste: 2 packs of 25 kg at 6.50      13.00
        Sand      196.2 kg with waste: 1 pack of 850 kg at 55.00    55.00
      Materials                                                    688.00

        Laying    400 bricks at 600.00 per 1,000                   240.00
        Discount  50% of 240.00                                   -120.00
        Top-up    to the minimum day charge                        100.00
      Labor                                                        220.00

      Total                                                        908.00

      """
    expect run_job(job) == CommandResult { stdout: quote }
  })
}

test "a discount is rounded down to a cent" with scenarios {
  with_tool(() => {
    var job = with_walls(garden_wall, [("boundary", Wall { length: 12140, height: 1200 })])
    job.rates.discount_percent = 33.3
    quote = """
      Wall      Courses  Built height  Cuts
      boundary       16      1,200 mm    24

      The walls take 1,728 bricks and 659.5 liters of mortar.

        Bricks    1,815 with waste: 5 packs of 400 at 310.00         1,550.00
        Cement    217.7 kg with waste: 9 packs of 25 kg at 6.50         58.50
        Sand      1,088.2 kg with waste: 2 packs of 850 kg at 55.00    110.00
      Materials                                                      1,718.50

        Laying    1,728 bricks at 600.00 per 1,000                   1,036.80
        Discount  33.3% of 1,036.80                                   -345.25
      Labor                                                            691.55

      Total                                                          2,410.05

      """
    expect run_job(job) == CommandResult { stdout: quote }
  })
}

test "a discount that comes to less than a cent has no line" with scenarios {
  with_tool(() => {
    var job = with_walls(garden_wall, [("pier", Wall { length: 890, height: 150 })])
    full = run_job(job)
    expect full.stdout.contains(" 9.60\n")

    job.rates.discount_percent = 0.1
    expect run_job(job) == full
  })
}

// --- Refusals ---

test "a mistake in the file is refused, with its place" with scenarios {
  with_tool(() => {
    expect run_edited(garden_wall, "6740", "0")
      == refusal("walls.street.length: must be more than 0 and at most 100000000")
    expect run_edited(garden_wall, "102.5", "102.55")
      == refusal("masonry.brick.width: must have at most 1 digits after the point")
    expect run_edited(garden_wall, "perpend", "perp").stderr.contains("Did you mean perpend?")
    expect run_edited(garden_wall, `"side": `, `"street": `)
      == refusal("walls.street: appears twice")
    expect run_text("[]") == refusal("the job: must be an object")
  })
}

test "a job that can't be built is refused, with the reason" with scenarios {
  with_tool(() => {
    expect run_edited(garden_wall, "4490", "6600")
      == refusal(`opening 2 of wall "street" reaches outside the wall`)
    expect run_edited(garden_wall, "4490", "2000")
      == refusal(`opening 2 of wall "street" overlaps opening 1`)
    expect run_edited(garden_wall, "910", "0.9")
      == refusal(`opening 1 of wall "street" is no wider than a joint`)
    expect run_edited(garden_wall, "4490", "6400")
      == refusal(`opening 2 of wall "street" cuts into a corner`)
    expect run_edited(garden_wall, `"side": `, `"back": `)
      == refusal(`a corner names "side", which isn't a wall`)
  })
}

test "openings that overlap by a tenth of a millimeter are refused" with scenarios {
  with_tool(() => {
    openings: List<Opening> = [opening(1790, 0, 910, 1800), opening(2699.9, 900, 460, 450)]
    job = with_walls(garden_wall, [("street", Wall { length: 6740, height: 1800, openings })])
    expect run_job(job) == refusal(`opening 2 of wall "street" overlaps opening 1`)
  })
}

test "a fault in the corners, the brick or the totals is explained" with scenarios {
  with_tool(() => {
    expect run_edited(garden_wall, `"start_of": "side"`, `"start_of": "street"`)
      == refusal(`wall "street" can't make a corner with itself`)
    expect run_edited(
      garden_wall,
      `"corners": [`,
      `"corners": [{ "end_of": "side", "start_of": "street" }, `,
    ) == refusal("corners 1 and 2 join the same two walls, or the same end of one")
    expect run_edited(garden_wall, "3590", "200")
      == refusal(`wall "side" is too short to hold its corners`)
    expect run_edited(garden_wall, "102.5", "110")
      == refusal("a bond with headers needs a brick at least twice as long as it is wide")
    expect run_edited(garden_wall, "310", "90000000000000000")
      == refusal("the job's totals are too large to work out")
  })
}

test "a cavity that can't be built is refused, with the reason" with scenarios {
  with_tool(() => {
    var job = Job.from_json(cavity_extension)
    job.walls["back"] = Wall { length: 604.9, height: 2700 }
    expect run_job(job) == refusal(`wall "back" is too short to hold its corners`)

    width = each("0.1", "0", "-100", "300.1", "200000000")
    expect run_edited(cavity_extension, `  "width": 100`, "\"width\": {width}")
      == refusal("the cavity has to be from 25 to 300 mm wide")
  })
}

test "a wall that's entered in meters is refused" with scenarios {
  with_tool(() => {
    expect run_edited(garden_wall, "1000 }", `1000 }, "back": { "length": 6.7, "height": 1.8 }`)
      == smaller_than_brick("back")

    // This also leaves the wall's openings outside it.
    expect run_edited(garden_wall, `"height": 1800,`, `"height": 1.8,`)
      == smaller_than_brick("street")

    // And this leaves it no room for its corner.
    expect run_edited(garden_wall, "3590", "3.5") == smaller_than_brick("side")
  })
}

test "an opening whose height is entered in meters is refused" with scenarios {
  with_tool(() => {
    expect run_edited(garden_wall, `910, "height": 1800`, `910, "height": 1.8`)
      == refusal(`opening 1 of wall "street" is no higher than a joint: lengths are in millimeters`)
  })
}

test "an extra for height that's entered in meters is refused" with scenarios {
  with_tool(() => {
    expect run_edited(garden_wall, `"above": 1500`, `"above": 1.5`) == extra_too_low("brick")
  })
}

test "an extra for blocks that begins lower than a block is refused" with scenarios {
  with_tool(() => {
    extra = `"extra_per_thousand": 300 }`
    expect run_edited(
      cavity_extension,
      extra,
      extra + `, { "above": 214.9, "extra_per_thousand": 50 }`,
    ) == extra_too_low("block")
  })
}

test "an unknown wall is given ahead of an extra that's entered in meters" with scenarios {
  with_tool(() => {
    var job = with_walls(cavity_extension, [
      ("left", Wall { length: 3140, height: 2700 }),
      ("back", Wall { length: 4940, height: 2700 }),
    ])

    job.corners = [corner("left", "rear")]
    job.rates.at_height = [HeightRate { above: 1.5, extra_per_thousand: 90 }]
    expect run_job(job) == refusal(`a corner names "rear", which isn't a wall`)
  })
}

// --- Limits, each with a job that's quoted and one like it that's refused ---

test "a wall the size of a brick's end is quoted, and a smaller one isn't" with scenarios {
  with_tool(() => {
    brick = Brick { length: 215, width: 102.5, height: 65 }
    quote = """
      Wall  Courses  Built height  Cuts
      pier        1         75 mm     1

      The walls take 1 brick and 0.3 liters of mortar.

        Bricks   2 with waste: 1 pack of 400 at 310.00         310.00
        Cement   0.1 kg with waste: 1 pack of 25 kg at 6.50      6.50
        Sand     0.5 kg with waste: 1 pack of 850 kg at 55.00   55.00
      Materials                                                371.50

        Laying   1 brick at 600.00 per 1,000                     0.60
        Top-up   to the minimum day charge                     219.40
      Labor                                                    220.00

      Total                                                    591.50

      """
    expect run_job(pier(brick, :stretcher, 102.5, 65)) == CommandResult { stdout: quote }
    expect run_job(pier(brick, :stretcher, 102.4, 1800)) == smaller_than_brick("pier")
    expect run_job(pier(brick, :stretcher, 1800, 64.9)) == smaller_than_brick("pier")
  })
}

test "a narrow block is refused in English bond, and quoted in stretcher bond" with scenarios {
  with_tool(() => {
    block = Brick { length: 440, width: 100, height: 215 }
    var job = Job.from_json(garden_wall)
    job.masonry.brick = block
    job.masonry.bond = :english
    expect run_job(job) == too_narrow()

    quote = """
      Wall  Courses  Built height  Cuts
      pier        2        450 mm     2

      The walls take 8 bricks and 5.4 liters of mortar.

        Bricks   9 with waste: 1 pack of 400 at 310.00       310.00
        Cement   1.8 kg with waste: 1 pack of 25 kg at 6.50    6.50
        Sand     9 kg with waste: 1 pack of 850 kg at 55.00   55.00
      Materials                                              371.50

        Laying   8 bricks at 600.00 per 1,000                  4.80
        Top-up   to the minimum day charge                   215.20
      Labor                                                  220.00

      Total                                                  591.50

      """
    expect run_job(pier(block, :stretcher, 1790, 450)) == CommandResult { stdout: quote }
  })
}

test "a brick for headers may be 30 mm over twice its width, and no more" with scenarios {
  with_tool(() => {
    brick = Brick { length: 215, width: 92.5, height: 65 }
    quote = """
      Wall  Courses  Built height  Cuts
      pier        2        150 mm     2

      The walls take 16 bricks and 8.4 liters of mortar.

        Bricks   17 with waste: 1 pack of 400 at 310.00         310.00
        Cement   2.8 kg with waste: 1 pack of 25 kg at 6.50       6.50
        Sand     13.9 kg with waste: 1 pack of 850 kg at 55.00   55.00
      Materials                                                 371.50

        Laying   16 bricks at 600.00 per 1,000                    9.60
        Top-up   to the minimum day charge                      210.40
      Labor                                                     220.00

      Total                                                     591.50

      """
    expect run_job(pier(brick, :english, 890, 150)) == CommandResult { stdout: quote }
    expect run_job(pier(Brick { ..brick, width: 92.4 }, :flemish_garden_wall, 890, 150))
      == too_narrow()
  })
}

test "no ingredients are typed as empty braces, and not as brackets" with scenarios {
  with_tool(() => {
    var job = Job.from_json(garden_wall)
    job.materials.mortar.ingredients = Map()
    source = json.encode(job)
    expect source.contains(`"ingredients":{}`)

    quote = """
      Wall    Courses  Built height  Cuts
      street       24      1,800 mm    62
      side         14      1,050 mm    14

      The walls take 1,664 bricks and 635.1 liters of mortar.

        Bricks          1,748 with waste: 5 packs of 400 at 310.00  1,550.00
      Materials                                                     1,550.00

        Laying          1,668 bricks at 600.00 per 1,000            1,000.80
        Above 1,500 mm  208 bricks at 100.00 per 1,000                 20.80
        Openings        2 at 25.00                                     50.00
        Corners         1 at 30.00                                     30.00
      Labor                                                         1,101.60

      Total                                                         2,651.60

      """
    expect run_text(source) == CommandResult { stdout: quote }
    expect run_text(source.replace(`"ingredients":{}`, `"ingredients":[]`))
      == refusal("materials.mortar.ingredients: must be an object")
  })
}

test "a discount is from 0 to 100, to one decimal place" with scenarios {
  with_tool(() => {
    expect run_text(discounted(garden_wall, "100")).stdout.contains("100% of 1,101.60")
    expect run_text(discounted(garden_wall, each("100.1", "-5", "-0.1")))
      == refusal("rates.discount_percent: must be 0 to 100")
    expect run_text(discounted(garden_wall, "7.25"))
      == refusal("rates.discount_percent: must have at most 1 digits after the point")
  })
}

test "a mistake in the cavity is refused, and only its extras are optional" with scenarios {
  with_tool(() => {
    expect run_edited(cavity_extension, "3.4", "-0.1")
      == refusal("cavity.ties_per_jamb_m: must be at least 0")
    expect run_edited(cavity_extension, ": 2.5", ": 2.55")
      == refusal("cavity.ties_per_m2: must have at most 1 digits after the point")
    expect run_edited(cavity_extension, `"ties_per_m2": 2.5,`, "")
      == refusal("cavity.ties_per_m2: is needed")

    lower = run_edited(
      cavity_extension,
      ",\n    \"at_height\": [\{ \"above\": 1500, \"extra_per_thousand\": 300 }]",
      "",
    )
    expect lower.stdout.ends_with(" 4,255.57\n")
  })
}

test "a small cavity wall has one minimum, and has to be as high as a block" with scenarios {
  with_tool(() => {
    var job = with_walls(garden_wall, [("infill", Wall { length: 890, height: 225 })])
    job.masonry.bond = :stretcher
    job.cavity = Cavity { ..standard_cavity(), width: 25, at_height: [] }
    quote = """
      Wall    Courses  Built height  Cuts
      infill        3        225 mm     2

      Inner leaf  Courses  Built height  Cuts
      infill            1        225 mm     0

      The walls take 12 bricks, 2 blocks, 1 tie and 5 liters of mortar.

        Bricks   13 with waste: 1 pack of 400 at 310.00        310.00
        Blocks   3 with waste: 1 pack of 72 at 130.00          130.00
        Ties     2 with waste: 1 pack of 50 at 14.50            14.50
        Cement   1.7 kg with waste: 1 pack of 25 kg at 6.50      6.50
        Sand     8.3 kg with waste: 1 pack of 850 kg at 55.00   55.00
      Materials                                                516.00

        Laying   12 bricks at 600.00 per 1,000                   7.20
        Laying   2 blocks at 1,900.00 per 1,000                  3.80
        Top-up   to the minimum day charge                     209.00
      Labor                                                    220.00

      Total                                                    736.00

      """
    expect run_job(job) == CommandResult { stdout: quote }

    job.walls["infill"].height = 214.9
    expect run_job(job) == refusal(`wall "infill" is smaller than a block`)
  })
}

test "an opening may be exactly a whole thickness from a corner, and no nearer" with scenarios {
  with_tool(() => {
    openings: List<Opening> = [
      opening(0, 0, 900, 2400),
      opening(1500, 0, 900, 2100),
      opening(2400, 900, 1000, 1200),
      opening(4110, 1350, 500, 1000),
    ]

    var job = with_walls(garden_wall, [
      ("front", Wall { length: 5000, height: 2400, openings }),
      ("side", Wall { length: 2000, height: 1000 }),
    ])

    job.corners = [corner("front", "side")]
    job.cavity = Cavity { ..standard_cavity(), width: 75 }
    quote = """
      Wall   Courses  Built height  Cuts
      front       32      2,400 mm   137
      side        14      1,050 mm    28

      Inner leaf  Courses  Built height  Cuts
      front            11      2,475 mm    43
      side              5      1,125 mm     7

      The walls take 970 bricks, 77 blocks, 48 ties and 421.5 liters of mortar.

        Bricks          1,019 with waste: 3 packs of 400 at 310.00        930.00
        Blocks          81 with waste: 2 packs of 72 at 130.00            260.00
        Ties            53 with waste: 2 packs of 50 at 14.50              29.00
        Cement          139.1 kg with waste: 6 packs of 25 kg at 6.50      39.00
        Sand            695.5 kg with waste: 1 pack of 850 kg at 55.00     55.00
      Materials                                                         1,313.00

        Laying          1,028 bricks at 600.00 per 1,000                  616.80
        Above 1,500 mm  304 bricks at 100.00 per 1,000                     30.40
        Laying          81 blocks at 1,900.00 per 1,000                   153.90
        Above 1,500 mm  29 blocks at 300.00 per 1,000                       8.70
        Openings        4 at 25.00                                        100.00
        Corners         1 at 30.00                                         30.00
      Labor                                                               939.80

      Total                                                             2,252.80

      """
    expect run_job(job) == CommandResult { stdout: quote }

    job.walls["front"].openings[3].from_start = 4110.1
    expect run_job(job) == refusal(`opening 4 of wall "front" cuts into a corner`)
  })
}
