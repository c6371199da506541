// The printed figures match the plain version's, for any formula, barns and weather.
import random
import server/scenarios { run_command }
import /src/climate { Mode }
import /src/main { with_tool }
import /src/plain
import /src/plain_formula { Estimate, Tree }
import ./helpers/farms { Farm, any_farm }
import ./helpers/printed

// README.md states these: how far the model may be from the plain one, and what rounding adds.
const model_error = 1e-8
const rounding = 0.005

// What the plain versions give for one row of the schedule, under each mode.
type PlainRow { barn: Text, hour: Int, airs: List<plain.Hour>, stresses: List<Estimate> }

fn plain_rows(farm: Farm, tree: Tree) -> List<PlainRow> {
  farm.days.flat_map(day => farm.herd.flat_map(barn => day.hours.list().map(hour => {
    airs = Mode.all.map(mode => plain.hour(barn, mode, day.temperature[hour], day.humidity[hour]))
    stresses = airs.map(air => tree.at(air.temperature, air.humidity, air.wind, model_error))
    PlainRow { barn: barn.name, hour, airs, stresses }
  })))
}

fn expect_plain_figures(stdout: Str, rows: [PlainRow]) {
  table_rows = printed.days(stdout).flat_map(day => day.rows)
  expect table_rows.size == rows.size
  for at, row in rows {
    shown = table_rows[at]
    expect shown.barn == row.barn and shown.hour == row.hour

    (air, stress) = (row.airs[Int(shown.mode)], row.stresses[Int(shown.mode)])
    expect air.liters - 0.001 <= F64(shown.liters) < air.liters + 1.001
    expect shown.temperature.is_near(air.temperature, 0.05 + model_error)
    expect shown.humidity.is_near(air.humidity, 0.5 + model_error)
    if stress.error.is_finite() {
      // The last term is for reading a figure of up to a million as a float.
      expect shown.stress.is_near(stress.value, rounding + stress.error + 1e-9)
    }
  }
}

test "any formula's figures match the plain version's, or nothing is printed" (seed: u64)
    with scenarios {
  var rng = random.new(seed)
  with_tool(() => {
    for _ in 0..6 {
      (farm, tree) = (any_farm(edit rng), plain_formula.tree(edit rng, rng.between(1, 5)))
      farm.write_files()
      trace(tree.source())
      water = [0, 30_000, 999_999_999][rng.below(3)]
      run = run_command(
        "barns weather --water {water} '--stress={tree.source()}' --comfort=-1000000 --danger 80"
      )

      rows = plain_rows(farm, tree)
      stresses = rows.flat_map(row => row.stresses)
      if run.exit_code == 0 {
        expect_plain_figures(run.stdout, rows)
        expect stresses.all(each => {
          not each.error.is_finite() or each.value.abs() - each.error <= 1_000_000.0 + rounding
        })
      } else {
        expect run.exit_code == 2 and run.stdout == ""
        expect run.stderr.starts_with("dairy: --stress: the formula gives ")
        expect not stresses.all(each => each.value.abs() + each.error <= 1_000_000.0)
      }
    }
  })
}

// Otherwise the test above could pass without comparing much.
test "most random formulas' figures are held to a tolerance of 0.005001" {
  var rng = random.new(1), tight = 0
  for _ in 0..200 {
    rows = plain_rows(any_farm(edit rng), plain_formula.tree(edit rng, rng.between(1, 5)))
    tight += Int(
      rows.all(row => row.stresses.all(each => each.value.abs() < 1e6 and each.error < 1e-6))
    )
  }

  expect tight >= 100
}
