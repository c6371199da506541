// Bad input is refused with a message that says where, and no schedule is printed.
import server/scenarios { run_command, write_file }
import /src/main { refused, with_tool }
import ./helpers/inputs { example, example_rows, limits, north, usual, weather_file, write_rows }

test "bad input is refused, and no schedule is printed" with scenarios {
  with_tool(() => {
    expect run_command("{usual} --water -1").exit_code == 2
    expect run_command("{usual} --water 1.5").exit_code == 2
    expect run_command("barns weather --water 1 --stress t --comfort 80 --danger 80").stderr
      .contains("--comfort must be below --danger")
    expect run_command("barns nowhere --water 1 --stress t {limits}")
      == refused("nowhere: no such file or folder")
    expect run_command("barns weather --water 1 --stress t+ {limits}")
      == refused("--stress: expected a number, a name or a parenthesis, on line 1, column 3")

    // Only the second day is cool enough to break this formula.
    expect run_command("barns weather --water 1 --stress 'sqrt(t-20)' {limits}") == refused(
      "--stress: the formula gives NaN for barn North with fans in hour 5 of 2026-07-15, but "
        + "stress must be -1000000 to 1000000"
    )

    write_file("weather", weather_file.replace(",43,", ",109,"))
    expect run_command("{usual} --water 1")
      == refused("weather: temperature_c: must be -90 to 60, on line 2")
  })
}

test "a formula is refused if it has no value under just one mode" with scenarios {
  with_tool(() => {
    write_rows([north], example_rows([14, 15]) + example_rows([5], "2026-07-15"))
    expect run_command(
      "barns weather --water 9000 --comfort 68 --danger 80 --stress '70 + sqrt(t - 24)'"
    )
      == refused(
        "--stress: the formula gives NaN for barn North with soaking in hour 5 of 2026-07-15, but "
          + "stress must be -1000000 to 1000000"
      )
  })
}

test "an hour that's listed twice is refused, though the file is otherwise tidy" with scenarios {
  with_tool(() => {
    write_rows([north], example_rows([1, 2]) + ["2026-07-14,1,29,54"])
    expect run_command("{example} --water 4000")
      == refused("weather: hour 1 of 2026-07-14 is listed twice")
  })
}
