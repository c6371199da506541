// Bad input is refused with a message that says where, and no schedule is printed.
import server/scenarios { run_command, write_file }
import /src/main { refused, with_tool }
import ./helpers/inputs { limits, usual, weather_file }

test "bad input is refused, and no schedule is printed" with scenarios {
  with_tool(() => {
    expect run_command("{usual} --water -1").exit_code == 2
    expect run_command("{usual} --water 1.5").exit_code == 2
    expect run_command("barns weather --water 1 --stress t --comfort 80 --danger 80").stderr
      .contains("--comfort must be below --danger")
    expect run_command("barns nowhere --water 1 --stress t {limits}")
      == refused("nowhere: no such file or folder")
    expect run_command("barns weather --water 1 --stress t+ {limits}")
      == refused("--stress: expected a number, a name or a parenthesis, on line 1, column 3")

    // Only the second day is cool enough to break this formula.
    expect run_command("barns weather --water 1 --stress 'sqrt(t-20)' {limits}") == refused(
      "--stress: the formula gives NaN for barn North with fans in hour 5 of 2026-07-15, but "
        + "stress must be -1000000 to 1000000"
    )

    write_file("weather", weather_file.replace(",43,", ",109,"))
    expect run_command("{usual} --water 1")
      == refused("weather: temperature_c: must be -90 to 60, on line 2")
  })
}
