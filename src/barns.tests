const header = "name,cows,width_m,height_m,fan_m3_per_s,mist_l_per_h,soak_l_per_h\n"

fn refusal(rows: Str) -> Text {
  _ = parse("{header}{rows}") catch e { return e.message }
  "accepted"
}

test "a barn is read" {
  expect parse("{header}North, 400, 30, 4.5, 280, 3000.5, 0") == [
    Barn {
      name: "North",
      cows: 400,
      width_m: 30.0,
      height_m: 4.5,
      fan_m3_per_s: 280.0,
      mist_l_per_h: 3000.5,
      soak_l_per_h: 0.0,
    },
  ]
}

test "barns that make no sense are refused" {
  expect refusal("") == "there are no barns"
  expect refusal("A,1,1,1,1,1,1\na,1,1,1,1,1,1") == "barn a is listed twice"
  expect refusal("A,100,1,1,2,1,1") == "accepted"
  expect refusal("A,101,1,1,2,1,1") == "barn A's fans move less than 0.02 m3/s for each cow"
}

test "fans that move exactly the least air are accepted" {
  expect refusal("A,35,1,1,0.7,1,1") == "accepted"
}

// Fewer cows would need less than the smallest fan that's accepted.
type Herd = Int where 6 <= it <= 100_000

fn thousandths(count: Int) -> Text { "{count / 1000}.{(count % 1000).zero_pad(3)}" }

test "every herd's least air is 0.02 m3/s for each cow, as that's written" (cows: Herd) {
  expect refusal("A,{cows},30,4,{thousandths(20 * cows)},1,1") == "accepted"
  expect refusal("A,{cows},30,4,{thousandths(20 * cows - 1)},1,1")
    == "barn A's fans move less than 0.02 m3/s for each cow"
}

const too_windy = "barn A's fans would blow faster than 20 m/s: give them in m3/s"

// In hundredths of a meter. A larger barn would need more than the largest fan that's accepted.
type Side = Int where 10 <= it <= 22_360

test "every barn's most air makes a wind of 20 m/s, as that's written" (width: Side, height: Side) {
  start = "A,{each(0, 5)},{thousandths(10 * width)},{thousandths(10 * height)}"
  most = 2 * width * height
  expect refusal("{start},{thousandths(most - each(0, 1))},1,1") == "accepted"
  expect refusal("{start},{thousandths(most)}{each("1", "000001")},1,1") == too_windy
}

test "rounding doesn't move the limit on wind" {
  expect F64(1368) / (18.0 * 3.8) > 20.0
  expect refusal("A,1,18,3.8,1368,1,1") == "accepted"
  expect refusal("A,1,18,3.8,1368.0000000000002,1,1") == too_windy
  expect refusal("A,1,0.1,500000,1000000,1,1") == "accepted"
  expect refusal("A,1,0.30000000000000004,0.30000000000000004,1.8,1,1") == "accepted"
  expect refusal("A,1,0.9999999999999999,0.9999999999999999,20,1,1") == too_windy
  expect refusal("A,1,0.1,0.1,1000000,1,1") == too_windy
}

test "a bad cell is refused with its place" {
  expect refusal(" ,1,1,1,1,1,1") == "name: can't be blank or hold control characters, on line 2"
  expect refusal("A\u{1b},1,1,1,1,1,1")
    == "name: can't be blank or hold control characters, on line 2"
  expect refusal("A,-1,1,1,1,1,1") == "cows: must be 0 to 100000, on line 2"
  expect refusal("A,1,0,1,1,1,1") == "width_m: must be 0.1 to 1000000, on line 2"
  expect refusal("A,1,1,1,1,NaN,1") == "mist_l_per_h: must be 0 to 1000000, on line 2"
}
