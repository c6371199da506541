fn Formula.values(self, temperature: Lanes, humidity: Lanes, wind: F64) -> Lanes {
  var stack = Stack(self)
  @evaluate(temperature, humidity, wind, edit stack)
  stack.stresses()
}

fn value_of(text: Str) -> F64 { parse(text).values([30.0; lanes], [50.0; lanes], 2.0)[0] }

fn refusal(text: Str) -> Text {
  _ = parse(text) catch e { return "{e.column}: {e.message}" }
  "accepted"
}

test "operators bind as in mathematics" {
  expect value_of("1 + 2 * 3") == 7.0
  expect value_of("(1 + 2) * 3") == 9.0
  expect value_of("10 - 3 - 2") == 5.0
  expect value_of("24 / 4 / 2") == 3.0
  expect value_of("-t^2") == -900.0
  expect value_of("2^3^2") == 512.0
  expect value_of("2^-2") == 0.25
  expect value_of("2^(1 + 2)") == 8.0
  expect value_of(" T+RH*Wind ") == 130.0
}

test "the temperature-humidity index is 78.3 at 30 degrees and 50%" {
  expect value_of("1.8*t + 32 - (0.55 - 0.0055*rh) * (1.8*t - 26)").is_near(78.3, 1e-9)
}

test "min and max don't hide a missing value" {
  expect value_of(each("max(0, sqrt(-1))", "min(ln(-1), 0)")).is_nan()
}

test "exp doesn't hide a missing value" { expect value_of("exp(sqrt(-1))").is_nan() }

test "a power doesn't hide a missing value" {
  expect value_of(each("sqrt(t - 35)^0", "max(1, rh/60)^sqrt(t - 35)")).is_nan()
  expect value_of(each("t^0", "1^t", "0^0")) == 1.0
}

test "a mistake is reported with its column" {
  expect refusal("") == "1: expected a number, a name or a parenthesis"
  expect refusal("t + 1.2.3") == "5: 1.2.3 isn't a number"
  expect refusal("2 * temp") == "5: temp isn't t, rh, wind, abs, sqrt, exp, ln, min or max"
  expect refusal("(".repeat(1000)) == "201: the formula is nested too deeply"
  expect refusal("min(t)").starts_with("6: expected")
  expect refusal("(t").starts_with("3: expected")
  expect refusal("2 t").starts_with("3: expected")
}

// A formula as a tree, which is written as text for the parser, and worked out one hour at a time.
type Tree = number(u8) | variable(Variable) | unary(Unary, Tree) | binary(Binary, Tree, Tree)

fn Tree.source(self) -> Text {
  match self {
    :number(quarters) => "{F64(quarters) / 4.0}"
    :variable(variable) => "{variable.name}"
    :unary(:negate, a) => "(-{a.source()})"
    :unary(:square, a) => "({a.source()}^2)"
    :unary(function, a) => "{function.name}({a.source()})"
    :binary(:add, a, b) => "({a.source()} + {b.source()})"
    :binary(:subtract, a, b) => "({a.source()} - {b.source()})"
    :binary(:multiply, a, b) => "({a.source()} * {b.source()})"
    :binary(:divide, a, b) => "({a.source()} / {b.source()})"
    :binary(:power, a, b) => "({a.source()} ^ {b.source()})"
    :binary(function, a, b) => "{function.name}({a.source()}, {b.source()})"
  }
}

fn Tree.at(self, inputs: [F64; 3]) -> F64 {
  match self {
    :number(quarters) => F64(quarters) / 4.0
    :variable(variable) => inputs[Int(variable)]
    :unary(:negate, a) => -a.at(inputs)
    :unary(:square, a) => a.at(inputs).pow(2.0)
    :unary(:abs, a) => a.at(inputs).abs()
    :unary(:sqrt, a) => a.at(inputs).sqrt()
    :unary(:exp, a) => a.at(inputs).exp()
    :unary(:ln, a) => a.at(inputs).ln()
    :binary(:add, a, b) => a.at(inputs) + b.at(inputs)
    :binary(:subtract, a, b) => a.at(inputs) - b.at(inputs)
    :binary(:multiply, a, b) => a.at(inputs) * b.at(inputs)
    :binary(:divide, a, b) => a.at(inputs) / b.at(inputs)
    :binary(:power, a, b) => {
      (base, exponent) = (a.at(inputs), b.at(inputs))
      if base.is_nan() or exponent.is_nan() { F64.nan() } else { base.pow(exponent) }
    }
    :binary(:min, a, b) => min(a.at(inputs), b.at(inputs))
    :binary(:max, a, b) => max(a.at(inputs), b.at(inputs))
  }
}

test "every lane matches a plain walk of the formula's tree" (tree: Tree) {
  var temperature = [0.0; lanes], humidity = [0.0; lanes]
  for lane in 0..lanes {
    temperature[lane] = 2.3 * F64(lane % 25) - 5.0
    humidity[lane] = 100.0 - 4.1 * F64(lane % 24)
  }

  for lane, fast in parse(tree.source()).values(temperature, humidity, 1.7) {
    plain = tree.at([temperature[lane], humidity[lane], 1.7])
    if plain.is_finite() {
      expect fast.is_near(plain, 1e-12 * max(1.0, plain.abs()))
    } else {
      expect fast.bits() == plain.bits()
    }
  }
}

// A tree's numbers are quarters, whose products are seldom rounded.
test "joined steps round as they would one at a time" (t: F64) {
  (source, plain) = each(
    ("1.8*t + 32", 1.8 * t + 32.0),
    ("0.55 - 0.0055*t", 0.55 - 0.0055 * t),
    ("t*0.1*0.7", t * 0.1 * 0.7),
    ("(t + 0.1) * 0.3 - 0.7 + 0.2", (t + 0.1) * 0.3 - 0.7 + 0.2),
    ("0.3 - (0.1 - t)", 0.3 - (0.1 - t)),
    ("0 - t*0 - 0", 0.0 - t * 0.0 - 0.0),
    ("(t - 0) * 0.1 + 0", (t - 0.0) * 0.1 + 0.0),
    ("0.1 * 0.7 - t", 0.1 * 0.7 - t),
  )
  expect parse(source).values([t; lanes], [0.0; lanes], 0.0)[0].bits() == plain.bits()
}

test "a formula's range holds its value in every lane" (tree: Tree, coldest: i8) {
  var temperature = [0.0; lanes], humidity = [0.0; lanes]
  for lane in 0..lanes {
    temperature[lane] = F64(coldest) + F64(lane % 5) * 10.0
    humidity[lane] = F64(lane / 5 % 5) * 25.0
  }

  formula = parse(tree.source())
  temperatures = Range { low: F64(coldest), high: F64(coldest) + 40.0 }
  range = formula.range(
    temperatures,
    Range { low: 0.0, high: 100.0 },
    Range { low: 0.5, high: 3.0 },
  ) else return
  for value in formula.values(temperature, humidity, each(0.5, 1.0, 3.0)) {
    expect range.low <= value <= range.high
  }
}

test "a formula that might have no value has no range" {
  around_zero = Range { low: -1.0, high: 2.0 }
  source = each("1/t", "sqrt(t)", "ln(t)", "t^0.5", "0 * (1/0)", "min(0, sqrt(t))")
  expect parse(source).range(around_zero, around_zero, around_zero) is none
  expect parse("sqrt(t^2) - 3").range(around_zero, around_zero, around_zero)
    == Range { low: -3.0, high: -1.0 }
}
