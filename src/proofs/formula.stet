// What a formula's instructions mean for one hour. Both the lanes and the ranges are tied to that.
part of formula

spec fn Unary.of(self, x: F64) -> F64 {
  match self {
    :negate => -x
    :square => x * x
    :abs => x.abs()
    :sqrt => x.sqrt()
    :exp => x.exp()
    :ln => x.ln()
  }
}

spec fn Binary.of(self, a: F64, b: F64) -> F64 {
  match self {
    :add => a + b
    :subtract => a - b
    :multiply => a * b
    :divide => a / b
    :power => if a.is_nan() or b.is_nan() { F64.nan() } else { a.pow(b) }
    :min => min(a, b)
    :max => max(a, b)
  }
}

// `top` is the last value on the stack, and `under` is the one before it.
spec fn Instruction.of(self, under: F64, top: F64, point: Point) -> F64 {
  // If a part of the formula has no value, neither has the whole. The prover can't follow the
  // library's exp, so that's left to a test.
  claim if @operands() >= 1 and top.is_nan() and self is not :unary(:exp) { result.is_nan() }
  claim if @operands() == 2 and under.is_nan() { result.is_nan() }

  match self {
    :number(number) => number
    :wind => point.wind
    :temperature(linear) => linear.of(point.t)
    :humidity(linear) => linear.of(point.rh)
    :linear(linear) => linear.of(top)
    :unary(operator) => operator.of(top)
    :binary(operator) => operator.of(under, top)
  }
}

spec fn from_top(stack: [F64], depth: Int) -> F64 {
  if 0 < depth <= stack.size { stack[stack.size - depth] } else { 0.0 }
}

spec fn stack_after(code: [Instruction], point: Point) -> [F64] {
  last = code.last() else return []
  stack = stack_after(code[..code.size - 1], point)
  stack[..max(stack.size - last.operands(), 0)]
    + [last.of(from_top(stack, 2), from_top(stack, 1), point)]
}

spec fn is_in_lane(values: [Lanes], lane: Lane, stack: [F64]) -> Bool {
  stack.size == values.size
    and every at in 0..values.size { identical(values[at][lane], stack[at]) }
}

spec fn lane_from_top(values: [Lanes], lane: Lane, depth: Int) -> F64 {
  if 0 < depth <= values.size { values[values.size - depth][lane] } else { 0.0 }
}

proof fn lanes_take_step(
  code: [Instruction],
  at: Int,
  before: [Lanes],
  after: [Lanes],
  t: Lanes,
  rh: Lanes,
  wind: F64,
) {
  require 0 <= at < code.size, after.size == before.size - code[at].operands() + 1, after.size > 0
  require every lane in 0..lanes {
    is_in_lane(before, lane, stack_after(code[..at], Point { t: t[lane], rh: rh[lane], wind }))
  }

  require every kept in 0..after.size - 1 { identical(after[kept], before[kept]) }
  require every lane in 0..lanes {
    identical(
      after[after.size - 1][lane],
      code[at].of(lane_from_top(before, lane, 2), lane_from_top(before, lane, 1), Point {
        t: t[lane],
        rh: rh[lane],
        wind,
      }),
    )
  }

  claim every lane in 0..lanes {
    is_in_lane(after, lane, stack_after(code[..at + 1], Point { t: t[lane], rh: rh[lane], wind }))
  }
}

spec fn holds_stack(ranges: [Range], stack: [F64]) -> Bool {
  stack.size == ranges.size
    and every at, range in ranges { range.is_finite() and range.has(stack[at]) }
}

spec fn holds_every_stack(
  ranges: [Range],
  code: [Instruction],
  temperature: Range,
  humidity: Range,
  wind: Range,
) -> Bool {
  every point: Point {
    if point.is_in(temperature, humidity, wind) { holds_stack(ranges, stack_after(code, point)) }
  }
}

spec fn holds_operand(ranges: [Range], depth: Int, value: F64) -> Bool {
  not (0 < depth <= ranges.size)
    or (ranges[ranges.size - depth].is_finite() and ranges[ranges.size - depth].has(value))
}

spec fn holds_result(
  range: Range,
  instruction: Instruction,
  stack: [Range],
  temperature: Range,
  humidity: Range,
  wind: Range,
) -> Bool {
  every case: (F64, F64, Point) {
    (under, top, point) = case
    if holds_operand(stack, 2, under)
        and holds_operand(stack, 1, top)
        and point.is_in(temperature, humidity, wind) {
      range.has(instruction.of(under, top, point))
    }
  }
}

proof fn ranges_take_step(
  code: [Instruction],
  at: Int,
  before: [Range],
  range: Range,
  after: [Range],
  temperature: Range,
  humidity: Range,
  wind: Range,
) {
  require 0 <= at < code.size, before.size >= code[at].operands(), range.is_finite()
  require identical(after, before[..before.size - code[at].operands()] + [range])
  require holds_every_stack(before, code[..at], temperature, humidity, wind)
  require holds_result(range, code[at], before, temperature, humidity, wind)
  claim holds_every_stack(after, code[..at + 1], temperature, humidity, wind)
}

proof fn square_rises(a: F64, b: F64) {
  require 0.0 <= a <= b, b.is_finite()
  claim a * a <= b * b

  prove a * a <= a * b <= b * b
}

proof fn squares_rise(least: F64, most: F64) {
  claim every x: F64 {
    if 0.0 <= least <= x.abs() <= most and most.is_finite() {
      least * least <= x * x <= most * most
    }
  } by {
    square_rises(least, x.abs())
    if x < 0.0 { prove x * x == -x * -x } else { prove x * x == x * x.abs() }
  }
}

spec fn is_between(x: F64, a: F64, b: F64) -> Bool { a <= x <= b or b <= x <= a }

// Rounding never swaps the order of two results of these operators.
proof fn is_between_corners(operator: Binary, left: Range, right: Range, a: F64, b: F64) {
  require left.is_finite(), right.is_finite(), left.has(a), right.has(b)
  require operator is not :power, operator is not :divide or right.low > 0.0 or right.high < 0.0
  claim is_between(operator.of(a, b), operator.of(left.low, b), operator.of(left.high, b)) by {
    cases operator
  }

  claim every end in [left.low, left.high] {
    is_between(operator.of(end, b), operator.of(end, right.low), operator.of(end, right.high))
  } by {
    cases operator
  }
}
