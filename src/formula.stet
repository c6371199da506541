// The manager's formula for heat stress. It's compiled to steps for a stack machine whose values
// are whole days, so that choosing a step is paid for once in 24 hours.
import scan
import ./hours { Hourly, all_day, hours_per_day }

// These are the temperature that the cows feel in °C, the relative humidity in percent, and the
// air's speed in m/s.
type Variable = t | rh | wind

type Unary = negate | square | abs | sqrt | exp | ln
type Binary = add | subtract | multiply | divide | power | min | max
type Step = number(F64) | variable(Variable) | unary(Unary) | binary(Binary)

// The steps are in postfix order, and leave exactly one value on the stack.
pub type Formula { steps: List<Step> }

const number_chars = ascii_set("0123456789.")
const name_chars = ascii_set_where(c => c is 'a'..='z' | 'A'..='Z' | '0'..='9' | '_')

pub fn parse(text: Str) -> Formula {
  var parser = Parser { input: scan.new(text) }
  parser.sum() catch TooDeep(_) { fail parser.input.error("the formula is nested too deeply") }
  parser.input.expect_end()
  Formula { steps: parser.steps }
}

type Parser { input: scan.Scanner, steps: List<Step> = [] }

fn Parser.sum(edit self) {
  @product()
  loop {
    operator: Binary = if @input.eat_token("+") {
      :add
    } else if @input.eat_token("-") {
      :subtract
    } else {
      return
    }

    @product()
    @steps.push(:binary(operator))
  }
}

fn Parser.product(edit self) {
  @factor()
  loop {
    operator: Binary = if @input.eat_token("*") {
      :multiply
    } else if @input.eat_token("/") {
      :divide
    } else {
      return
    }

    @factor()
    @steps.push(:binary(operator))
  }
}

// As in mathematics, -t^2 is -(t^2), and 2^3^2 is 2^(3^2).
fn Parser.factor(edit self) {
  max_depth 200

  if @input.eat_token("-") {
    @factor()
    @steps.push(:unary(:negate))
    return
  }

  @operand()
  if not @input.eat_token("^") { return }
  @factor()

  // Squares are common in stress formulas, and unlike other powers they have a vector instruction.
  if @steps.last() == Step.number(2.0) {
    @steps[@steps.size - 1] = :unary(:square)
  } else {
    @steps.push(:binary(:power))
  }
}

fn Parser.operand(edit self) {
  if @input.eat_token("(") {
    @sum()
    @input.expect_token(")")
    return
  }

  _ = @input.skip_to_token()
  start = @input.offset()
  digits = @input.eat_while(number_chars)
  if not digits.is_empty() {
    number = digits.to_float() else fail @input.error_at(start, "{digits} isn't a number")
    @steps.push(:number(number))
    return
  }

  name = @input.eat_while(name_chars)
  if name.is_empty() {
    fail @input.error("expected a number, a name or a parenthesis")
  }

  step = step_named(name.lower_ascii())
    else fail @input.error_at(start, "{name} isn't t, rh, wind, abs, sqrt, exp, ln, min or max")

  match step {
    :number(_) | :variable(_) => {}
    :unary(_) => @arguments(1)
    :binary(_) => @arguments(2)
  }

  @steps.push(step)
}

fn Parser.arguments(edit self, count: Int) {
  for at in 0..count {
    @input.expect_token(if at == 0 { "(" } else { "," })
    @sum()
  }

  @input.expect_token(")")
}

table step_named(name: Str) -> Step? {
  "t"    => :variable(:t)
  "rh"   => :variable(:rh)
  "wind" => :variable(:wind)
  "abs"  => :unary(:abs)
  "sqrt" => :unary(:sqrt)
  "exp"  => :unary(:exp)
  "ln"   => :unary(:ln)
  "min"  => :binary(:min)
  "max"  => :binary(:max)
  else   => none
}

// Returns each hour's stress, which is NaN or infinite where the formula has no value.
pub simd fn Formula.evaluate(self, temperature: Hourly, humidity: Hourly, wind: F64) -> Hourly {
  var stack = List<Hourly>()
  for step in @steps {
    match step {
      :number(number) => stack.push(all_day(number))
      :variable(:t) => stack.push(temperature)
      :variable(:rh) => stack.push(humidity)
      :variable(:wind) => stack.push(all_day(wind))
      :unary(operator) => apply_unary(operator, edit stack[stack.size - 1])
      :binary(operator) => {
        right = stack.pop() else panic("an operator follows its operands")
        apply_binary(operator, edit stack[stack.size - 1], right)
      }
    }
  }

  stack.pop() else panic("a formula leaves one value")
}

inline fn apply_unary(operator: Unary, edit values: Hourly) {
  match operator {
    :negate => for edit value in values { value = -value }
    :square => for edit value in values { value = value * value }
    :abs => for edit value in values { value = value.abs() }
    :sqrt => for edit value in values { value = value.sqrt() }
    :exp => for edit value in values { value = value.exp() }
    :ln => for edit value in values { value = value.ln() }
  }
}

inline fn apply_binary(operator: Binary, edit left: Hourly, right: Hourly) {
  match operator {
    :add => combine(edit left, right, (a, b) => a + b)
    :subtract => combine(edit left, right, (a, b) => a - b)
    :multiply => combine(edit left, right, (a, b) => a * b)
    :divide => combine(edit left, right, (a, b) => a / b)
    :power => combine(edit left, right, (a, b) => a.pow(b))
    :min => combine(edit left, right, (a, b) => min(a, b))
    :max => combine(edit left, right, (a, b) => max(a, b))
  }
}

inline fn combine(edit left: Hourly, right: Hourly, operation: fn(F64, F64) -> F64) {
  for hour in 0..hours_per_day { left[hour] = operation(left[hour], right[hour]) }
}

// All the values from `low` to `high`.
pub data Range { low: F64, high: F64 }

// Returns a range that holds the formula's value whenever its variables are in theirs, or none if
// it might have no value or we can't tell. Rounding never swaps the order of two results of these
// operators, so their extremes are at the ends of their operands' ranges. The library's exp, ln and
// pow make no such promise.
pub fn Formula.range(self, temperature: Range, humidity: Range, wind: Range) -> Range? {
  var stack = List<Range>()
  for step in @steps {
    range = match step {
      :number(number) => Range { low: number, high: number }
      :variable(:t) => temperature
      :variable(:rh) => humidity
      :variable(:wind) => wind
      :unary(operator) => try unary_range(operator, pop(edit stack))
      :binary(operator) => {
        right = pop(edit stack)
        try binary_range(operator, pop(edit stack), right)
      }
    }

    if not (range.low.is_finite() and range.high.is_finite()) { return none }
    stack.push(range)
  }

  pop(edit stack)
}

fn pop(edit stack: List<Range>) -> Range {
  stack.pop() else panic("an operator follows its operands")
}

fn unary_range(operator: Unary, range: Range) -> Range? {
  Range { low, high } = range
  (least, most) = (max(0.0, max(low, -high)), max(-low, high))
  match operator {
    :negate => Range { low: -high, high: -low }
    :square => Range { low: least * least, high: most * most }
    :abs => Range { low: least, high: most }
    :sqrt => Range { low: low.sqrt(), high: high.sqrt() }
    :exp | :ln => none
  }
}

fn binary_range(operator: Binary, left: Range, right: Range) -> Range? {
  match operator {
    :add => at_corners(left, right, (a, b) => a + b)
    :subtract => at_corners(left, right, (a, b) => a - b)
    :multiply => at_corners(left, right, (a, b) => a * b)
    :divide if right.low > 0.0 or right.high < 0.0 => at_corners(left, right, (a, b) => a / b)
    :min => at_corners(left, right, (a, b) => min(a, b))
    :max => at_corners(left, right, (a, b) => max(a, b))
    :divide | :power => none
  }
}

fn at_corners(left: Range, right: Range, operation: fn(F64, F64) -> F64) -> Range {
  (a, b) = (operation(left.low, right.low), operation(left.low, right.high))
  (c, d) = (operation(left.high, right.low), operation(left.high, right.high))
  Range { low: min(min(a, b), min(c, d)), high: max(max(a, b), max(c, d)) }
}
