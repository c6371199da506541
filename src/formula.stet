// The manager's formula for heat stress. It's compiled to steps for a stack machine whose values
// are a barn's whole day under every mode, so that choosing a step is paid for once in 72 lanes.
part proofs/formula

import scan
import ./hours { Lanes, lanes }

// These are the temperature that the cows feel in °C, the relative humidity in percent, and the
// air's speed in m/s.
type Variable = t | rh | wind

type Unary = negate | square | abs | sqrt | exp | ln
type Binary = add | subtract | multiply | divide | power | min | max
type Step = number(F64) | variable(Variable) | unary(Unary) | binary(Binary)

// The instructions are in postfix order, and leave exactly one value on the stack.
pub type Formula { instructions: List<Instruction>, depth: Size } where instructions.size > 0

// A value for each variable.
pub spec data Point { t: F64, rh: F64, wind: F64 }

// What the formula gives for one hour, worked out one instruction at a time.
pub spec fn Formula.value(self, point: Point) -> F64 {
  stack_after(@instructions, point).first() else F64.nan()
}

// Multiplies by `scale` and then adds `offset`. Each default leaves every float as it was.
type Linear { scale: F64 = 1.0, offset: F64 = -0.0 }

// The steps as they're run. Most of a stress formula is scaling and shifting, and one instruction
// does several such steps, with the same roundings.
type Instruction =
  | number(F64)
  | wind
  | temperature(Linear)
  | humidity(Linear)
  | linear(Linear)
  | unary(Unary)
  | binary(Binary)

const number_chars = ascii_set("0123456789.")
const name_chars = ascii_set_where(c => c is 'a'..='z' | 'A'..='Z' | '0'..='9' | '_')

pub fn parse(text: Str) -> Formula {
  var parser = Parser { input: scan.new(text) }
  parser.sum() catch TooDeep(_) { fail parser.input.error("the formula is nested too deeply") }
  parser.input.expect_end()
  compile(parser.steps)
}

fn compile(steps: [Step]) -> Formula {
  // `starts` has the first instruction of each value on the stack.
  var code = List<Instruction>(), starts = List<Size>(), depth: Size = 0
  for step in steps {
    if step is :number(_) | :variable(_) { starts.push(code.size) }
    depth = max(depth, starts.size)
    match step {
      :number(number) => code.push(:number(number))
      :variable(:t) => code.push(:temperature(Linear {}))
      :variable(:rh) => code.push(:humidity(Linear {}))
      :variable(:wind) => code.push(:wind)
      :unary(operator) => code.push(:unary(operator))
      :binary(operator) => {
        right = pop(edit starts)
        add_binary(edit code, operator, starts[starts.size - 1], right)
      }
    }
  }

  Formula { instructions: code, depth }
}

// `left` and `right` are where the operands' instructions start.
fn add_binary(edit code: List<Instruction>, operator: Binary, left: Size, right: Size) {
  is_linear = operator is :add | :subtract | :multiply
  if is_linear and right + 1 == code.size and code[right] is :number(number) {
    next = linear_step(operator, if operator is :subtract { -number } else { number })
    code.pop()
    add_linear(edit code, next)
  } else if is_linear and left + 1 == right and code[left] is :number(number) {
    next = linear_step(operator, number)
    code.remove(left)
    if operator is :subtract { add_linear(edit code, Linear { scale: -1.0 }) }
    add_linear(edit code, next)
  } else {
    code.push(:binary(operator))
  }
}

fn linear_step(operator: Binary, number: F64) -> Linear {
  if operator is :multiply { Linear { scale: number } } else { Linear { offset: number } }
}

// Joins it to the last instruction, where that rounds nothing differently.
fn add_linear(edit code: List<Instruction>, next: Linear) {
  if edit code[code.size - 1] is :temperature(last) | :humidity(last) | :linear(last)
      and last.offset.bits() == (-0.0).bits()
      and (last.scale.abs() == 1.0 or next.scale.abs() == 1.0) {
    last = Linear { scale: last.scale * next.scale, offset: next.offset }
  } else {
    code.push(:linear(next))
  }
}

type Parser { input: scan.Scanner, steps: List<Step> = [] }

fn Parser.sum(edit self) {
  @product()
  loop {
    operator: Binary = if @input.eat_token("+") {
      :add
    } else if @input.eat_token("-") {
      :subtract
    } else {
      return
    }

    @product()
    @steps.push(:binary(operator))
  }
}

fn Parser.product(edit self) {
  @factor()
  loop {
    operator: Binary = if @input.eat_token("*") {
      :multiply
    } else if @input.eat_token("/") {
      :divide
    } else {
      return
    }

    @factor()
    @steps.push(:binary(operator))
  }
}

// As in mathematics, -t^2 is -(t^2), and 2^3^2 is 2^(3^2).
fn Parser.factor(edit self) {
  max_depth 200

  if @input.eat_token("-") {
    @factor()
    @steps.push(:unary(:negate))
    return
  }

  @operand()
  if not @input.eat_token("^") { return }
  @factor()

  // Squares are common in stress formulas, and unlike other powers they have a vector instruction.
  if @steps.last() == Step.number(2.0) {
    @steps[@steps.size - 1] = :unary(:square)
  } else {
    @steps.push(:binary(:power))
  }
}

fn Parser.operand(edit self) {
  if @input.eat_token("(") {
    @sum()
    @input.expect_token(")")
    return
  }

  _ = @input.skip_to_token()
  start = @input.offset()
  digits = @input.eat_while(number_chars)
  if not digits.is_empty() {
    number = digits.to_float() else fail @input.error_at(start, "{digits} isn't a number")
    @steps.push(:number(number))
    return
  }

  name = @input.eat_while(name_chars)
  if name.is_empty() {
    fail @input.error("expected a number, a name or a parenthesis")
  }

  step = step_named(name.lower_ascii())
    else fail @input.error_at(start, "{name} isn't t, rh, wind, abs, sqrt, exp, ln, min or max")

  match step {
    :number(_) | :variable(_) => {}
    :unary(_) => @arguments(1)
    :binary(_) => @arguments(2)
  }

  @steps.push(step)
}

fn Parser.arguments(edit self, count: Int) {
  for at in 0..count {
    @input.expect_token(if at == 0 { "(" } else { "," })
    @sum()
  }

  @input.expect_token(")")
}

table step_named(name: Str) -> Step? {
  "t"    => :variable(:t)
  "rh"   => :variable(:rh)
  "wind" => :variable(:wind)
  "abs"  => :unary(:abs)
  "sqrt" => :unary(:sqrt)
  "exp"  => :unary(:exp)
  "ln"   => :unary(:ln)
  "min"  => :binary(:min)
  "max"  => :binary(:max)
  else   => none
}

// The formula's working memory.
pub type Stack { values: List<Lanes> }

pub fn Stack.new(formula: Formula) -> Stack {
  Stack { values: List.filled(formula.depth, [0.0; lanes]) }
}

// Has each lane's stress after `evaluate`, which is NaN or infinite where the formula has no value.
pub inline fn Stack.stresses(self) -> read Lanes { @values[0] }

pub simd fn Formula.evaluate(
  self,
  temperature: Lanes,
  humidity: Lanes,
  wind: F64,
  edit stack: Stack,
) {
  claim stack.values.size > 0
  claim every lane in 0..lanes {
    identical(stack.stresses()[lane], @value(Point {
      t: temperature[lane],
      rh: humidity[lane],
      wind,
    }))
  }

  edit values = stack.values[..]
  var size: Size = 0
  for at, instruction in @instructions {
    invariant size <= values.size and (at == 0 or size > 0)

    spec before = values[..size]
    if instruction is :number(_) | :wind | :temperature(_) | :humidity(_) { size += 1 }
    if instruction is :binary(_) { size -= 1 }
    match instruction {
      :number(number) => set(edit values[size - 1], (_, _) => number)
      :wind => set(edit values[size - 1], (_, _) => wind)
      :temperature(linear) => set(edit values[size - 1], (_, lane) => linear.of(temperature[lane]))
      :humidity(linear) => set(edit values[size - 1], (_, lane) => linear.of(humidity[lane]))
      :linear(linear) => set(edit values[size - 1], (value, _) => linear.of(value))
      :unary(operator) => apply_unary(operator, edit values[size - 1])
      :binary(operator) => apply_binary(operator, edit values[size - 1], values[size])
    }

    proof lanes_take_step(@instructions, at, before, values[..size], temperature, humidity, wind)
  }
}

inline fn Linear.of(self, value: F64) -> F64 { value * @scale + @offset }

type Lane = Int where 0 <= it < lanes

inline fn set(edit values: Lanes, value: fn(F64, Lane) -> F64) {
  for lane in 0..lanes { values[lane] = value(values[lane], lane) }
}

simd fn apply_unary(operator: Unary, edit values: Lanes) {
  claim every lane in 0..lanes { identical(values[lane], operator.of(old values[lane])) }

  match operator {
    :negate => set(edit values, (value, _) => -value)
    :square => set(edit values, (value, _) => value * value)
    :abs => set(edit values, (value, _) => value.abs())
    :sqrt => set(edit values, (value, _) => value.sqrt())
    :exp => set(edit values, (value, _) => value.exp())
    :ln => set(edit values, (value, _) => value.ln())
  }
}

inline fn apply_binary(operator: Binary, edit left: Lanes, right: Lanes) {
  claim every lane in 0..lanes {
    identical(left[lane], operator.of(old left[lane], right[lane]))
  }

  match operator {
    :add => set(edit left, (value, lane) => value + right[lane])
    :subtract => set(edit left, (value, lane) => value - right[lane])
    :multiply => set(edit left, (value, lane) => value * right[lane])
    :divide => set(edit left, (value, lane) => value / right[lane])
    :power => raise(edit left, right)
    :min => set(edit left, (value, lane) => min(value, right[lane]))
    :max => set(edit left, (value, lane) => max(value, right[lane]))
  }
}

// This is long, so it's kept out of the loop that every formula runs.
simd fn raise(edit left: Lanes, right: Lanes) {
  claim every lane in 0..lanes {
    identical(left[lane], Binary.power.of(old left[lane], right[lane]))
  }

  // The library gives 1 for NaN^0 and 1^NaN, which would hide a missing value.
  set(edit left, (value, lane) => {
    if value.is_nan() or right[lane].is_nan() { F64.nan() } else { value.pow(right[lane]) }
  })
}

// All the values from `low` to `high`.
pub data Range { low: F64, high: F64 }
pub spec fn Range.has(self, value: F64) -> Bool { @low <= value <= @high }

pub spec fn Point.is_in(self, temperature: Range, humidity: Range, wind: Range) -> Bool {
  temperature.has(@t) and humidity.has(@rh) and wind.has(@wind)
}

fn Range.is_finite(self) -> Bool { @low.is_finite() and @high.is_finite() }

// Returns a range that holds the formula's value whenever its variables are in theirs, or none if
// it might have no value or we can't tell. Rounding never swaps the order of two results of these
// operators, so their extremes are at the ends of their operands' ranges. The library's exp, ln and
// pow make no such promise.
pub fn Formula.range(self, temperature: Range, humidity: Range, wind: Range) -> Range? {
  claim if result is some(range) {
    every point: Point {
      if point.is_in(temperature, humidity, wind) { range.has(@value(point)) }
    }
  }

  var stack = List<Range>()
  for at, instruction in @instructions {
    spec before = stack
    range = try next_range(instruction, stack, temperature, humidity, wind)
    if not range.is_finite() { return none }
    stack.truncate(stack.size - instruction.operands())
    stack.push(range)
    proof ranges_take_step(@instructions, at, before, range, stack, temperature, humidity, wind)
  }

  stack[0]
}

table Instruction.operands(self) -> Size {
  :binary(_)              => 2
  :linear(_) or :unary(_) => 1
  else                    => 0
}

fn next_range(
  instruction: Instruction,
  stack: [Range],
  temperature: Range,
  humidity: Range,
  wind: Range,
) -> Range? {
  claim stack.size >= instruction.operands()
  claim if result is some(range) and range.is_finite() {
    holds_result(range, instruction, stack, temperature, humidity, wind)
  }

  match instruction {
    :number(number) => Range { low: number, high: number }
    :wind => wind
    :temperature(linear) => linear_range(linear, temperature)
    :humidity(linear) => linear_range(linear, humidity)
    :linear(linear) => linear_range(linear, stack[stack.size - 1])
    :unary(operator) => unary_range(operator, stack[stack.size - 1])
    :binary(operator) => binary_range(operator, stack[stack.size - 2], stack[stack.size - 1])
  }
}

fn linear_range(linear: Linear, range: Range) -> Range {
  claim if result.is_finite() {
    every x: F64 {
      if range.has(x) { result.has(linear.of(x)) }
    }
  }

  (a, b) = (linear.of(range.low), linear.of(range.high))
  Range { low: min(a, b), high: max(a, b) }
}

fn pop<T>(edit stack: List<T>) -> T { stack.pop() else panic("an operator follows its operands") }

fn unary_range(operator: Unary, range: Range) -> Range? {
  claim if result is some(found) and found.is_finite() and range.is_finite() {
    every x: F64 {
      if range.has(x) { found.has(operator.of(x)) }
    }
  }

  Range { low, high } = range
  (least, most) = (max(0.0, max(low, -high)), max(-low, high))
  match operator {
    :negate => Range { low: -high, high: -low }
    :square => {
      proof squares_rise(least, most)
      Range { low: least * least, high: most * most }
    }
    :abs => Range { low: least, high: most }
    :sqrt => Range { low: low.sqrt(), high: high.sqrt() }
    :exp | :ln => none
  }
}

fn binary_range(operator: Binary, left: Range, right: Range) -> Range? {
  claim every a: F64 {
    every b: F64 {
      if result is some(found)
          and left.is_finite()
          and right.is_finite()
          and left.has(a)
          and right.has(b) {
        not found.is_finite() or found.has(operator.of(a, b))
      }
    }
  } by {
    is_between_corners(operator, left, right, a, b)
    cases operator
  }

  match operator {
    :add => at_corners(left, right, (a, b) => a + b)
    :subtract => at_corners(left, right, (a, b) => a - b)
    :multiply => at_corners(left, right, (a, b) => a * b)
    :divide if right.low > 0.0 or right.high < 0.0 => at_corners(left, right, (a, b) => a / b)
    :min => at_corners(left, right, (a, b) => min(a, b))
    :max => at_corners(left, right, (a, b) => max(a, b))
    :divide | :power => none
  }
}

fn at_corners(left: Range, right: Range, operation: fn(F64, F64) -> F64) -> Range {
  (a, b) = (operation(left.low, right.low), operation(left.low, right.high))
  (c, d) = (operation(left.high, right.low), operation(left.high, right.high))
  Range { low: min(min(a, b), min(c, d)), high: max(max(a, b), max(c, d)) }
}
