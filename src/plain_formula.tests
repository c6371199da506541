// Random formulas, and a plain version of their values. It shares no code with formula.stet.
import random

type Function = negate | abs | sqrt | exp | ln

// An operand needs parentheses if it binds less tightly than its side of the operator asks.
table Operator | symbol: Str | binding: Int | left: Int | right: Int {
  add          | "+"         | 1            | 1         | 2
  subtract     | "-"         | 1            | 1         | 2
  multiply     | "*"         | 2            | 2         | 3
  divide       | "/"         | 2            | 2         | 3
  power        | "^"         | 3            | 4         | 3
  min          | "min"       | 4            | 1         | 1
  max          | "max"       | 4            | 1         | 1
}

pub type Tree = number(F64) | t | rh | wind | call(Function, Tree) | pair(Operator, Tree, Tree)

pub fn tree(edit rng: random.Rng, depth: Int) -> Tree {
  if depth == 0 { return leaf(edit rng) }

  deep = tree(edit rng, depth - 1)
  if rng.chance(0.2) {
    return :call(Function.all[rng.below(Function.all.size)], deep)
  }

  if rng.chance(0.1) {
    return :pair(:power, deep, :number([2.0, 2.0, 3.0, 0.5][rng.below(4)]))
  }

  other = tree(edit rng, rng.below(depth))
  operator = Operator.all[rng.below(if rng.chance(0.5) { 3 } else { Operator.all.size })]
  if rng.chance(0.5) { :pair(operator, deep, other) } else { :pair(operator, other, deep) }
}

fn leaf(edit rng: random.Rng) -> Tree {
  match rng.below(8) {
    0 | 1 => :t
    2 => :rh
    3 => :wind
    4 => :number([0.0, 1.0, 2.0, 100.0, 10_000.0][rng.below(5)])
    else => :number(F64(rng.below(1000)) / [10.0, 100.0, 10_000.0][rng.below(3)])
  }
}

// Writes only the parentheses that are needed, so that the parser has to know what binds first.
pub fn Tree.source(self, least_binding: Int = 1) -> Text {
  (text, binding): (Text, Int) = match self {
    :number(number) => ("{number}", 4)
    :t => ("t", 4)
    :rh => ("rh", 4)
    :wind => ("wind", 4)
    :call(:negate, a) => ("-{a.source(3)}", 3)
    :call(function, a) => ("{function.name}({a.source()})", 4)
    :pair(operator, a, b) => {
      (left, right) = (a.source(operator.left), b.source(operator.right))
      if operator is :min | :max {
        ("{operator.symbol}({left}, {right})", operator.binding)
      } else {
        ("{left} {operator.symbol} {right}", operator.binding)
      }
    }
  }

  if binding < least_binding { "({text})" } else { text }
}

// `error` is how far the value could move if the inputs were off. It's infinite if we can't tell.
pub data Estimate { value: F64, error: F64 }

// `error` is how far each of the three inputs may be off.
pub fn Tree.at(self, t: F64, rh: F64, wind: F64, error: F64) -> Estimate {
  match self {
    :number(value) => Estimate { value, error: 0.0 }
    :t => Estimate { value: t, error }
    :rh => Estimate { value: rh, error }
    :wind => Estimate { value: wind, error }
    :call(function, tree) => {
      a = tree.at(t, rh, wind, error)
      estimate(a, a, false, (x, _) => function.of(x))
    }
    :pair(operator, left, right) => {
      (a, b) = (left.at(t, rh, wind, error), right.at(t, rh, wind, error))
      is_near_pole = (operator is :divide and b.value.abs() < b.error)
        or (operator is :power and a.value.abs() < a.error and b.value < 0.0)
      estimate(a, b, is_near_pole, (x, y) => operator.of(x, y))
    }
  }
}

fn estimate(a: Estimate, b: Estimate, is_near_pole: Bool, of: fn(F64, F64) -> F64) -> Estimate {
  value = of(a.value, b.value)
  if is_near_pole or not (a.error + b.error).is_finite() {
    return Estimate { value, error: F64.infinity() }
  }

  var error = 0.0
  for x in [a.value - a.error, a.value + a.error] {
    for y in [b.value - b.error, b.value + b.error] {
      error = max(error, distance(of(x, y), value))
    }
  }

  // Operands that differ at all can be rounded differently.
  if a.error + b.error > 0.0 and value.is_finite() { error += value.abs() * 1e-15 }
  Estimate { value, error }
}

fn distance(a: F64, b: F64) -> F64 {
  if a == b or (a.is_nan() and b.is_nan()) { return 0.0 }
  if a.is_finite() and b.is_finite() { (a - b).abs() } else { F64.infinity() }
}

fn Function.of(self, x: F64) -> F64 {
  match self {
    :negate => -x
    :abs => x.abs()
    :sqrt => x.sqrt()
    :exp => x.exp()
    :ln => x.ln()
  }
}

fn Operator.of(self, a: F64, b: F64) -> F64 {
  match self {
    :add => a + b
    :subtract => a - b
    :multiply => a * b
    :divide => a / b
    :power => if a.is_nan() or b.is_nan() { F64.nan() } else { a.pow(b) }
    :min => min(a, b)
    :max => max(a, b)
  }
}
