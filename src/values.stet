// Compares literals as Python does.
import ./python { Value }

// True is 1, and False is 0.
fn as_number(value: Value) -> F64? {
  match value {
    :boolean(truth) => if truth { 1.0 } else { 0.0 }
    :number(number) => number
    :nothing | :string(_) => none
  }
}

pub fn equal(left: Value, right: Value) -> Bool {
  if as_number(left) is some(number) { as_number(right) == number } else { left == right }
}

fn is_less(left: Value, right: Value) -> Bool? {
  if left is :string(first) and right is :string(second) { return first < second }
  (try as_number(left)) < (try as_number(right))
}

// Whether two equal numbers or strings are one object depends on the interpreter.
fn is_identical(left: Value, right: Value) -> Bool? {
  if left is :number(_) | :string(_) and right is :number(_) | :string(_) { return none }
  left == right
}

fn is_within(left: Value, right: Value) -> Bool? {
  if left is :string(part) and right is :string(whole) { whole.contains(part) } else { none }
}

// The operator has its name in ast. Returns none if Python would raise an error.
pub fn compare(left: Value, operator: Str, right: Value) -> Bool? {
  match operator {
    "Eq" => equal(left, right)
    "NotEq" => not equal(left, right)
    "Lt" => is_less(left, right)
    "Gt" => is_less(right, left)
    "LtE" => not try is_less(right, left)
    "GtE" => not try is_less(left, right)
    "Is" => is_identical(left, right)
    "IsNot" => not try is_identical(left, right)
    "In" => is_within(left, right)
    "NotIn" => not try is_within(left, right)
    else => panic("ast has no other comparison")
  }
}

expect compare(:boolean(true), "Eq", :number(1.0)) == true
expect compare(:boolean(true), "Is", :number(1.0)) == false
expect compare(:nothing, "NotEq", :boolean(false)) == true
expect compare(:string("b"), "GtE", :string("ab")) == true
expect compare(:string("1"), "Lt", :number(2.0)) is none
expect compare(:string("a"), "Is", :string("a")) is none
