// The arithmetic of scripts. Every value is a 64-bit integer, and a condition is true unless
// it's 0.
import ./keys { Key }

pub type Expression =
  | number(Int)
  | variable(slot: Size)
  | negative(Expression)
  | inverted(Expression)
  // Operators of one rank, applied from left to right. It's flat so that a long sum isn't deep.
  | chain(first: Expression, rest: List<Operation>)

pub data Operation { operator: Operator, operand: Expression }

// A higher rank binds tighter. A symbol comes before any other that it begins with.
pub table Operator | symbol: Str | rank: Int {
  either           | "or"        | 0
  both             | "and"       | 1
  equal            | "=="        | 3
  unequal          | "!="        | 3
  at_most          | "<="        | 3
  at_least         | ">="        | 3
  less             | "<"         | 3
  greater          | ">"         | 3
  plus             | "+"         | 4
  minus            | "-"         | 4
  times            | "*"         | 5
  quotient         | "/"         | 5
  remainder        | "%"         | 5
}

pub table Fault    | message: Str {
  overflow         | "a number doesn't fit in 64 bits"
  division_by_zero | "division by zero"
}

pub fn Expression.value(self, variables: [Int]) -> Int fails Fault {
  match self {
    :number(number) => number
    :variable(slot) => variables[slot]
    :negative(operand) => Operator.minus.apply(0, operand.value(variables))
    :inverted(operand) => Int(operand.value(variables) == 0)
    :chain(first, rest) => {
      var total = first.value(variables)
      for operation in rest {
        if operation.operator is :either and total != 0 { return 1 }
        if operation.operator is :both and total == 0 { return 0 }
        total = operation.operator.apply(total, operation.operand.value(variables))
      }

      total
    }
  }
}

fn Operator.apply(self, left: Int, right: Int) -> Int {
  if self is :quotient | :remainder and right == 0 { fail Fault.division_by_zero }
  match self {
    :either => Int(left != 0 or right != 0)
    :both => Int(left != 0 and right != 0)
    :equal => Int(left == right)
    :unequal => Int(left != right)
    :at_most => Int(left <= right)
    :at_least => Int(left >= right)
    :less => Int(left < right)
    :greater => Int(left > right)
    :plus => left.checked_add(right) else fail Fault.overflow
    :minus => left.checked_sub(right) else fail Fault.overflow
    :times => left.checked_mul(right) else fail Fault.overflow
    :quotient => left.checked_div(right) else fail Fault.overflow
    :remainder => left % right
  }
}

// A key whose indexes are still to be worked out, such as `account[i + 1]`.
pub data KeyExpression { name: Text, indexes: List<Expression> }

// Nearly every step that touches the data calls this.
pub inline fn KeyExpression.key(self, variables: [Int]) -> Key {
  Key { name: @name, indexes: @indexes.map(index => index.value(variables)) }
}
