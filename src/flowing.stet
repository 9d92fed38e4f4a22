// What a step asks of an amount: how to subtract it, and whether a rule may answer with it.

import ./amount { Amount }
import ./borders { Border }

// An amount that can move between cells. This is apart from Amount, so that a type which never
// flows needn't say how to subtract.
pub trait Flowing: Amount {
  // The difference, or none if this type can't hold it.
  minus(self, other: Self) -> Self? uses nothing
    claim if result is some(rest) { rest.units() == @units() - other.units() }

  // How `check_as_answer` fails. It's empty by default, so only a step of floats has one to handle.
  type BadAnswer

  // Fails if a rule mustn't give this answer for a border.
  check_as_answer(self, _border: Border) fails Self.BadAnswer uses nothing {}
}

pub Int is Flowing {
  fn minus(self, other: Int) -> Int? { @checked_sub(other) }
}

pub F64 is Flowing {
  fn minus(self, other: F64) -> F64? {
    rest = self - other
    if not rest.is_finite() and @is_finite() and other.is_finite() { return none }
    rest
  }

  fn check_as_answer(self, border: Border) fails NanAnswer {
    if @is_nan() { fail NanAnswer { border } }
  }
}

// A step's rule answered NaN for this border.
pub data NanAnswer { border: Border }

NanAnswer is Shown {
  fn text(self) -> Text {
    match @border.second {
      some(second) => "the rule answered NaN between {@border.first} and {second}"
      none => "the rule answered NaN on the {@border.side} outer border of {@border.first}"
    }
  }
}
