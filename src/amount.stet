// What a cell can hold. To move between cells, an amount also has to meet flowing.stet's trait.

pub trait Amount: Owned + Copy {
  // What finer cell number `part` gets when this is divided among `parts` of them. They're numbered
  // from 0, row by row. For totals to be kept, the shares have to add up to the whole.
  share(self, part: Int, parts: Int) -> Self uses nothing
    require 0 <= part < parts
    claim result.units() == @unit_shares(parts)[part]

  // The sum, or none if this type can't hold it.
  plus(self, other: Self) -> Self? uses nothing
    claim if result is some(sum) { sum.units() == @units() + other.units() }

  // The whole number that a grid is proved to conserve. A type that leaves this out has nothing to
  // prove, and is promised nothing about its totals.
  spec units(self) -> Int { 0 }

  // How `share` deals those units out. Replace this if it doesn't deal them as an Int does.
  spec unit_shares(self, parts: Int) -> [Int] {
    require parts >= 1

    claim result.size == parts and result.sum() == @units()

    even_shares(@units(), parts)
  }
}

pub Int is Amount {
  // The remainder goes to the first cells, one unit each.
  fn share(self, part: Int, parts: Int) -> Int { @floor_div(parts) + Int(part < @floor_mod(parts)) }

  fn plus(self, other: Int) -> Int? { @checked_add(other) }

  spec fn units(self) -> Int { self }
}

pub F64 is Amount {
  fn share(self, _part: Int, parts: Int) -> F64 { self / F64(parts) }

  // An amount that's already infinite or NaN isn't an overflow, and carries into the sum.
  fn plus(self, other: F64) -> F64? {
    sum = self + other
    if not sum.is_finite() and @is_finite() and other.is_finite() { return none }
    sum
  }
}

// Some amounts add up to more than their type can hold.
pub data Overflow {}

Overflow is Shown {
  fn text(self) -> Text { "a sum of amounts doesn't fit in their type" }
}

// Adds from the first to the last, and fails if any sum on the way doesn't fit.
pub fn add_up<T: Amount>(amounts: [T]) -> T fails Overflow {
  require not amounts.is_empty()

  claim if succeeds { result.units() == amounts.sum(amount => amount.units()) }

  var sum = amounts[0]
  for next in 1..amounts.size { sum = sum.plus(amounts[next]) else fail Overflow {} }

  sum
}

spec fn even_shares(whole: Int, parts: Int) -> [Int] {
  require parts >= 1

  claim result.size == parts and result.sum() == whole

  (least, extra) = (whole.floor_div(parts), whole.floor_mod(parts))
  prove every count in 0..=parts {
    range_list(0, count).sum(part => least + Int(part < extra)) == count * least + min(count, extra)
  }

  range_list(0, parts).map(part => least + Int(part < extra))
}
