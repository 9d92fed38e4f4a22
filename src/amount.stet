// What a cell can hold.

pub trait Amount: Owned + Copy {
  // What finer cell number `part` gets when this is divided among `parts` of them. They're numbered
  // from 0, row by row. For totals to be kept, the shares have to add up to the whole.
  share(self, part: Int, parts: Int) -> Self uses nothing
    require 0 <= part < parts

  // The sum, or none if this type can't hold it.
  plus(self, other: Self) -> Self? uses nothing

  // What the claims about totals count. They say nothing of a type that leaves this at 0.
  spec units(self) -> Int { 0 }
}

pub Int is Amount {
  // The remainder goes to the first cells, one unit each.
  fn share(self, part: Int, parts: Int) -> Int { @floor_div(parts) + Int(part < @floor_mod(parts)) }

  fn plus(self, other: Int) -> Int? { @checked_add(other) }
  spec fn units(self) -> Int { self }
}

pub F64 is Amount {
  fn share(self, _part: Int, parts: Int) -> F64 { self / F64(parts) }
  fn plus(self, other: F64) -> F64? { self + other }
}

pub proof fn whole_shares_add_up(amount: Int, parts: Int) {
  require 1 <= parts <= Int.max_value()

  claim range_list(0, parts).sum(part => amount.share(part, parts)) == amount

  prove every count in 0..=parts {
    range_list(0, count).sum(part => amount.share(part, parts))
      == count * amount.floor_div(parts) + min(count, amount.floor_mod(parts))
  }
}
