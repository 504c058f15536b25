// What a utility's bills ask for, and the credit that they hold.
//
// `due` has what's left to pay on each bill, which is negative for a credit.
import ./values { Money }

pub fn to_pay(due: [Money]) -> Money { due.sum(left => max(left, 0)) }
pub fn credit(due: [Money]) -> Money { due.sum(left => max(-left, 0)) }
