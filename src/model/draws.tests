// Draws bills and settlements that often meet a rule's edge, which generated values seldom do.
import random
import ./rules {
  Item, JanuaryDay, Known, Offer, Paper, Part, Parts, Pick, Picks, in_order, to_pay_and_credit,
}
import ./steps { enter, enter_copy }

// Enters them in order of issue, most from one utility.
pub fn enter_papers(edit model: List<Known>, papers: [Paper], approves_at_once: fn() -> Bool) {
  for at, paper in papers.sorted_by(paper => paper.issued) {
    is_rival = paper.is_rival and at % 3 == 1
    enter(edit model, Paper { ..paper, is_rival, approves_at_once: approves_at_once() })
  }
}

// Lines for most of the items, which between them run from `first` to `last`.
fn split_lines(
  edit rng: random.Rng,
  first: JanuaryDay,
  last: JanuaryDay,
  is_estimated: Bool,
) -> Parts {
  var parts = List<Part>()
  for item in Item.all {
    if rng.below(4) == 0 { continue }
    var from: Int = first
    while from <= last and parts.size < 6 {
      to = from + rng.below(last - from + 1)
      parts.push(Part { item, first: from, last: to, is_estimated, cents: i8(rng.below(90) - 10) })
      from = to + 1
    }
  }

  Parts(parts)
}

// This looks like a real run of bills. Each day stands for a month, which is
// billed first. Then come rebills, corrections and notices, each for a run of those months. One
// that cancels takes most of the bills for its months.
pub fn enter_rebills(edit model: List<Known>, edit rng: random.Rng) {
  for round in 0..10 {
    is_monthly = round < 4
    first = if is_monthly { round + 1 } else { 1 + rng.below(3) }
    last = if is_monthly { first } else { first + 1 + rng.below(4 - first) }
    is_estimated = rng.below(4) < if is_monthly { 3 } else { 1 }
    parts = split_lines(edit rng, first, last, is_estimated)

    var cancels = List<Pick>()
    if not is_monthly and rng.below(3) > 0 {
      for at, bill in model.first_items(6) {
        is_near = bill.paper.parts.any(part => part.first <= last and first <= part.last)
        if is_near and cancels.size < 4 and rng.below(4) > 0 { cancels.push(at) }
      }
    }

    is_notice = not cancels.is_empty() and rng.below(3) == 0
    enter(edit model, Paper {
      parts: if is_notice { [] } else { parts },
      issued: 1 + round / 3,
      is_rival: false,
      is_correction: rng.below(3) == 0,
      cancels: Picks(cancels),
      approves_at_once: false,
    })
  }
}

// Each day is billed first. Then come bills for runs of those days, and copies of them or of their
// copies. A copy has few lines, so that it often leaves out what the mistyped bill superseded.
pub fn enter_with_slips(edit model: List<Known>, edit rng: random.Rng) {
  for round in 0..11 {
    (is_monthly, is_copy) = (round < 4, round > 4 and rng.below(5) < 3)
    first = if is_monthly { round + 1 } else { 1 + rng.below(4) }
    last = if is_monthly { first } else { first + rng.below(5 - first) }
    parts = split_lines(edit rng, first, last, rng.below(4) < if is_monthly { 3 } else { 1 })
    paper = Paper {
      parts: if is_copy { Parts(parts.filter(_ => rng.below(3) == 0)) } else { parts },
      issued: 1 + round / 3,
      is_rival: false,
      is_correction: rng.below(2) == 0,
      cancels: if not is_monthly and rng.below(4) == 0 { [rng.below(6)] } else { [] },
      approves_at_once: rng.below(4) < if is_copy { 1 } else { 3 },
    }

    if is_copy and not model.is_empty() {
      enter_copy(edit model, paper, max(model.size - 1 - rng.below(2), 0))
    } else {
      enter(edit model, paper)
    }
  }
}

// The amount is often at a limit or just past it, and the reference has often been used.
pub fn draw_offer(model: [Known], edit rng: random.Rng) -> Offer {
  (is_rival, reference) = (rng.below(8) == 0, "settlement {rng.below(5)}")
  own = in_order(model, :approved).filter(at => model[at].paper.is_rival == is_rival)
  is_listed = rng.below(2) == 0
  var listed = if is_listed { own.filter(_ => rng.below(3) > 0) } else { copy own }
  rng.shuffle(edit listed)

  offer = Offer { reference, is_rival, listed: if is_listed { listed } else { none } }
  (to_pay, credit) = to_pay_and_credit(offer.left(model))
  limits = [to_pay, to_pay + 1, -credit, -credit - 1, to_pay - credit, 0]
  Offer { ..offer, cents: limits.get(rng.below(12)) else (rng.below(to_pay + credit + 1) - credit) }
}
