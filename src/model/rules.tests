// A plain model of the service, which goes day by day. It's written from NOTES.md and README.md,
// and calls neither the server nor any of its rules. The world is small, so that bills often meet.
import ../values { Kind }

pub type JanuaryDay = Int where 1 <= it <= 4
pub type Pick = Int where 0 <= it <= 5

pub const all_days = [1, 2, 3, 4]

// What a line charges for. Only the main meter should be taxed for every day.
pub table Item | meter_id: Int | kind: Kind | is_expected: Bool {
  main_supply  | 1             | :supply    | true
  main_tax     | 1             | :tax       | true
  annex_supply | 2             | :supply    | true
  annex_tax    | 2             | :tax       | false
}

// A line for the days between `first` and `last`, which may be in either order.
pub data Part { item: Item, first: JanuaryDay, last: JanuaryDay, is_estimated: Bool, cents: i8 }

pub fn Part.has(self, day: Int) -> Bool { min(@first, @last) <= day <= max(@first, @last) }
pub fn Part.meets(self, other: Part) -> Bool { all_days.any(day => @has(day) and other.has(day)) }

fn charges(parts: [Part], item: Item, day: Int) -> Bool {
  parts.any(part => part.item == item and part.has(day))
}

pub type Parts = List<Part> where it.size <= 6
pub type Picks = List<Pick> where it.size <= 4

pub data Paper {
  parts: Parts,
  issued: JanuaryDay,
  is_rival: Bool,
  is_correction: Bool,
  cancels: Picks,
  approves_at_once: Bool,
}

pub type State = pending | approved | rejected

// A bill's id is its position plus one. `superseded_by` has an entry for each of its parts.
pub data Known {
  paper: Paper,
  number: Int,
  cancels: List<Int>,
  superseded_by: List<Int?>,
  state: State = :pending,
  paid: Int = 0,
}

pub fn Known.live(self) -> List<Part> {
  var found = List<Part>()
  for at, part in @paper.parts {
    if @superseded_by[at] is none { found.push(part) }
  }

  found
}

pub fn in_order(model: [Known], state: State) -> List<Int> {
  var found = List<Int>()
  for at, bill in model {
    if bill.state == state { found.push(at) }
  }

  found.sorted_by(at => (model[at].paper.issued, at))
}

// ## Entering a bill

// The last entry of the same bill that isn't rejected, if there is one.
pub fn current_entry(model: [Known], at: Int) -> Int {
  model.find_last_where(it => it.number == model[at].number and it.state != :rejected) else at
}

fn can_cancel(paper: Paper, was: Known) -> Bool {
  was.paper.is_rival == paper.is_rival and was.paper.issued <= paper.issued
}

pub fn can_enter(model: [Known], paper: Paper, cancels: [Int]) -> Bool {
  not (paper.parts.is_empty() and cancels.is_empty())
    and cancels.all(at => can_cancel(paper, model[at]))
}

pub fn is_credited_twice(model: [Known], paper: Paper, cancels: [Int]) -> Bool {
  canceled = cancels.sum(at => model[at].paper.parts.sum(part => Int(part.cents)))
  0 < canceled <= paper.parts.sum(part => max(-Int(part.cents), 0))
}

// A part that meets an estimate on its meter is an estimate too.
pub fn as_known(paper: Paper, number: Int, cancels: [Int]) -> Known {
  marked = paper.parts.map(part => Part {
    ..part,
    is_estimated: paper.parts.any(other => {
      other.is_estimated and other.item.meter_id == part.item.meter_id and other.meets(part)
    }),
  })

  Known {
    paper: Paper { ..paper, parts: Parts(marked) },
    number,
    cancels,
    superseded_by: paper.parts.map(_ => none),
  }
}

// ## Approving and rejecting

// Whether an approved copy has put this bill right. Only entries of one bill share a number.
fn is_mistyped(model: [Known], at: Int) -> Bool {
  model.any(it => it.state == :approved and it.cancels.has(at) and it.number == model[at].number)
}

pub fn takes_place(model: [Known], newer: Int, older: Int, part: Part) -> Bool {
  (new, was) = (model[newer], model[older])
  if new.cancels.has(older) { return true }
  if is_mistyped(model, newer) { return false }

  again = new.paper.parts.filter(
    it => new.paper.is_correction or (part.is_estimated and not it.is_estimated)
  )
  new.paper.is_rival == was.paper.is_rival
    and (new.paper.issued, newer) > (was.paper.issued, older)
    and all_days.all(day => charges(again, part.item, day) or not part.has(day))
}

fn supersede(edit model: List<Known>, newer: Int, older: Int) {
  for at, part in copy model[older].paper.parts {
    if model[older].superseded_by[at] is none and takes_place(model, newer, older, part) {
      model[older].superseded_by[at] = newer
    }
  }
}

pub fn force_approval(edit model: List<Known>, at: Int) {
  approved = in_order(model, :approved)
  model[at].state = :approved
  for older in approved {
    for i, part in copy model[older].paper.parts {
      if model[older].superseded_by[i] is some(by) and not takes_place(model, by, older, part) {
        model[older].superseded_by[i] = none
      }
    }
  }

  for newer in approved + [at] {
    for older in approved + [at] { supersede(edit model, newer, older) }
  }
}

pub fn times_approved(model: [Known], item: Item, day: Int) -> Int {
  model.count(bill => bill.state == :approved and charges(bill.live(), item, day))
}

pub fn can_approve(model: [Known], at: Int) -> Bool {
  var tried = copy model
  force_approval(edit tried, at)
  model[at].state == :pending
    and Item.all.all(item => all_days.all(day => times_approved(tried, item, day) <= 1))
}

// The report's days go by this.
pub fn as_if_approved(model: [Known]) -> List<Known> {
  var projected = copy model
  for at in in_order(model, :pending) { force_approval(edit projected, at) }
  projected
}

pub fn can_reject(bill: Known) -> Bool { bill.state == :pending and bill.paid == 0 }

// ## Payments

pub fn can_pay(bill: Known) -> Bool { bill.state != :rejected }

pub fn owed(bill: Known) -> Int {
  if bill.state == :approved { bill.live().sum(part => Int(part.cents)) } else { 0 }
}

// In order of issue. Those of a canceled bill depend only on what the approved papers say.
fn replacements(model: [Known], at: Int) -> List<Int> {
  was = model[at]
  later = in_order(model, :approved).filter(other => {
    model[other].paper.is_rival == was.paper.is_rival
      and (model[other].paper.issued, other) > (was.paper.issued, at)
  })

  cancelers = later.filter(other => model[other].cancels.has(at))
  if cancelers.is_empty() {
    return later.filter(other => was.superseded_by.any(by => by == other))
  }

  if is_mistyped(model, at) { return cancelers }

  var found = copy cancelers
  for part in was.paper.parts {
    if later.first_where(other => takes_place(model, other, at, part)) is some(first) {
      found.push(first)
    }

    for day in all_days.filter(day => part.has(day)) {
      again = later.filter(
        other => not is_mistyped(model, other) and charges(model[other].paper.parts, part.item, day)
      )
      if not again.any(other => cancelers.has(other)) { found.extend(again.first_items(1)) }
    }
  }

  later.filter(other => found.has(other))
}

// The bills whose payments are carried, in order of issue. A pending one has to be paid and
// canceled.
pub fn carrying(model: [Known]) -> List<Int> {
  withdrawn = in_order(model, :pending).filter(at => {
    model[at].paid != 0 and model.any(it => it.state == :approved and it.cancels.has(at))
  })

  (in_order(model, :approved) + withdrawn).sorted_by(at => (model[at].paper.issued, at))
}

// Those of them that a chain of replacements, followed either way, leads to.
pub fn family(model: [Known], at: Int) -> List<Int> {
  all = carrying(model)
  var found = Set.of([at])
  for _ in all {
    for other in all {
      joined = replacements(model, other) + [other]
      if joined.any(it => found.has(it)) { found.extend(joined) }
    }
  }

  all.filter(other => found.has(other))
}

// Money that came from the bill at that position, or went to it.
pub data Carried { at: Int, cents: Int }

// `cents` is what counts as paid on a bill.
pub data Purse { cents: Int, carried_in: List<Carried> = [], carried_out: List<Carried> = [] }

fn carry(edit purses: List<Purse>, from: Int, to: Int, cents: Int) {
  if cents == 0 { return }
  purses[from].cents -= cents
  purses[to].cents += cents
  purses[from].carried_out.push(Carried { at: to, cents })
  purses[to].carried_in.push(Carried { at: from, cents })
}

pub fn carry_all(model: [Known]) -> List<Purse> {
  var purses = model.map(bill => Purse { cents: bill.paid })
  for at in carrying(model) {
    (bill, heirs) = (model[at], replacements(model, at))
    for heir in heirs {
      counted = purses[at].cents
      is_gone = bill.state == :pending or bill.live().is_empty()
      spare = if is_gone { counted } else { max(counted - max(owed(bill), 0), 0) }
      room = model[heir].paper.parts.sum(part => Int(part.cents)) - purses[heir].cents
      cents = if heir == heirs[heirs.size - 1] { spare } else { max(min(spare, room), 0) }
      carry(edit purses, at, heir, cents)
    }
  }

  for at in in_order(model, :approved) {
    for other in family(model, at) {
      credit = purses[at].cents - owed(model[at])
      left = owed(model[other]) - purses[other].cents
      if credit > 0 and left > 0 { carry(edit purses, at, other, min(credit, left)) }
    }
  }

  purses
}

// ## Settlements

// What's left to pay on each of a utility's approved bills, and 0 on any other.
pub fn left_with(model: [Known], is_rival: Bool) -> List<Int> {
  purses = carry_all(model)
  List.filled_by(model.size, at => {
    is_own = model[at].state == :approved and model[at].paper.is_rival == is_rival
    if is_own { owed(model[at]) - purses[at].cents } else { 0 }
  })
}

// The pending bills whose payments aren't carried, and may be for this bill.
pub fn holders(model: [Known], at: Int) -> List<Int> {
  (bill, carried) = (model[at], carrying(model))
  in_order(model, :pending).filter(by => {
    other = model[by]
    shares_a_day = Item.all.any(item => {
      all_days.any(
        day => charges(other.paper.parts, item, day) and charges(bill.paper.parts, item, day)
      )
    })

    other.paid != 0
      and not carried.has(by)
      and other.paper.is_rival == bill.paper.is_rival
      and (other.cancels.has(at) or shares_a_day)
  })
}

// What a clerk asks for. `listed` has positions, and is none if every bill may take part.
pub data Offer { reference: Text, is_rival: Bool, listed: List<Int>?, cents: Int = 0 }

// What's left to pay on each bill that takes part, and 0 on any other.
pub fn Offer.left(self, model: [Known]) -> List<Int> {
  all = left_with(model, @is_rival)
  List.filled_by(model.size, at => if @listed is some(own) and not own.has(at) {
    0
  } else {
    all[at]
  })
}

pub fn to_pay_and_credit(left: [Int]) -> (Int, Int) {
  (left.filter(it => it > 0).sum(), -left.filter(it => it < 0).sum())
}

// What a settlement paid on each bill, in cents.
pub data Settled { reference: Text, is_rival: Bool, paid: List<Int>, is_reversed: Bool = false }

// Hands out a cent at a time, to the first bill that can take one. `cent` is -1 to draw on credit.
fn hand_out(edit paid: List<Int>, model: [Known], left: [Int], cents: Int, cent: Int) {
  order = in_order(model, :approved)
  for _ in 0..cents {
    at = order.first_where(it => (left[it] - paid[it]) * cent > 0) else panic("there's room")
    paid[at] += cent
  }
}

// A refusal's code, the position of the pending bill that holds one, or what's paid on each bill.
pub type Answer = refused(Text) | held(Int) | paid(List<Int>)

pub fn Offer.answer(self, model: [Known], done: [Settled]) -> Answer {
  if @listed is some(own) and own.is_empty() { return :refused("wrong_bill") }
  if done.any(
    it => it.reference == @reference and it.is_rival == @is_rival and not it.is_reversed
  ) {
    return :refused("already_entered")
  }

  left = @left(model)
  open = in_order(model, :approved).filter(at => left[at] != 0)
  if open.flat_map(at => holders(model, at)).first() is some(by) { return :held(by) }

  (to_pay, credit) = to_pay_and_credit(left)
  if @cents > to_pay or -@cents > credit { return :refused("too_much") }

  var paid = model.map(_ => 0)
  hand_out(edit paid, model, left, min(to_pay, @cents + credit), 1)
  hand_out(edit paid, model, left, min(to_pay, @cents + credit) - @cents, -1)
  if paid.all(it => it == 0) { :refused("nothing_to_settle") } else { :paid(paid) }
}
