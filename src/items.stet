// Groups the lines of a list of bills by meter and kind, since only lines of one group can meet.
//
// `bills` has each bill's lines.
import ./history { Line }
import ./values { Kind }

// What a line charges for.
pub data Item { meter_id: Int, kind: Kind }

pub spec fn is_for(line: Line, item: Item) -> Bool {
  line.meter_id == item.meter_id and line.kind == item.kind
}

// A line, and the position of its bill.
pub data Placed { at: Size, line: Line }

spec fn is_placed(bills: [[Line]], it: Placed) -> Bool {
  it.at < bills.size and bills[it.at].has(it.line)
}

fn place_lines(bills: [[Line]]) -> List<Placed> {
  claim every it: Placed { result.has(it) == is_placed(bills, it) }

  var placed = List<Placed>()
  for at, lines in bills {
    invariant every it: Placed { placed.has(it) == (it.at < at and is_placed(bills, it)) }

    placed.append(lines.map(line => Placed { at, line }))
  }

  placed
}

pub fn group_lines(bills: [[Line]]) -> Map<Item, List<Placed>> {
  place_lines(bills).group_by(it => Item { meter_id: it.line.meter_id, kind: it.line.kind })
}
