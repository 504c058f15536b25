// Positions in a list of bills. That list is in order of issue, so ascending positions are too.

pub spec fn is_ascending(positions: [Size]) -> Bool {
  every j in 0..positions.size {
    every i in 0..j { positions[i] < positions[j] }
  }
}

pub fn in_order(take positions: List<Size>) -> List<Size> {
  claim is_ascending(result)
  claim every at: Size { result.has(at) == (old positions).has(at) }

  positions.sort()
  positions.dedup()
  positions
}
