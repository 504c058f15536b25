// Finds the bills that cancel a given one, without going through them all.

// For a bill's id, the positions of the bills that name it.
pub type Index { by_id: Map<Int, List<Size>> }

pub spec fn Index.lists(self, id: Int, at: Size) -> Bool {
  @by_id.get(id) is some(own) and own.has(at)
}

// `named` has the ids that each bill names, such as its `cancels`.
pub fn Index.new(named: [List<Int>]) -> Index {
  claim every id: Int {
    every at: Size {
      result.lists(id, at) == (at < named.size and named[at].has(id))
    }
  }

  var index = Index { by_id: Map() }
  for at, ids in named {
    for done, id in ids {
      invariant every other: Int {
        every i: Size {
          index.lists(other, i)
            == ((i < at and named[i].has(other)) or (i == at and ids[..done].has(other)))
        }
      }

      index.by_id.get_or_insert(id, []).push(at)
    }
  }

  index
}

pub fn Index.naming(self, id: Int) -> [Size] {
  claim every at: Size { result.has(at) == @lists(id, at) }

  own = @by_id.get(id) else return []
  own
}
