// A new bill gets the same answer from just the entries that bear on it.
part of entries

// Whether it's an entry of the new bill or of one that it cancels, or cancels an entry of the new
// one. bills.tests checks that the route loads every such entry.
pub fn Entry.bears_on(self, saved: [Entry], new: Heading) -> Bool {
  @is_of(new) or saved.any(was => {
    (new.cancels.has(was.id) and @is_of(was.heading))
      or (was.is_of(new) and @heading.cancels.has(was.id))
  })
}

pub proof fn bearing_entries_are_enough(
  few: [Entry],
  saved: [Entry],
  new: Heading,
  is_confirmed: Bool,
) {
  require every it: Entry { few.has(it) == (saved.has(it) and it.bears_on(saved, new)) }
  claim refusal(few, new, is_confirmed) == refusal(saved, new, is_confirmed)

  prove every it in few { saved.has(it) }
  prove every it in saved {
    if it.is_of(new) { few.has(it) }
  }

  prove every was in saved {
    if new.cancels.has(was.id) {
      few.has(was) and every it in saved {
        if it.is_of(was.heading) { few.has(it) }
      }
    }
  }

  prove are_all_rejected(few, new) == are_all_rejected(saved, new)
  prove every id: Int { is_current(few, new, id) == is_current(saved, new, id) }
  prove every was in saved {
    if new.cancels.has(was.id) {
      every id: Int {
        is_current(few, was.heading, id) == is_current(saved, was.heading, id)
      }
    }
  }

  prove every id: Int { misses(few, new, id) == misses(saved, new, id) }
  prove every id: Int { is_canceler(few, new, id) == is_canceler(saved, new, id) }
}
