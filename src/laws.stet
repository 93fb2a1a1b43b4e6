// What the city enacts, and the order in which it takes effect.
import time { Date }
import ./amendments { Amendment }
import ./numbers
import ./rulebook { Rulebook }

pub type Law = edition(Frozen<Rulebook>) | amendment(Amendment)

pub fn Law.effective(self) -> Date {
  claim if self is :edition(book) { result == book.effective }
  claim if self is :amendment(amendment) { result == amendment.effective }

  match self {
    :edition(book) => book.effective
    :amendment(amendment) => amendment.effective
  }
}

// As in "the 2021 edition" or "Ord. 19-4".
pub fn Law.name(self) -> Str {
  claim if self is :edition(book) { result == book.name }
  claim if self is :amendment(amendment) { result == amendment.name }

  match self {
    :edition(book) => book.name
    :amendment(amendment) => amendment.name
  }
}

// An edition comes before the amendments of its own first day, since they belong to it.
pub spec fn is_in_order(laws: [Law]) -> Bool {
  every at, law in laws {
    every before in 0..at {
      laws[before].effective() < law.effective()
        or laws[before].effective() == law.effective()
          and (laws[before] is :edition(_) or law is :amendment(_))
    }
  }
}

pub fn in_order(unsorted: [Law]) -> List<Law> {
  claim is_permutation(result, unsorted) and is_in_order(result)

  var sorted = unsorted.sorted_by(law => (numbers.sort_key(law.name()), Text(law.name())))
  sorted.sort_by(law => (law.effective(), law is :amendment(_)))
  sorted
}
