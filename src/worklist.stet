// Hands out numbers in the order that they were added, each just once unless it's forgotten.
pub type Worklist { seen: Set<Int> = Set(), pending: Deque<Int> = Deque() }

pub fn Worklist.new() -> Worklist { Worklist {} }

pub spec fn Worklist.remembers(self, number: Int) -> Bool { @seen.has(number) }

// Every number that was handed out has been forgotten.
pub spec fn Worklist.is_fresh(self) -> Bool {
  every number in @seen { @pending.items().has(number) }
}

pub fn Worklist.add(edit self, number: Int) {
  claim every other: Int {
    @remembers(other) == (other == number or (old self).remembers(other))
  }

  claim if (old self).is_fresh() { @is_fresh() }

  if not @seen.has(number) { @pending.push_back(number) }
  @seen.add(number)
}

pub fn Worklist.add_all(edit self, numbers: [Int]) {
  claim every other: Int {
    @remembers(other) == (numbers.has(other) or (old self).remembers(other))
  }

  claim if (old self).is_fresh() { @is_fresh() }

  for number in numbers { @add(number) }
}

pub fn Worklist.next(edit self) -> Int? { @pending.pop_front() }

// Hands out the next number, and lets it be added again.
pub fn Worklist.next_and_forget(edit self) -> Int? {
  claim every other: Int {
    @remembers(other) == (result != other and (old self).remembers(other))
  }

  claim if (old self).is_fresh() { @is_fresh() }
  claim if (old self).is_fresh() and result is none {
    every other: Int { not @remembers(other) }
  }

  number = try @next()
  _ = @seen.swap_remove(number)
  number
}
