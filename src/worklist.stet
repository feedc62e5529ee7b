// Hands out numbers in the order that they were added, each just once unless it's forgotten.
pub type Worklist { seen: Set<Int> = Set(), pending: Deque<Int> = Deque() }

pub fn Worklist.new() -> Worklist { Worklist {} }

pub fn Worklist.add(edit self, number: Int) {
  if not @seen.has(number) { @pending.push_back(number) }
  @seen.add(number)
}

pub fn Worklist.next(edit self) -> Int? { @pending.pop_front() }

// Lets a number that has been handed out be added again.
pub fn Worklist.forget(edit self, number: Int) { _ = @seen.swap_remove(number) }
