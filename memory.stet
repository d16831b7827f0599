// The state that controls keep between frames.

import ./id { Id }

// The age is how many frames have ended since the value was last used.
type Entry<State: Owned> { value: State, age: Int }

pub type Memory<State: Owned> { entries: Map<Id, Entry<State>> }

pub fn Memory.new() -> Memory<State> { Memory { entries: Map() } }

// Reads a value, which doesn't count as using it.
pub fn Memory.get(self, id: Id) -> read State? { (try @entries.get(id)).value }

// Returns a value in place, which doesn't count as using it either.
pub fn Memory.place_of(self, id: Id) -> edit State? { (try @entries.get(id)).value }

// Returns the value in place, after storing `initial` if there was none.
pub fn Memory.remember(edit self, id: Id, take initial: State) -> edit State {
  edit entry = @entries.get_or_insert(id, Entry { value: initial, age: 0 })
  entry.age = 0
  entry.value
}

// Counts the value as used, if there is one.
pub fn Memory.touch(edit self, id: Id) {
  claim every other: Id { identical(@get(other), (old self).get(other)) }
  claim @get(id) is none or @age(id) == 0
  claim every other: Id { other == id or @age(other) == (old self).age(other) }

  if edit @entries.get(id) is some(entry) { entry.age = 0 }
}

// Retires the values that have now gone unused for more than `grace_frames` whole frames.
pub fn Memory.end_frame(edit self, grace_frames: Size) {
  claim never panics
  claim every id: Id {
    if (old self).age(id) is some(age) and age <= grace_frames {
      identical(@get(id), (old self).get(id)) and @age(id) == age + 1
    } else {
      @get(id) is none
    }
  }

  @entries.retain((_, entry) => entry.age <= grace_frames)
  for _, edit entry in @entries { entry.age += 1 }
}

pub spec fn Memory.age(self, id: Id) -> Int? { @entries.get(id)?.age }

pub spec fn Memory.sum<State: Owned + Copy>(self, amount: fn(State) -> Int) -> Int {
  @entries.values().sum(entry => amount(entry.value))
}
