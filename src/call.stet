// Who is on the call that I'm planning.
import ./directory { Id }

const max_colleagues = 8
const minutes_per_step = 15

pub type Minutes = Int where 15 <= it <= 240

// I'm always on it too. The colleagues are in the order that they were added.
pub type Call {
  pub readonly colleagues: List<Id>,
  pub minutes: Minutes = 30,
  pub allows_stand_ins: Bool = false,
}
  claim @colleagues.size <= 8 and @colleagues.all_distinct(each => each)

pub fn Call.new() -> Call { Call { colleagues: [] } }

// Returns false if they aren't on the call, and there's no room for them.
pub fn Call.add(edit self, id: Id) -> Bool {
  spec before = old @colleagues
  claim result == (before.has(id) or before.size < 8)
  claim @colleagues == if result and not before.has(id) { before + [id] } else { before }

  if @colleagues.has(id) { return true }
  if @colleagues.size == max_colleagues { return false }
  @colleagues.push(id)
  true
}

pub fn Call.take_off(edit self, id: Id) {
  claim @colleagues == (old @colleagues).filter(each => each != id)

  @colleagues.retain(each => each != id)
}

// At either limit, the length stays as it is.
pub fn Call.step_length(edit self, steps: Int) {
  if Minutes.of(@minutes + steps * minutes_per_step) is some(minutes) { @minutes = minutes }
}
