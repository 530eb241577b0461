// Remembers the answer to the last question, since a key runs the view several times.

pub data Answered<Q, A> { question: Q, answer: A }

pub type Memo<Q, A> { pub readonly last: Answered<Q, A>? }

pub fn Memo.new() -> Memo<Q, A> { Memo { last: none } }

// `work_out` is only called if the question isn't the same as the last.
pub fn Memo.answer<Q: Equal + Copy + Owned, A: Copy + Owned>(
  edit self,
  question: Q,
  work_out: fn() -> A,
) -> A {
  if @last is some(last) and last.question == question { return last.answer }
  answer = work_out()
  @last = Answered { question, answer }
  answer
}

test "an answer is worked out again only for another question" {
  var memo = Memo<Int, Int>.new(), asked = List<Int>()
  answers = [2, 2, 3, 2].map(number => memo.answer(number, () => {
    asked.push(number)
    10 * number
  }))

  expect answers == [20, 20, 30, 20] and asked == [2, 3, 2]
}
