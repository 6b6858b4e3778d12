import sim

type Position = Int where 0 <= it <= 6
type Step = keep(Position, Position) | add(List<u8>)

const file = "abcdef"

// Returns the excerpt, and the bytes that it should have.
fn built(steps: [Step]) -> (Excerpt, List<u8>) {
  var made = Excerpt(), bytes = List<u8>()
  for step in steps {
    match step {
      :keep(a, b) => {
        made.keep(min(a, b), max(a, b))
        bytes.extend(file.bytes[min(a, b)..max(a, b)])
      }
      :add(added) => {
        made.add(added)
        bytes.extend(added)
      }
    }
  }

  (made, bytes)
}

test "an excerpt has what was kept, added and appended" (first: List<Step>, second: List<Step>) {
  var whole = built(first).0
  whole.append(built(second).0)
  expected = built(first + second).1
  expect whole.bytes(file) == expected and whole.size == expected.size
}

test "a slice of an excerpt is that slice of its bytes" (steps: List<Step>) {
  (whole, bytes) = built(steps)
  upto = Sim.below(bytes.size + 1)
  from = Sim.below(upto + 1)
  expect whole.slice(from, upto).bytes(file) == bytes[from..upto]
}
