import ./events { Event }
import ./packing { pack }

type Capacity = Int where 3 <= it <= 12
type Step = push(Event) | pop | remove(u8)

test "a ring behaves like a list" (capacity: Capacity, steps: List<Step>) {
  var ring = Ring.new(capacity), model = List<Event>()
  for step in steps {
    match step {
      :push(event) => if pack(event).size() <= capacity - ring.used {
        ring.push(pack(event))
        model.push(event)
      }
      :pop => if not model.is_empty() { expect ring.pop().unpack() == model.remove(0) }
      :remove(n) => if not model.is_empty() {
        index = Int(n) % model.size
        offset = model[..index].sum(event => pack(event).size())
        ring.remove(Place { offset, index: proof_only(index) })
        _ = model.remove(index)
      }
    }

    expect ring.used == model.sum(event => pack(event).size())
  }

  for event in model { expect ring.pop().unpack() == event }
}

test "a ring can be filled to its last word from any starting place" (first: Event, second: Event) {
  key = pack(Event { time: 0, action: :key_down(1) })
  capacity = pack(first).size() + pack(second).size() + 1
  for start in 0..capacity {
    var ring = Ring.new(capacity)
    for _ in 0..start {
      ring.push(key)
      _ = ring.pop()
    }

    for event in [pack(first), pack(second), key] { ring.push(event) }
    expect ring.pop().unpack() == first and ring.pop().unpack() == second
    expect ring.pop().unpack() == key.unpack() and ring.used == 0
  }
}
