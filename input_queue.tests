fn at(x: i32) -> Point { Point { x, y: -x } }
fn scroll(y: i32) -> Action { :scroll(at(0), Amount { x: 0, y }) }

fn Queue.send(edit self, action: Action) -> ignorable Outcome { @push(Event { time: 0, action }) }

fn Queue.send_all(edit self, actions: [Action]) {
  for action in actions { expect not @send(action).is_refused() }
}

fn Queue.next_batch(edit self, max_events: Size = 100) -> Batch {
  var batch = Batch.new(max_events)
  @drain(edit batch)
  batch
}

fn Batch.actions(self) -> List<Action> { @events().map(event => event.action) }

test "motion keeps its detail until the ring is full, and again once it has been emptied" {
  var queue = Queue.new(64)
  for _ in 0..2 {
    for x in 1..=4 { expect queue.send(:move(at(i32(x)))) == :queued }
    for x in 5..=9 { expect queue.send(:move(at(i32(x)))) == :merged }
    expect queue.next_batch().actions() == [:move(at(9))]
  }
}

test "a drain that finds the ring already empty ends the merging too" {
  var queue = Queue.new(32)
  queue.send_all([:button_down(1, at(0))])
  _ = queue.next_batch()
  expect queue.send(scroll(1)) == :no_room and queue.is_empty()
  _ = queue.next_batch()

  queue.send_all([:button_up(1, at(0)), :move(at(1))])
  _ = queue.next_batch(1)
  expect queue.send(:move(at(2))) == :queued
}

test "a press makes room by merging the motion that's already queued" {
  var queue = Queue.new(64)
  queue.send_all([:move(at(1)), :move(at(2)), :move(at(3)), :move(at(4)), :button_down(1, at(4))])
  expect queue.next_batch().actions() == [:move(at(4)), :button_down(1, at(4))]
}

test "a drag isn't merged across its press or its release" {
  var queue = Queue.new(80)
  for x in 0..=100 { queue.send(:move(at(i32(x)))) }
  queue.send(:button_down(1, at(100)))
  for x in 101..=200 { queue.send(:move(at(i32(x)))) }
  queue.send(:button_up(1, at(200)))
  for x in 201..=300 { queue.send(:move(at(i32(x)))) }

  expect queue.next_batch().actions() == [
    :move(at(100)),
    :button_down(1, at(100)),
    :move(at(200)),
    :button_up(1, at(200)),
    :move(at(300)),
  ]
}

test "motions that take turns are merged separately, and keep the order of their newest" {
  var queue = Queue.new(160)
  presses = [Action.touch_down(0, at(0)), :touch_down(1, at(0))]
  queue.send_all(presses)
  for n in 1..=50 {
    queue.send_all([:touch_move(0, at(i32(n))), scroll(3), :touch_move(1, at(7)), :move(at(8))])
  }

  queue.send_all([:touch_move(0, at(51))])
  actions = queue.next_batch().actions()
  expect actions[..2] == presses
  expect actions[2..] == [scroll(150), :touch_move(1, at(7)), :move(at(8)), :touch_move(0, at(51))]
}

test "scrolls whose sum would overflow stay apart" {
  (big, small) = each((i32.max_value(), i32(1)), (i32.min_value(), i32(-1)))
  var queue = Queue.new(48)
  queue.send_all([scroll(big - small), scroll(small), scroll(small), scroll(small)])
  expect queue.next_batch().actions() == [scroll(big), scroll(2 * small)]
}

test "a zoom isn't added to a plain scroll" {
  var queue = Queue.new(48)
  for time in 0..10 {
    queue.push(Event { time: u32(time), action: scroll(1), modifiers: u8(time / 6) })
  }

  expect queue.next_batch().events()
    == [Event { time: 5, action: scroll(6) }, Event { time: 9, action: scroll(4), modifiers: 1 }]
}

// Two scrolls that can't be added up, since the second is a zoom or their sum would overflow.
fn Queue.send_separate_scrolls(edit self) -> List<Action> {
  (second, modifiers) = each((scroll(1), u8(1)), (scroll(i32.max_value()), u8(0)))
  expect @send(scroll(1)) == :queued
  expect @push(Event { time: 0, action: second, modifiers }) == :queued
  [scroll(1), second]
}

test "movements on both sides of scrolls that stay apart don't cost a keystroke" {
  var queue = Queue.new(80)
  queue.send_all([:move(at(1))])
  scrolls = queue.send_separate_scrolls()
  queue.send_all([:move(at(2)), :move(at(3))])
  expect queue.send(:key_down(1)) == :queued
  expect queue.next_batch().actions() == scrolls + [:move(at(3)), :key_down(1)]
}

test "the pointer keeps moving in a full ring, after scrolls that stay apart" {
  var queue = Queue.new(64)
  queue.send_all([:move(at(1))])
  scrolls = queue.send_separate_scrolls()
  expect queue.send(:move(at(2))) == :merged
  expect queue.next_batch().actions() == scrolls + [:move(at(2))]
}

// This would run out of time if each search passed all the scrolls again.
test "a long stall of scrolls that stay apart takes time in proportion to its length" {
  is_moving = each(false, true)
  var queue = Queue.new(8 << 20)
  queue.send_all([:move(at(0))])
  for n in 0..300_000 {
    queue.push(Event { time: 0, action: scroll(1), modifiers: u8(n % 2) })
    if is_moving { queue.send(:move(at(1))) }
  }

  // Fill the ring, to start the merging if the scrolls haven't.
  for _ in 0..100_000 { queue.send(:move(at(2))) }
  batch = queue.next_batch(400_000)
  expect batch.events().size == 300_001 and batch.refused.total() == 0
}

test "a scroll that has been drained isn't added to again" {
  var queue = Queue.new(48)
  queue.send_all([scroll(1), scroll(2), scroll(3), :move(at(1))])
  expect queue.next_batch(1).actions() == [scroll(6)]
  queue.send_all([scroll(4), :move(at(2))])
  expect queue.next_batch().actions() == [scroll(4), :move(at(2))]
}

test "fingers whose ids differ in any one bit are merged separately" {
  first: u16 = each(0, 1, 0xffff)
  second = first ^ u16(1 << each(0..16))
  var queue = Queue.new(128)
  queue.send_all([:touch_down(first, at(0)), :touch_down(second, at(0))])
  for x in 1..=9 {
    queue.send_all([:touch_move(first, at(i32(x))), :touch_move(second, at(50))])
  }

  expect queue.next_batch().actions()[2..]
    == [:touch_move(first, at(9)), :touch_move(second, at(50))]
}

test "scrolls whose modifiers differ in any one bit stay apart" {
  plain = Event { time: 0, action: scroll(1), modifiers: each(0, 0xff) }
  other = Event { ..plain, modifiers: plain.modifiers ^ u8(1 << each(0..8)) }
  var queue = Queue.new(48)
  for event in [plain, plain, other, other] { queue.push(event) }
  expect queue.next_batch().events()
    == [Event { ..plain, action: scroll(2) }, Event { ..other, action: scroll(2) }]
}
