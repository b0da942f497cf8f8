// The rules that `Queue.push` claims, each under its own name. None of this is compiled.

part of input_queue

// One call of `push`. Each rule compares it with the queue as it is `after` that call.
spec data Push { before: Queue, event: Event, outcome: Outcome }

// The event joins the end of what's waiting, unless it's refused. Merging changes nothing that an
// application could tell, and a click is never merged.
spec fn Push.joins_the_end(self, after: Queue) -> Bool {
  stands_for(after.waiting(), @before.waiting() + if @is_admitted() { [@taken()] } else { [] })
    and if @is_admitted() and is_click(@event) {
      @outcome is :queued and after.waiting().last() == @taken()
    }
}

// Only an admitted press puts something down. It stays down until its release, which is never
// refused.
spec fn Push.tracks_what_is_down(self, after: Queue) -> Bool {
  every input: Input {
    if released_by(@event) == input {
      not after.is_down(input) and @is_admitted() == @before.is_down(input)
    } else {
      after.is_down(input)
        == (@before.is_down(input) or (@is_admitted() and pressed_by(@event) == input))
    }
  }
}

// What's down stays in the order of its presses.
spec fn Push.keeps_press_order(self, after: Queue) -> Bool {
  after.held.all()
    == if @is_admitted() and pressed_by(@taken()) is some(input) {
      @before.held.all() + [Control.of(input)]
    } else if released_by(@event) is some(input) {
      @before.held.all().filter(other => other != Control.of(input))
    } else {
      @before.held.all()
    }
}

// Positions follow even what's refused, apart from a finger's press.
spec fn Push.tracks_positions(self, after: Queue) -> Bool {
  after.pointer_position() == (pointer_in(@event) else @before.pointer_position())
    and every finger: Finger {
      if not after.is_down(:finger(finger)) {
        after.finger_position(finger) is none
      } else if @outcome is not :already_down and finger_in(@event, finger) is some(at) {
        after.finger_position(finger) == at
      } else {
        after.finger_position(finger) == @before.finger_position(finger)
      }
    }
}

// Nothing is refused without a reason. A press needs room for its release, which is its own size.
spec fn Push.refuses_only_for_a_reason(self, after: Queue) -> Bool {
  lacks_its_press = needed_by(@event) is some(input) and not @before.is_down(input)
  is_second_press = pressed_by(@taken()) is some(pressed) and @before.is_down(pressed)
  words_needed = words_for(@event) * if @is_press() { 2 } else { 1 }
  (@outcome is :not_down) == lacks_its_press
    and (@outcome is :already_down) == is_second_press
    and if @outcome is :no_room and not @follows_lost_press() {
      @before.free_words() <= after.free_words() < words_needed
    }
}

// Once a press is lost for lack of room, so is each one after it.
spec fn Push.holds_up_presses_after_a_lost_one(self, after: Queue) -> Bool {
  not (@follows_lost_press() and @is_admitted())
    and after.has_lost_press == (@before.has_lost_press or (@is_press() and @outcome is :no_room))
}

// Nothing is refused for room while a movement could be merged away. The movements that remain, up
// to one for each mover between any two clicks, still take room.
spec fn Push.merges_moves_before_refusing(self, after: Queue) -> Bool {
  if @outcome is :no_room { has_no_outdated_move(after.waiting() + [@taken()]) }
}

// Room is reserved for the releases that are owed, and for nothing else. The ring keeps its size.
spec fn Push.reserves_room_for_releases(self, after: Queue) -> Bool {
  newly_owed = if @is_press() { 1 } else if released_by(@event) is not none { -1 } else { 0 }
  change = if @is_admitted() { newly_owed * words_for(@event) } else { 0 }
  after.held.reserved == @before.held.reserved + change
    and after.backlog.ring.capacity() == @before.backlog.ring.capacity()
}

// The summary gains the event if it's refused, each event that's lost to merging, and nothing else.
spec fn Push.counts_what_is_lost(self, after: Queue) -> Bool {
  refused = if @is_admitted() { none } else { some(@taken()) }
  unmerged = @before.waiting().size + if @is_admitted() { 1 } else { 0 }
  adds_just(@before.summary(), after.summary(), refused, merged: unmerged - after.waiting().size)
}

// What the event counts as, since a key's second press is a repeat.
spec fn Push.taken(self) -> Event { @before.reading_of(@event) }

spec fn Push.is_admitted(self) -> Bool { @outcome is :queued | :merged }
spec fn Push.is_press(self) -> Bool { pressed_by(@taken()) is not none }
spec fn Push.follows_lost_press(self) -> Bool { @is_press() and @before.has_lost_press }
