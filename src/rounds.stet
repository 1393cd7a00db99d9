// Keeps what rounds captured. A round is stored once however many matches took it, and a match's
// captures are only listed when a caller asks, so that matches can share one long list.
import ./findings { Capture }
import ./span { Span }

// What one step of a round gave: a capture, or an inner part's rounds, by the index of the first.
pub type Item = capture(Capture) | rounds(Size)

// `names` has those that are written in the round's part, at any depth.
pub data Round { names: Frozen<List<Text>>, items: List<Item>, next: Size? = none }

// A round is added after those inside it and those that follow it.
pub type RoundLog { rounds: List<Round> = [] }
  claim every index, round in @rounds { round.refers_before(index) }

RoundLog is Equal

RoundLog is Shown {
  fn text(self) -> Text { @rounds.size.with_noun("round", "rounds") }
}

pub fn RoundLog.new() -> RoundLog { RoundLog {} }

internal fn RoundLog.size(self) -> Size { @rounds.size }

// Returns the round's index.
internal fn RoundLog.add(edit self, take round: Round) -> Size {
  proved require round.refers_before(@size())
  claim result == (old self).size()
    and @size() == result + 1
    and @is_last(result) == (old round.next is none)
    and @extends(old self)
  claim @captures_from(result)
    == (old self).captures_in((old round).items) + (old self).captures_after(old round)

  @rounds.push(round)
  @rounds.size - 1
}

internal spec fn Round.refers_before(self, count: Int) -> Bool {
  refer_before(@items, count) and if @next is some(next) { next < count }
}

pub spec fn refer_before(items: [Item], count: Int) -> Bool {
  every item in items {
    if item is :rounds(first) { first < count }
  }
}

// What a match captured, or one of its rounds, along with the rounds inside that.
pub type Captured { log: read RoundLog, items: List<Item> }
  claim refer_before(@items, @log.rounds.size)

internal fn RoundLog.captured(self, take items: List<Item>) -> Captured {
  proved require refer_before(items, @size())

  claim result.listed() == in_source_order(@captures_in(old items))

  Captured { log: self, items }
}

internal fn RoundLog.captured_at(self, index: Size) -> Captured {
  proved require index < @size()

  claim if @is_last(index) { result.listed() == in_source_order(@captures_from(index)) }

  proof expand_ignores_later(@rounds, index, @rounds[index].items)
  @captured(@rounds[index].items)
}

// Returns every capture, at any depth, in source order. A named part comes before the captures that
// lie inside it.
pub fn Captured.all(self) -> List<Capture> {
  spec rounds = @log.rounds
  claim result == @listed()

  // This works from the last capture to the first.
  var captures = List<Capture>(), pending = copy @items
  spec var done: [Capture] = []
  while not pending.is_empty() {
    decreases weight(rounds, pending)
    invariant expand(rounds, pending) + done == expand(rounds, @items)
    invariant captures.reversed() == in_source_order(done)

    match take pending.remove(pending.size - 1) {
      :capture(capture) => {
        spec done = [capture] + done
        add_earlier(edit captures, capture)
      }
      :rounds(index) => {
        round = @log.rounds[index]
        proof expand_joins(rounds, pending, round.items + round.rest())
        proof expand_ignores_later(rounds, index, round.items + round.rest())
        pending.extend(round.items)
        if round.next is some(next) { pending.push(:rounds(next)) }
      }
    }
  }

  captures.reverse()
  captures
}

// Adds a capture to a list that runs from last to first. It goes at the end, unless it's a part's
// and its first round began with empty captures. Those lie just after the token before the part,
// so any space there puts them ahead of it.
fn add_earlier(edit captures: List<Capture>, take capture: Capture) {
  claim captures.reversed() == placed(old capture, (old captures).reversed())

  var at = captures.size
  while at > 0 and captures[at - 1].span.start < capture.span.start { at -= 1 }
  captures.insert(at, capture)
}

// Returns all that $name captured, in source order. That's nothing if no round reached it.
pub fn Captured.named(self, name: Str) -> List<Span> {
  claim result == @listed().filter(capture => capture.name == name).map(capture => capture.span)

  @all().filter(capture => capture.name == name).map(capture => capture.span)
}

// Returns the rounds of the outermost part in here that has $name written inside it, whether or not
// they reached that name. Ask each of them again for the rounds of a deeper part.
pub fn Captured.rounds(self, name: Str) -> List<Captured> {
  from self

  var rounds = List<Captured>(), at: Size? = none
  for item in @items {
    if item is :rounds(first) and @log.rounds[first].names.has(name) { at = first }
  }

  while at is some(index) {
    decreases if at is some(left) { left + 1 } else { 0 }

    rounds.push(@log.captured_at(index))
    at = @log.rounds[index].next
  }

  rounds
}

// The rest of this file says what the log means, for the claims to use.
pub spec fn Captured.listed(self) -> [Capture] { in_source_order(@log.captures_in(@items)) }

// Sorts captures by where they start. Those that start together stay in the order that they had.
pub spec fn in_source_order(captures: [Capture]) -> [Capture] {
  decreases captures.size
  claim result.size == captures.size and every capture in result { captures.has(capture) }

  first = captures.first() else return []
  placed(first, in_source_order(captures[1..]))
}

spec fn placed(capture: Capture, later: [Capture]) -> [Capture] {
  at = later.find_where(other => other.span.start >= capture.span.start) else later.size
  later[..at] + [capture] + later[at..]
}

internal spec fn RoundLog.captures_in(self, items: [Item]) -> [Capture] { expand(@rounds, items) }

// The captures of a round and of those that follow it.
pub spec fn RoundLog.captures_from(self, index: Int) -> [Capture] {
  round = @rounds.get(index) else return []
  expand(@rounds[..index], round.items + round.rest())
}

internal spec fn RoundLog.captures_after(self, round: Round) -> [Capture] {
  if round.next is some(next) { @captures_from(next) } else { [] }
}

pub spec fn RoundLog.is_last(self, index: Int) -> Bool {
  @rounds.get(index) is some(round) and round.next is none
}

// Whether this log has all of an earlier one's rounds, with the same meanings.
pub spec fn RoundLog.extends(self, earlier: RoundLog) -> Bool {
  earlier.size() <= @size() and every index in 0..earlier.size() {
    @captures_from(index) == earlier.captures_from(index)
      and @is_last(index) == earlier.is_last(index)
  }
}

spec fn Round.rest(self) -> [Item] {
  if @next is some(next) { [Item.rounds(next)] } else { [] }
}

spec fn expand(rounds: [Round], items: [Item]) -> [Capture] {
  decreases (rounds.size, items.size)

  last = items.last() else return []
  earlier = expand(rounds, items[..items.size - 1])
  match last {
    :capture(capture) => earlier + [capture]
    :rounds(index) => {
      round = rounds.get(index) else return earlier
      earlier + expand(rounds[..index], round.items + round.rest())
    }
  }
}

// How many items `expand` goes through.
spec fn weight(rounds: [Round], items: [Item]) -> Int {
  decreases (rounds.size, items.size)
  claim result >= 0

  last = items.last() else return 0
  earlier = 1 + weight(rounds, items[..items.size - 1])
  :rounds(index) = last else return earlier
  round = rounds.get(index) else return earlier
  earlier + weight(rounds[..index], round.items + round.rest())
}

proof fn expand_joins(rounds: [Round], front: [Item], back: [Item]) {
  decreases back.size
  claim expand(rounds, front + back) == expand(rounds, front) + expand(rounds, back)
  claim weight(rounds, front + back) == weight(rounds, front) + weight(rounds, back)

  if back.is_empty() { return }
  expand_joins(rounds, front, back[..back.size - 1])
}

proof fn expand_ignores_later(rounds: [Round], count: Int, items: [Item]) {
  require 0 <= count <= rounds.size, refer_before(items, count)
  decreases items.size
  claim expand(rounds[..count], items) == expand(rounds, items)
  claim weight(rounds[..count], items) == weight(rounds, items)

  last = items.last() else return
  expand_ignores_later(rounds, count, items[..items.size - 1])
  if last is :rounds(index) { prove rounds[..count][..index] == rounds[..index] }
}

internal proof fn RoundLog.push_adds_captures(self, items: [Item], item: Item) {
  claim @captures_in(items + [item])
    == @captures_in(items) + match item {
      :capture(capture) => [capture]
      :rounds(first) => @captures_from(first)
    }
}

internal proof fn RoundLog.captures_are_themselves(self, items: [Item], captures: [Capture]) {
  require items.size == captures.size, every at, item in items { item == :capture(captures[at]) }
  decreases items.size
  claim @captures_in(items) == captures

  if not items.is_empty() {
    @captures_are_themselves(items[..items.size - 1], captures[..items.size - 1])
  }
}
