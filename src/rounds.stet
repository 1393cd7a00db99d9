// Keeps what rounds captured. A round is stored once however many matches took it, and a match's
// captures are only listed when a caller asks, so that matches can share one long list.
import ./findings { Capture }
import ./span { Span }

// What one step of a round gave: a capture, or an inner part's rounds, by the index of the first.
pub type Item = capture(Capture) | rounds(Size)

// `names` has those that are written in the round's part, at any depth.
pub data Round { names: Frozen<List<Text>>, items: List<Item>, next: Size? = none }

// A round is added after those inside it and those that follow it.
pub type RoundLog { rounds: List<Round> = [] }
  claim every index, round in @rounds { round.refers_before(index) }

RoundLog is Equal

RoundLog is Shown {
  fn text(self) -> Text { @rounds.size.with_noun("round", "rounds") }
}

pub fn RoundLog.new() -> RoundLog { RoundLog {} }

internal fn RoundLog.size(self) -> Size { @rounds.size }

// Returns the round's index.
internal fn RoundLog.add(edit self, take round: Round) -> Size {
  proved require round.refers_before(@rounds.size)

  @rounds.push(round)
  @rounds.size - 1
}

internal spec fn Round.refers_before(self, count: Int) -> Bool {
  refer_before(@items, count) and if @next is some(next) { next < count }
}

pub spec fn refer_before(items: [Item], count: Int) -> Bool {
  every item in items {
    if item is :rounds(first) { first < count }
  }
}

// What a match captured, or one of its rounds, along with the rounds inside that.
pub type Captured { log: read RoundLog, items: List<Item> }
  claim refer_before(@items, @log.rounds.size)

internal fn RoundLog.captured(self, take items: List<Item>) -> Captured {
  proved require refer_before(items, @rounds.size)

  Captured { log: self, items }
}

internal fn RoundLog.captured_at(self, index: Size) -> Captured {
  proved require index < @size()

  @captured(@rounds[index].items)
}

// Returns every capture, at any depth, in source order.
pub fn Captured.all(self) -> List<Capture> {
  var captures = List<Capture>(), pending = @items.reversed()
  while pending.pop() is some(item) {
    match take item {
      :capture(capture) => captures.push(capture)
      :rounds(index) => {
        round = @log.rounds[index]
        if round.next is some(next) { pending.push(:rounds(next)) }
        pending.append(round.items.reversed())
      }
    }
  }

  captures
}

// Returns all that $name captured, in source order. That's nothing if no round reached it.
pub fn Captured.named(self, name: Str) -> List<Span> {
  @all().filter(capture => capture.name == name).map(capture => capture.span)
}

// Returns the rounds of the outermost part in here that has $name written inside it, whether or not
// they reached that name. Ask each of them again for the rounds of a deeper part.
pub fn Captured.rounds(self, name: Str) -> List<Captured> {
  from self

  var rounds = List<Captured>(), at: Size? = none
  for item in @items {
    if item is :rounds(first) and @log.rounds[first].names.has(name) { at = first }
  }

  while at is some(index) {
    rounds.push(@log.captured_at(index))
    at = @log.rounds[index].next
  }

  rounds
}
