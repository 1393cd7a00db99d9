// Remembers where holes and parts end, so that attempts which share a long stretch of the source
// don't each go over it.
part of matcher

// A part's number, and a position among the tokens.
data Place { level: Size, start: Size }

type Tables {
  // For each part, and each of its steps that's a hole, where that ends from each position.
  hole_ends: List<List<List<Size>>>,

  // For each part, what it does at the positions where it has been tried.
  outcomes: List<Map<Size, Outcome>>,
}

data Outcome { progress: Progress }

fn Pattern.new_tables(self, source: Str, outline: Outline) -> Tables {
  proved require are_tokens_of(outline.tokens, source)

  Tables {
    hole_ends: @parts.map(each => hole_tables(each.steps, source, outline)),
    outcomes: @parts.map(_ => Map<Size, Outcome>()),
  }
}

fn hole_tables(steps: [pattern.Step], source: Str, outline: Outline) -> List<List<Size>> {
  proved require are_tokens_of(outline.tokens, source)

  steps.map(step => if step.action is :hole(stops) { outline.hole_ends(stops, source) } else { [] })
}

fn Tables.outcome(self, level: Size, start: Size) -> Outcome {
  @outcomes[level].get(start) else never
}

// Works out a part's outcome at a place, and first any others that it depends on.
fn Pattern.settle(self, source: Str, tokens: [Token], edit tables: Tables, first: Place) {
  proved require are_tokens_of(tokens, source)

  var pending: List<Place> = [first], marks = List<Size>()
  while pending.last() is some(place) {
    if @attempt(source, tokens, tables, place, edit marks) is some(missing) {
      pending.push(missing)
      continue
    }

    is_taken = marks.size > @parts[place.level].steps.size and marks[marks.size - 1] > place.start
    progress = if is_taken {
      @progress(source, tokens, tables, place.level, marks)
    } else {
      Progress { at: place.start }
    }

    tables.outcomes[place.level][place.start] = Outcome { progress }
    _ = pending.pop()
  }
}
