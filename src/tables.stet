// Remembers where holes and parts end, so that attempts which share a long stretch of the source
// don't each go over it.
part of matcher

// A part's number, and a position among the tokens.
data Place { level: Size, start: Size }

type Tables {
  // For each part, and each of its steps that's a hole, where that ends from each position.
  hole_ends: List<List<List<Size>>>,

  // For each part, what it does at the positions where it has been tried.
  outcomes: List<Map<Size, Outcome>>,
}

// Either all the rounds that a part takes from a position, with the first one's index in the log,
// or why it takes none. What a list does from its second round on is the outcome at that round's
// start, so lists share their tails.
type Outcome = taken(Progress, Size) | dropped(Failure)

fn Pattern.new_tables(self, source: Str, outline: Outline) -> Tables {
  proved require are_tokens_of(outline.tokens, source)

  Tables {
    hole_ends: @parts.map(each => hole_tables(each.steps, source, outline)),
    outcomes: @parts.map(_ => Map<Size, Outcome>()),
  }
}

fn hole_tables(steps: [pattern.Step], source: Str, outline: Outline) -> List<List<Size>> {
  proved require are_tokens_of(outline.tokens, source)

  steps.map(step => if step.action is :hole(stops) { outline.hole_ends(stops, source) } else { [] })
}

fn Tables.outcome(self, level: Size, start: Size) -> Outcome {
  @outcomes[level].get(start) else never
}

// Works out a part's outcome at a place, and first any others that it depends on.
fn Pattern.settle(
  self,
  source: Str,
  tokens: [Token],
  edit tables: Tables,
  edit log: RoundLog,
  first: Place,
) {
  proved require are_tokens_of(tokens, source)

  var pending: List<Place> = [first], marks = List<Size>()
  while pending.last() is some(place) {
    match @try_round(source, tokens, tables, edit log, place, edit marks) {
      :needs(missing) => pending.push(missing)
      :known(outcome) => {
        tables.outcomes[place.level][place.start] = outcome
        _ = pending.pop()
      }
    }
  }
}

type Trial = known(Outcome) | needs(Place)

fn Pattern.try_round(
  self,
  source: Str,
  tokens: [Token],
  tables: Tables,
  edit log: RoundLog,
  place: Place,
  edit marks: List<Size>,
) -> Trial {
  proved require are_tokens_of(tokens, source)

  Place { level, start } = place
  marks.clear()
  marks.push(start)
  if @attempt(source, tokens, tables, level, edit marks) is some(missing) { return :needs(missing) }
  if marks.size <= @parts[level].steps.size {
    return :known(:dropped(@failure(source, tokens, tables, level, marks)))
  }

  var progress = @progress(source, tokens, tables, level, marks), next: Size? = none
  end = progress.at
  if end == start {
    return :known(:dropped(Failure { progress: Progress { at: start }, lacked: none }))
  }

  if next_start(@parts[level], source, tokens, end) is some(at) {
    later = tables.outcomes[level].get(at) else return :needs(Place { level, start: at })
    if later is :taken(rest, index) {
      separator = Progress { at, has_spelled_out: at > end }
      progress = progress.then(separator).then(rest)
      next = index
    }
  }

  :known(:taken(progress, log.add(Round { ..@round_at(tokens, tables, level, marks), next })))
}

// Where another round could start, if one has ended at `end`.
fn next_start(repeated: Part, source: Str, tokens: [Token], end: Size) -> Size? {
  proved require are_tokens_of(tokens, source)
  claim result == after_separator(repeated, source, tokens, end)

  if repeated.repeat is :optional { return none }
  separator = repeated.separator else return end
  if separator.accepts(try tokens.get(end), source) { end + 1 } else { none }
}
