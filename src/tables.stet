// Remembers where holes and parts end, so that attempts which share a long stretch of the source
// don't each go over it.
part of matcher

// A part, and a position among the tokens.
data Place { part_id: Size, start: Size }

type Tables {
  // For each part, and each of its steps that's a hole, where that ends from each position.
  hole_ends: List<List<List<Size>>>,

  // For each part, what it does at the positions where it has been tried.
  outcomes: List<Map<Size, Outcome>>,
}

// Either all the rounds that a part takes from a position, with the first one's index in the log,
// or why it takes none. What a list does from its second round on is the outcome at that round's
// start, so lists share their tails.
type Outcome = taken(Progress, Size) | dropped(Failure)

fn Pattern.new_tables(self, source: Str, outline: Outline) -> Tables {
  proved require are_tokens_of(outline.tokens, source)
  claim @are_tables(result, source, outline.tokens)
  claim every known in result.outcomes { known.is_empty() }

  Tables {
    hole_ends: @parts.map(each => hole_tables(each.steps, source, outline)),
    outcomes: @parts.map(_ => Map<Size, Outcome>()),
  }
}

fn hole_tables(steps: [Step], source: Str, outline: Outline) -> List<List<Size>> {
  proved require are_tokens_of(outline.tokens, source)
  claim are_hole_tables(result, steps, source, outline.tokens)

  steps.map(step => if step.action is :hole(stops) { outline.hole_ends(stops, source) } else { [] })
}

fn Tables.outcome(self, part_id: Size, start: Size) -> Outcome {
  proved require @has(part_id, start)

  @outcomes[part_id].get(start) else never
}

// Works out a part's outcome at a place, and first any others that it depends on.
fn Pattern.settle(
  self,
  source: Str,
  tokens: [Token],
  edit tables: Tables,
  edit log: RoundLog,
  first: Place,
) {
  proved require are_tokens_of(tokens, source) and @are_tables(tables, source, tokens)
  proved require @are_logged(tables.outcomes, log, source, tokens)
    and @is_unsettled(first, tables, tokens)
  claim @are_tables(tables, source, tokens) and @are_logged(tables.outcomes, log, source, tokens)
  claim log.extends(old log) and tables.extends(old tables)
  claim count_unsettled(tables.outcomes, tokens) < count_unsettled(old tables.outcomes, tokens)

  var pending: List<Place> = [first], marks = List<Size>()
  while pending.last() is some(place) {
    // Each pass settles a place, or moves to one that's deeper in the pattern or later in the
    // source.
    decreases (
      count_unsettled(tables.outcomes, tokens),
      pending.last()?.part_id else 0,
      tokens.size - (pending.last()?.start else 0),
    )
    invariant @are_tables(tables, source, tokens)
      and @are_logged(tables.outcomes, log, source, tokens)
    invariant log.extends(old log) and tables.extends(old tables)
    invariant count_unsettled(tables.outcomes, tokens) + (if pending.is_empty() { 1 } else { 0 })
      <= count_unsettled(old tables.outcomes, tokens)
    invariant every each in pending { @is_unsettled(each, tables, tokens) }
    invariant every j in 0..pending.size {
      every i in 0..j { pending[i].may_need(pending[j]) }
    }

    match @try_round(source, tokens, tables, edit log, place, edit marks) {
      :needs(missing) => pending.push(missing)
      :known(outcome) => {
        tables.set(place, outcome, tokens)
        _ = pending.pop()
      }
    }
  }
}

fn Tables.set(edit self, place: Place, outcome: Outcome, tokens: [Token]) {
  proved require place.part_id < @outcomes.size
    and place.start <= tokens.size
    and not @has(place.part_id, place.start)
  proved require every known in @outcomes {
    every at, _ in known { at <= tokens.size }
  }

  claim @outcomes.size == old @outcomes.size and identical(@hole_ends, old @hole_ends)
  claim every part_id, known in @outcomes {
    every at: Size {
      known.get(at)
        == if part_id == place.part_id and at == place.start {
          some(outcome)
        } else {
          (old @outcomes)[part_id].get(at)
        }
    }
  }

  claim count_unsettled(@outcomes, tokens) < count_unsettled(old @outcomes, tokens)

  @outcomes[place.part_id][place.start] = outcome
  proof pigeonhole_in_range(@outcomes[place.part_id].keys(), at => at, 0, tokens.size + 1)
}

type Trial = known(Outcome) | needs(Place)

fn Pattern.try_round(
  self,
  source: Str,
  tokens: [Token],
  tables: Tables,
  edit log: RoundLog,
  place: Place,
  edit marks: List<Size>,
) -> Trial {
  proved require are_tokens_of(tokens, source) and @are_tables(tables, source, tokens)
  proved require @are_logged(tables.outcomes, log, source, tokens)
    and @is_unsettled(place, tables, tokens)
  claim log.extends(old log)
  claim match result {
    :known(outcome) => @is_outcome(outcome, source, tokens, place.part_id, place.start)
      and @is_outcome_logged(outcome, log, source, tokens, place.part_id, place.start)
    :needs(missing) => place.may_need(missing) and @is_unsettled(missing, tables, tokens)
  }

  Place { part_id, start } = place
  marks.clear()
  marks.push(start)
  if @attempt(source, tokens, tables, part_id, edit marks) is some(missing) {
    return :needs(missing)
  }

  if marks.size <= @parts[part_id].steps.size {
    proof @failed_step_drops_round(source, tokens, part_id, start, marks.size)
    return :known(:dropped(@failure(source, tokens, tables, part_id, marks)))
  }

  var progress = @progress(source, tokens, tables, part_id, marks), next: Size? = none
  end = progress.at
  if end == start {
    return :known(:dropped(Failure { progress: Progress { at: start }, lacked: none }))
  }

  if next_start(@parts[part_id], source, tokens, end) is some(at) {
    later = tables.outcomes[part_id].get(at) else return :needs(Place { part_id, start: at })
    if later is :taken(rest, index) {
      separator = Progress { at, has_spelled_out: at > end }
      progress = progress.then(separator).then(rest)
      next = index
    }
  }

  :known(:taken(progress, @record(source, tokens, tables, edit log, part_id, marks, next)))
}

// Where another round could start, if one has ended at `end`.
fn next_start(repeated: Part, source: Str, tokens: [Token], end: Size) -> Size? {
  proved require are_tokens_of(tokens, source)
  claim result == after_separator(repeated, source, tokens, end)

  if repeated.repeat is :optional { return none }
  separator = repeated.separator else return end
  if separator.accepts(try tokens.get(end), source) { end + 1 } else { none }
}

spec fn Pattern.are_tables(self, tables: Tables, source: Str, tokens: [Token]) -> Bool {
  tables.hole_ends.size == @parts.size
    and tables.outcomes.size == @parts.size
    and (every part_id, each in @parts {
      are_hole_tables(tables.hole_ends[part_id], each.steps, source, tokens)
    })
    and every part_id, known in tables.outcomes {
      every start, outcome in known { @is_outcome(outcome, source, tokens, part_id, start) }
    }
}

spec fn are_hole_tables(tables: [List<Size>], steps: [Step], source: Str, tokens: [Token]) -> Bool {
  tables.size == steps.size and every index, step in steps {
    if step.action is :hole(stops) {
      tables[index].size == tokens.size + 1
        and every at, end in tables[index] { end == hole_end(tokens, at, stops, source) }
    }
  }
}

spec fn Pattern.is_outcome(
  self,
  outcome: Outcome,
  source: Str,
  tokens: [Token],
  part_id: Int,
  start: Int,
) -> Bool {
  end = @rounds_end(source, tokens, part_id, start)
  start <= tokens.size and match outcome {
    :taken(progress, _) => end is some(at)
      and at == progress.at
      and at <= tokens.size
      and progress.is_blocked_only_by_bracket(tokens)
    :dropped(failure) => end is none and @is_failure(failure, tokens, start)
  }
}

spec fn Pattern.are_logged(
  self,
  outcomes: [Map<Size, Outcome>],
  log: RoundLog,
  source: Str,
  tokens: [Token],
) -> Bool {
  every part_id, known in outcomes {
    every start, outcome in known {
      @is_outcome_logged(outcome, log, source, tokens, part_id, start)
    }
  }
}

spec fn Pattern.is_outcome_logged(
  self,
  outcome: Outcome,
  log: RoundLog,
  source: Str,
  tokens: [Token],
  part_id: Int,
  start: Int,
) -> Bool {
  :taken(_, first) = outcome else return true
  first < log.size()
    and log.captures_from(first) == @captures_in_rounds(source, tokens, part_id, start)
}

spec fn Tables.has(self, part_id: Int, start: Size) -> Bool {
  @outcomes.get(part_id) is some(known) and known.has(start)
}

spec fn Tables.extends(self, earlier: Tables) -> Bool {
  every part_id, known in earlier.outcomes {
    every start, _ in known { @has(part_id, start) }
  }
}

spec fn Pattern.is_unsettled(self, place: Place, tables: Tables, tokens: [Token]) -> Bool {
  place.part_id < @whole()
    and 0 < place.start <= tokens.size
    and not tables.has(place.part_id, place.start)
}

spec fn Place.may_need(self, other: Place) -> Bool {
  other.part_id < @part_id or (other.part_id == @part_id and other.start > @start)
}

spec fn count_unsettled(outcomes: [Map<Size, Outcome>], tokens: [Token]) -> Int {
  claim result >= 0

  outcomes.sum(known => max(tokens.size + 1 - known.size, 0))
}
