// What a search has to find. Only claims use this. A spec function is named for the code that it
// checks, as `expected_verdict` is for `verdict`, and `is_candidate` for `candidates`.
part of search

spec fn is_by_id(records: [RecordId]) -> Bool {
  every j in 0..records.size {
    every i in 0..j { records[i].id < records[j].id }
  }
}

// Whether the filter has to be tried on this record.
spec fn Search.is_candidate(self, state: State, record: RecordId) -> Bool {
  if record.type_name != @type_name { return false }
  linked = @linked else return state.has_record(record)
  linked.leads_from(state, record.id, 0)
}

// Whether the links after the first `taken` lead from that id to the one that was asked for.
spec fn Linked.leads_from(self, state: State, id: AnyName, taken: Int) -> Bool {
  decreases @links.size - taken

  if not 0 <= taken < @links.size { return id == @id }
  :link(target) = state.at(@links[taken].in_record(id)) else return false
  @leads_from(state, target.id, taken + 1)
}

spec fn Search.expected_verdict(self, state: State, record: RecordId) -> Value {
  if @filter is some(filter) { meaning(state, record, filter) } else { :boolean(true) }
}

spec fn Search.expected_position(self, state: State, record: RecordId) -> Position {
  sort = @sort else return Position { sort_value: :blank, id: record.id }
  Position { sort_value: meaning(state, record, sort), id: record.id }
}

// What a record adds to the sum, as it would to a rollup.
spec fn Search.share(self, state: State, record: RecordId, term: Expr) -> Value {
  match @expected_verdict(state, record) {
    :error(problem) => :error(problem)
    :boolean(true) => meaning(state, record, term)
    else => :blank
  }
}

// Whether the record matches, and comes after `from`.
spec fn Search.is_match_after(self, state: State, record: RecordId, from: Position?) -> Bool {
  @expected_verdict(state, record) is :boolean(true)
    and if from is some(last) {
      @direction.puts_before(last, @expected_position(state, record))
    }
}

// Whether `page` has the first `wanted` of the matches after `from`, in order, and no others.
spec fn Search.are_first_matches(
  self,
  state: State,
  records: [RecordId],
  from: Position?,
  wanted: Int,
  page: [Position],
) -> Bool {
  @direction.is_sorted(page)
    and page.size <= wanted
    and (every position in page {
      any record in records {
        @is_match_after(state, record, from) and position == @expected_position(state, record)
      }
    })
    and every record in records {
      if @is_match_after(state, record, from) {
        @direction.has_its_turn(@expected_position(state, record), page, wanted)
      }
    }
}

// Say that a page shows its first `shown` positions, and the next goes on from the last of those.
// Then a match stops being ahead just when it's shown, and is never ahead again. Only its position
// decides that, so edits to other records can't make it come twice, or be skipped.
pub proof fn each_match_comes_once(
  search: Search,
  state: State,
  records: [RecordId],
  from: Position?,
  wanted: Int,
  page: [Position],
  shown: Int,
  record: RecordId,
) {
  require search.are_first_matches(state, records, from, wanted, page), records.has(record)
  require 1 <= shown <= page.size

  spec was_ahead = search.is_match_after(state, record, from)
  spec is_still_ahead = search.is_match_after(state, record, page[shown - 1])
  claim if was_ahead {
    page[..shown].has(search.expected_position(state, record)) != is_still_ahead
  }

  claim if is_still_ahead { was_ahead }
}
