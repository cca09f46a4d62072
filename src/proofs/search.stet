// What a search has to find. Only claims use this.
part of search

spec fn is_by_id(records: [RecordId]) -> Bool {
  every j in 0..records.size {
    every i in 0..j { records[i].id < records[j].id }
  }
}

// Whether the filter has to be tried on this record.
spec fn Search.keeps(self, state: State, record: RecordId) -> Bool {
  if record.type_name != @type_name { return false }
  linked = @linked else return state.has_record(record)
  linked.leads_from(state, record.id, 0)
}

// Whether the links after the first `taken` lead from that id to the one that was asked for.
spec fn Linked.leads_from(self, state: State, id: AnyName, taken: Int) -> Bool {
  decreases @links.size - taken

  if not 0 <= taken < @links.size { return id == @id }
  :link(target) = state.at(@links[taken].in_record(id)) else return false
  @leads_from(state, target.id, taken + 1)
}

spec fn Search.outcome(self, state: State, record: RecordId) -> Value {
  if @filter is some(filter) { meaning(state, record, filter) } else { :boolean(true) }
}

spec fn Search.place(self, state: State, record: RecordId) -> Position {
  sort = @sort else return Position { sort_value: :blank, id: record.id }
  Position { sort_value: meaning(state, record, sort), id: record.id }
}

// What a record adds to the sum, as it would to a rollup.
spec fn Search.share(self, state: State, record: RecordId, term: Expr) -> Value {
  match @outcome(state, record) {
    :error(problem) => :error(problem)
    :boolean(true) => meaning(state, record, term)
    else => :blank
  }
}

// Whether the record matches, and comes after `from`.
spec fn Search.is_due(self, state: State, record: RecordId, from: Position?) -> Bool {
  @outcome(state, record) is :boolean(true)
    and if from is some(last) { @direction.puts_before(last, @place(state, record)) }
}

// Whether `page` has the first `wanted` of the records that are due, in order, and no others.
spec fn Search.is_page(
  self,
  state: State,
  records: [RecordId],
  from: Position?,
  wanted: Int,
  page: [Position],
) -> Bool {
  @direction.is_sorted(page)
    and page.size <= wanted
    and (every position in page {
      any record in records {
        @is_due(state, record, from) and position == @place(state, record)
      }
    })
    and every record in records {
      if @is_due(state, record, from) {
        @direction.has_its_turn(@place(state, record), page, wanted)
      }
    }
}

// Say that a page shows its first `shown` positions, and the next goes on from the last of those.
// Then a match stops being due just when it's shown, and is never due again. Only its place decides
// that, so edits to other records can't make it come twice, or be skipped.
pub proof fn each_match_comes_once(
  search: Search,
  state: State,
  records: [RecordId],
  from: Position?,
  wanted: Int,
  page: [Position],
  shown: Int,
  record: RecordId,
) {
  require search.is_page(state, records, from, wanted, page), records.has(record)
  require 1 <= shown <= page.size

  spec was_due = search.is_due(state, record, from)
  spec is_still_due = search.is_due(state, record, page[shown - 1])
  claim if was_due {
    page[..shown].has(search.place(state, record)) != is_still_due
  }

  claim if is_still_due { was_due }
}
