// What it means for a list of changes to be right. Only claims use this.
import ./names { FieldId, Place }
import ./state { Change, State }

// Whether `changes` has each value that differs between the two states, once, and nothing else.
pub spec fn lists_exactly(changes: [Change], before: State, after: State) -> Bool {
  (every change in changes {
    change.was == before.at(change.place())
      and change.now == after.at(change.place())
      and change.was != change.now
  })
    and (every place: Place {
      before.at(place) == after.at(place) or any change in changes { change.place() == place }
    })
    and (every i in 0..changes.size {
      every j in 0..i { changes[i].place() != changes[j].place() }
    })
}

// Whether `changes` has each value of that field which differs between the two states.
pub spec fn covers(changes: [Change], field: FieldId, before: State, after: State) -> Bool {
  every place: Place {
    if place.field_id() == field and before.at(place) != after.at(place) {
      any change in changes {
        change.place() == place and change.was == before.at(place) and change.now == after.at(place)
      }
    }
  }
}

// The same for every field.
pub spec fn covers_all(changed: Map<FieldId, List<Change>>, before: State, after: State) -> Bool {
  every field: FieldId { covers(changed.get(field) else [], field, before, after) }
}

// Two lists in a row make one, if no value changes in both.
pub proof fn lists_join(
  earlier: [Change],
  later: [Change],
  before: State,
  between: State,
  after: State,
) {
  require lists_exactly(earlier, before, between), lists_exactly(later, between, after)
  require every change in later { before.at(change.place()) == between.at(change.place()) }
  claim lists_exactly(earlier + later, before, after)
}
