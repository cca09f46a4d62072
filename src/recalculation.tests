// Compares the real State with the model after each random step.
import random
import ./model { Sheet, Spot, Term }
import ./model_functions { Datum, functions }
import ./model_pair { Pair, Taken }
import ./shop { in_model }
import ./problem { Problem }

const steps = 150

fn compare(pair: Pair, before: Sheet, taken: Taken) {
  after = pair.model.recalculated()
  var stored = Map<Spot, Datum>(), editors = Map<Spot, Text>()
  for ((type_name, field, id), cell) in pair.state.cells.all().to_list() {
    spot: Spot = ("{type_name} {id}", field)
    if cell.entry is some(entry) { editors[spot] = entry.by }

    // A blank is only stored to say who cleared it.
    if cell.value is :blank {
      expect editors.has(spot)
    } else {
      stored[spot] = in_model(cell.value)
    }
  }

  expect stored == after.values and editors == pair.model.editors

  var expected = Map<Spot, (Datum, Datum)>()
  for (record, field) in before.values.keys() + after.values.keys() {
    (was, now) = (before.at(record, field), after.at(record, field))
    if was != now { expected[(record, field)] = (was, now) }
  }

  reported = Map.of(taken.outcome.changes, change => {
    spot: Spot = ("{change.record.type_name} {change.record.id}", change.field)
    (spot, (in_model(change.was), in_model(change.now)))
  })

  expect reported == expected and taken.outcome.changes.size == expected.size

  var needed = 0
  for field, term in pair.model.formulas {
    needed += after.of_type(field[..1]).count(record => {
      is_new = not before.records.has(record) or taken.redefined == field
      is_new or after.is_touched(before, record, term)
    })
  }

  expect taken.outcome.recomputed == needed
}

test "values, their editors, changes, work and refusals all match a full recalculation" (
  seed: u64,
) {
  set_time_limit(120s)
  var rng = random.new(seed), pair = Pair()
  for _ in 0..steps {
    if rng.below(15) == 0 { pair.delete_field(edit rng) }
    before = pair.model.recalculated()
    taken = pair.step(edit rng) else continue
    compare(pair, before, taken)
  }
}

// Adds a word for each function and each sort of rollup that the term has.
fn note_forms(term: Term, edit seen: Set<Text>) {
  match term {
    :call(function, operands) => {
      seen.add("{function}")
      for operand in operands { note_forms(operand, edit seen) }
    }
    :rollup(_, link, filter, amount) => {
      verb = if amount is none { "count" } else { "sum" }
      seen.add("{if filter is none { "whole" } else { "filtered" }} {verb}")
      seen.add("rollup by {link}")
    }
    else => {}
  }
}

// The test above would still pass if the draws were nearly all refused, or left something out.
test "the random steps reach every function, rollup and error, and delete records" {
  set_time_limit(120s)
  var seen = Set<Text>(), deletions = 0, joint_deletions = 0
  for seed in 0..40 {
    var rng = random.new(u64(seed)), pair = Pair()
    for _ in 0..steps {
      records = pair.model.entered.records.size
      taken = pair.step(edit rng) else continue
      if pair.model.entered.records.size < records { deletions += 1 }
      if pair.model.entered.records.size < records - 1 { joint_deletions += 1 }
      if taken.redefined is some(field) { note_forms(pair.model.formulas[field], edit seen) }
      for change in taken.outcome.changes {
        if change.now is :error(problem) { seen.add(problem.name) }
      }
    }
  }

  wanted = functions.map(function => "{function}")
    + Problem.all.map(problem => "{problem.name}")
    + ["whole sum", "filtered sum", "whole count", "filtered count"]
    + ["rollup by to_a", "rollup by also_a"]
  expect wanted.filter(word => not seen.has(word)) == []
  expect deletions >= 80
  expect joint_deletions >= 20
}
