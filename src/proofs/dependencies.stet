// Why a formula's value can only change if one of its reads meets a change.
part of dependencies

// A Read, whose route may be of any length.
spec data Need { route: [Hop], field: FieldId, is_membership: Bool }

spec fn Read.need(self) -> Need {
  Need { route: @route, field: @field, is_membership: @is_membership }
}

spec fn Need.is_value_of(self, route: [Hop], field: FieldId) -> Bool {
  @route == route and @field == field and not @is_membership
}

// Whether this is one of the reads of `expr`, which is for the records that `route` leads to.
spec fn needs(fields: Fields, type_name: AnyName, route: [Hop], expr: Expr, need: Need) -> Bool {
  claim if result { route.is_prefix_of(need.route) }

  match expr.form {
    :literal(_) => false
    :path(path) => path_needs(fields, type_name, route, path, 0, need)
    :apply(_, operands) => any operand in operands {
      needs(fields, type_name, route, operand, need)
    }
    :rollup(rollup) => {
      (child_type, hops) = (rollup.link.type_name, route + [Hop.down(rollup.link)])
      (need.route == route and need.field == rollup.link and need.is_membership)
        or (rollup.filter is some(filter) and needs(fields, child_type, hops, filter, need))
        or (rollup.term is some(term) and needs(fields, child_type, hops, term, need))
    }
  }
}

// The same for what's left of a path after `taken` links. One that goes through a field which isn't
// a link might come to read anything.
spec fn path_needs(
  fields: Fields,
  type_name: AnyName,
  route: [Hop],
  path: FieldPath,
  taken: Int,
  need: Need,
) -> Bool {
  decreases path.links.size - taken
  claim if result { route.is_prefix_of(need.route) }

  if not 0 <= taken < path.links.size {
    return need.is_value_of(route, FieldId { type_name, name: path.field })
  }

  link = FieldId { type_name, name: path.links[taken] }
  target = target_of(fields, link) else return route.is_prefix_of(need.route)
  need.is_value_of(route, link)
    or path_needs(fields, target, route + [Hop.up(link)], path, taken + 1, need)
}

// Whether the read finds no difference between the states, when it goes on from `record` with
// `taken` hops behind it.
spec fn is_quiet(before: State, after: State, record: RecordId, need: Need, taken: Int) -> Bool {
  decreases need.route.size - taken

  if 0 <= taken < need.route.size {
    return every next: RecordId {
      if leads(after, record, need.route[taken], next) {
        is_quiet(before, after, next, need, taken + 1)
      }
    }
  }

  if need.is_membership {
    every child: RecordId {
      before.is_child(child, record.id, need.field) == after.is_child(child, record.id, need.field)
    }
  } else {
    before.at(need.field.in_record(record.id)) == after.at(need.field.in_record(record.id))
  }
}

spec fn leads(state: State, from: RecordId, hop: Hop, to: RecordId) -> Bool {
  match hop {
    :up(link) => state.at(link.in_record(from.id)) is :link(target) and target == to
    :down(link) => state.is_child(to, from.id, link)
  }
}

proof fn quiet_reads_keep_value(
  before: State,
  after: State,
  record: RecordId,
  route: [Hop],
  expr: Expr,
) {
  require after.values_belong()
  require every need: Need {
    if needs(after.fields, record.type_name, route, expr, need) {
      is_quiet(before, after, record, need, route.size)
    }
  }

  claim meaning(before, record, expr) == meaning(after, record, expr)

  match expr.form {
    :literal(_) => {}
    :path(path) => quiet_reads_keep_path(before, after, record, route, path, 0)
    :apply(_, operands) => {
      prove every operand in operands {
        meaning(before, record, operand) == meaning(after, record, operand)
      } by {
        quiet_reads_keep_value(before, after, record, route, operand)
      }
    }
    :rollup(rollup) => {
      // The rollup has the same records, and each of them has the same share.
      membership = Need { route, field: rollup.link, is_membership: true }
      prove is_quiet(before, after, record, membership, route.size)
      children = after.linked(record.id, rollup.link)
      same_members_sorted(before.linked(record.id, rollup.link), children, (a, b) => a.id < b.id)
      hops = route + [Hop.down(rollup.link)]
      prove every child in children {
        share(before, child, rollup) == share(after, child, rollup)
      } by {
        if rollup.filter is some(filter) {
          quiet_reads_keep_value(before, after, child, hops, filter)
        }

        if rollup.term is some(term) { quiet_reads_keep_value(before, after, child, hops, term) }
      }
    }
  }
}

proof fn quiet_reads_keep_path(
  before: State,
  after: State,
  record: RecordId,
  route: [Hop],
  path: FieldPath,
  taken: Int,
) {
  require after.values_belong(), 0 <= taken <= path.links.size
  require every need: Need {
    if path_needs(after.fields, record.type_name, route, path, taken, need) {
      is_quiet(before, after, record, need, route.size)
    }
  }

  decreases path.links.size - taken
  claim at_end(before, record, path, taken) == at_end(after, record, path, taken)

  name = if taken < path.links.size { path.links[taken] } else { path.field }
  field = FieldId { type_name: record.type_name, name }
  first = Need { route, field, is_membership: false }
  prove path_needs(after.fields, record.type_name, route, path, taken, first)
  prove is_quiet(before, after, record, first, route.size)
  if taken < path.links.size and after.at(field.in_record(record.id)) is :link(target) {
    hops = route + [Hop.up(field)]
    prove leads(after, record, Hop.up(field), target)
    prove every need: Need {
      if path_needs(after.fields, target.type_name, hops, path, taken + 1, need) {
        is_quiet(before, after, target, need, hops.size)
      }
    } by {
      prove path_needs(after.fields, record.type_name, route, path, taken, need)
      prove need.route[route.size] == Hop.up(field)
    }

    quiet_reads_keep_path(before, after, target, hops, path, taken + 1)
  }
}

proof fn unchanged_field_is_quiet(
  before: State,
  after: State,
  record: RecordId,
  need: Need,
  taken: Int,
) {
  require every place: Place {
    if place.field_id() == need.field { before.at(place) == after.at(place) }
  }

  decreases need.route.size - taken
  claim is_quiet(before, after, record, need, taken)

  if 0 <= taken < need.route.size {
    prove every next: RecordId { is_quiet(before, after, next, need, taken + 1) } by {
      unchanged_field_is_quiet(before, after, next, need, taken + 1)
    }
  }
}

pub proof fn unread_fields_dont_matter(
  before: State,
  after: State,
  record: RecordId,
  expr: Expr,
  inputs: [FieldId],
) {
  claim if after.values_belong()
      and reads_only(after.fields, record.type_name, expr, inputs)
      and agree_on(before, after, inputs) {
    meaning(before, record, expr) == meaning(after, record, expr)
  }

  if after.values_belong()
      and reads_only(after.fields, record.type_name, expr, inputs)
      and agree_on(before, after, inputs) {
    prove every need: Need {
      if needs(after.fields, record.type_name, [], expr, need) {
        is_quiet(before, after, record, need, 0)
      }
    } by {
      unchanged_field_is_quiet(before, after, record, need, 0)
    }

    quiet_reads_keep_value(before, after, record, [], expr)
  }
}

spec fn agree_on(before: State, after: State, fields: [FieldId]) -> Bool {
  every place: Place {
    if fields.has(place.field_id()) { before.at(place) == after.at(place) }
  }
}

// A formula goes on reading the same fields for as long as the links among them stay as they are.
pub proof fn same_links_give_same_reads(
  before: Fields,
  after: Fields,
  type_name: AnyName,
  expr: Expr,
  inputs: [FieldId],
) {
  claim if reads_only(before, type_name, expr, inputs) and keeps_links(before, after, inputs) {
    reads_only(after, type_name, expr, inputs)
  }

  if reads_only(before, type_name, expr, inputs) and keeps_links(before, after, inputs) {
    prove every need: Need {
      if needs(after, type_name, [], expr, need) { needs(before, type_name, [], expr, need) }
    } by {
      was_needed(before, after, type_name, [], expr, inputs, need)
    }
  }
}

pub spec fn keeps_links(before: Fields, after: Fields, inputs: [FieldId]) -> Bool {
  every input in inputs {
    target_of(before, input) is none or target_of(after, input) == target_of(before, input)
  }
}

proof fn was_needed(
  before: Fields,
  after: Fields,
  type_name: AnyName,
  route: [Hop],
  expr: Expr,
  inputs: [FieldId],
  need: Need,
) {
  require keeps_links(before, after, inputs)
  require every other: Need {
    if needs(before, type_name, route, expr, other) { inputs.has(other.field) }
  }

  claim if needs(after, type_name, route, expr, need) {
    needs(before, type_name, route, expr, need)
  }

  match expr.form {
    :literal(_) => {}
    :path(path) => path_was_needed(before, after, type_name, route, path, 0, inputs, need)
    :apply(_, operands) => {
      prove every operand in operands {
        if needs(after, type_name, route, operand, need) {
          needs(before, type_name, route, operand, need)
        }
      } by {
        was_needed(before, after, type_name, route, operand, inputs, need)
      }
    }
    :rollup(rollup) => {
      (child_type, hops) = (rollup.link.type_name, route + [Hop.down(rollup.link)])
      if rollup.filter is some(filter) {
        was_needed(before, after, child_type, hops, filter, inputs, need)
      }

      if rollup.term is some(term) {
        was_needed(before, after, child_type, hops, term, inputs, need)
      }
    }
  }
}

proof fn path_was_needed(
  before: Fields,
  after: Fields,
  type_name: AnyName,
  route: [Hop],
  path: FieldPath,
  taken: Int,
  inputs: [FieldId],
  need: Need,
) {
  require keeps_links(before, after, inputs)
  require every other: Need {
    if path_needs(before, type_name, route, path, taken, other) { inputs.has(other.field) }
  }

  decreases path.links.size - taken
  claim if path_needs(after, type_name, route, path, taken, need) {
    path_needs(before, type_name, route, path, taken, need)
  }

  if 0 <= taken < path.links.size {
    link = FieldId { type_name, name: path.links[taken] }
    if target_of(before, link) is some(target) {
      prove path_needs(before, type_name, route, path, taken, Need {
        route,
        field: link,
        is_membership: false,
      })

      path_was_needed(before, after, target, route + [Hop.up(link)], path, taken + 1, inputs, need)
    }
  }
}
