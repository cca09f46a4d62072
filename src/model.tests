// A slow, plain version of the service, which calls none of its code. It stores only what editors
// entered, and works out every formula from scratch whenever it's asked.
//
// There are two types, a and b. Each has all the plain fields below, and may have the formulas.
// Records are named as in "a 1", and fields as in "a.p".
import ./model_functions { Datum, Function, Sort, number, whole }

pub const types: List<Text> = ["a", "b"]

pub const plain_fields: Map<Text, Sort> = Map.of_pairs([
  ("p", :number),
  ("q", :number),
  ("note", :text),
  ("since", :date),
  ("ticked", :boolean),
  ("to_a", :link("a")),
  ("also_a", :link("a")),
  ("to_b", :link("b")),
  ("also_b", :link("b")),
])

pub const formula_fields: Map<Text, Sort> = Map.of_pairs([
  ("f", :number),
  ("g", :number),
  ("h", :number),
  ("label", :text),
  ("due", :date),
  ("flag", :boolean),
])

pub type Term =
  | constant(Datum)
  | field(Text)
  | through(Text, Term)  // a link, and then a `field` or another `through`
  | call(Function, List<Term>)
  | rollup(Text, Text, Term?, Term?)  // a type, its link, any filter and, for a sum, what it adds

pub fn type_of(record: Str) -> Str { record.cut(' ').0 }

pub fn target_of(link: Str) -> Str { link.last_bytes(1) }

pub fn Term.source(self) -> Text {
  match self {
    :constant(:text(text)) => "'{text}'"
    :constant(datum) => datum.spelled()
    :field(name) => name
    :through(link, rest) => "{link}.{rest.source()}"
    :call(function, operands) => function.written(operands.map(operand => operand.source()))
    :rollup(child, link, filter, amount) => {
      over = "{child}.{link}{filter.map(test => " where {test.source()}") else ""}"
      if amount is some(term) { "sum({over}, {term.source()})" } else { "count({over})" }
    }
  }
}

// Returns the fields that the term names, in a formula of the type `own`.
pub fn Term.fields(self, own: Str) -> List<Text> {
  match self {
    :constant(_) => []
    :field(name) => ["{own}.{name}"]
    :through(link, rest) => ["{own}.{link}"] + rest.fields(target_of(link))
    :call(_, operands) => operands.flat_map(operand => operand.fields(own))
    :rollup(child, link, filter, amount) =>
      ["{child}.{link}"] + present(filter, amount).flat_map(part => part.fields(child))
  }
}

fn present(filter: Term?, amount: Term?) -> List<Term> { [filter, amount].filter_map(part => part) }

pub type Spot = (Text, Text)  // a record, and the name of one of its fields

// Every record, and every value that isn't blank.
pub data Sheet { records: Set<Text> = Set(), values: Map<Spot, Datum> = Map() }

pub fn Sheet.at(self, record: Str, field: Str) -> Datum { @values.get((record, field)) else :blank }

pub fn Sheet.set(edit self, record: Str, field: Str, datum: Datum) {
  if datum is :blank {
    _ = @values.swap_remove((record, field))
  } else {
    @values[(record, field)] = datum
  }
}

pub fn Sheet.of_type(self, type_name: Str) -> List<Text> {
  @records.keys().filter(record => type_of(record) == type_name).sorted()
}

pub fn Sheet.children(self, record: Str, child_type: Str, link: Str) -> List<Text> {
  @of_type(child_type).filter(child => @at(child, link) == :link(record))
}

pub fn Sheet.work_out(self, record: Str, term: Term) -> Datum {
  match term {
    :constant(datum) => datum
    :field(name) => @at(record, name)
    :through(link, rest) => if @at(record, link) is :link(parent) {
      @work_out(parent, rest)
    } else {
      :blank
    }
    :call(function, operands) => function.of(operands.map(operand => @work_out(record, operand)))
    :rollup(child_type, link, filter, amount) => {
      var total: i128 = 0
      for child in @children(record, child_type, link) {
        test = @work_out(child, filter else :constant(:boolean(true)))
        if test is :error(_) { return test }
        if test is not :boolean(true) { continue }
        added = @work_out(child, amount else :constant(whole(1)))
        if added is :error(_) { return added }
        if added is :number(units) { total += units }
      }

      number(total)
    }
  }
}

// A part of a formula, what it came to in `record`, and the values that it names.
pub data Line { record: Text, text: Text, value: Datum, reads: List<Spot> }

// Returns a line for each part of the term that's needed, apart from constants, after its own
// parts.
pub fn Sheet.working(self, record: Str, term: Term) -> List<Line> {
  var lines = List<Line>()
  match term {
    :constant(_) => return []
    :field(_) | :through(_, _) => {}
    :call(function, operands) => {
      values = operands.map(operand => @work_out(record, operand))
      for index, operand in operands {
        if function.needs_next(values[..index]) { lines += @working(record, operand) }
      }
    }
    :rollup(child_type, link, filter, amount) => for child in @children(record, child_type, link) {
      text = "{child_type}.{link}"
      lines.push(Line { record: child, text, value: :link(record), reads: [(child, link)] })
      var last: Datum = :boolean(true)
      for part in present(filter, amount) {
        if last is not :boolean(true) { break }
        lines += @working(child, part)
        last = @work_out(child, part)
      }

      if last is :error(_) { break }
    }
  }

  value = @work_out(record, term)
  lines + [Line { record, text: term.source(), value, reads: @spots_on_path(record, term) }]
}

fn Sheet.spots_on_path(self, record: Str, term: Term) -> List<Spot> {
  match term {
    :field(name) => [(record, name)]
    :through(link, rest) => {
      var spots: List<Spot> = [(record, link)]
      if @at(record, link) is :link(parent) { spots += @spots_on_path(parent, rest) }
      spots
    }
    else => []
  }
}

// Whether the term names a value of a record that's different than it was `before`, or rolls up
// other records than it did.
pub fn Sheet.is_touched(self, before: Sheet, record: Str, term: Term) -> Bool {
  match term {
    :constant(_) => false
    :field(name) => @at(record, name) != before.at(record, name)
    :through(link, rest) => @at(record, link) != before.at(record, link)
      or (@at(record, link) is :link(parent) and @is_touched(before, parent, rest))
    :call(_, operands) => operands.any(operand => @is_touched(before, record, operand))
    :rollup(child_type, link, filter, amount) => {
      children = @children(record, child_type, link)
      children != before.children(record, child_type, link) or children.any(child => {
        present(filter, amount).any(part => @is_touched(before, child, part))
      })
    }
  }
}

// `editors` has whoever last changed each plain value, even to a blank.
pub data Model {
  entered: Sheet = Sheet {},
  editors: Map<Spot, Text> = Map(),
  formulas: Map<Text, Term> = Map(),
}

// The full recalculation, which starts from what was entered.
pub fn Model.recalculated(self) -> Sheet {
  var sheet = @entered, waiting = @formulas.keys()
  while not waiting.is_empty() {
    ready = waiting.find_where(field => not @inputs(field).any(input => waiting.has(input)))
    field = waiting.remove(ready else panic("a formula with a loop was accepted"))
    for record in sheet.of_type(field[..1]) {
      sheet.set(record, field[2..], sheet.work_out(record, @formulas[field]))
    }
  }

  sheet
}

pub fn Model.has_field(self, field: Str) -> Bool {
  plain_fields.has(field[2..]) or @formulas.has(field)
}

// Returns the fields that a field's formula names.
pub fn Model.inputs(self, field: Str) -> List<Text> {
  (@formulas.get(field) else return []).fields(field[..1])
}

pub fn Model.depends_on_itself(self, field: Str) -> Bool {
  var behind = Set.of(@inputs(field))
  for _ in 0..@formulas.size {
    behind.extend(behind.keys().flat_map(input => @inputs(input)))
  }

  behind.has(field)
}
