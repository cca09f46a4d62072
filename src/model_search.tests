// The model's search. It's written from README.md, and calls none of the service's code.
import ./model { Sheet, Term }
import ./model_functions { Datum, compare, number }

// With no `links`, it keeps every record. Otherwise they have to lead to the record `target`.
pub data Query {
  type_name: Text,
  links: List<Text>,
  target: Text,
  filter: Term?,
  sort: Term?,
  is_descending: Bool,
  amount: Term?,
}

pub data Row { record: Text, sort_value: Datum }

pub data Answer { rows: List<Row>, undecided: Int, sum: Datum }

pub fn Query.answer(self, sheet: Sheet) -> Answer {
  var rows = List<Row>(), undecided = 0, errors = List<Datum>(), total: i128 = 0
  for record in sheet.of_type(@type_name) {
    var end: Datum = :link(record)
    for link in @links {
      if end is :link(reached) { end = sheet.at(reached, link) }
    }

    if not @links.is_empty() and end != :link(@target) { continue }

    test = sheet.work_out(record, @filter else :constant(:boolean(true)))
    if test is :error(_) {
      undecided += 1
      errors.push(test)
    }

    if test is not :boolean(true) { continue }
    rows.push(Row { record, sort_value: sheet.work_out(record, @sort else :constant(:blank)) })
    added = sheet.work_out(record, @amount else :constant(:blank))
    if added is :error(_) { errors.push(added) }
    if added is :number(units) { total += units }
  }

  Answer { rows: @in_order(rows), undecided, sum: errors.first() else number(total) }
}

pub fn Query.in_order(self, rows: [Row]) -> List<Row> {
  by_id = rows.sorted_by(row => row.record[..])
  var values = by_id.filter(row => row.sort_value is not :blank | :error(_))
  values.sort_with((a, b) => compare(a.sort_value, b.sort_value) is some(-1))
  blanks = by_id.filter(row => row.sort_value is :blank)
  errors = by_id.filter(row => row.sort_value is :error(_))
  [values, blanks, errors].flat_map(group => if @is_descending { group.reversed() } else { group })
}
