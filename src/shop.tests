// A small schema that the tests of formulas share.
import ./names { FieldId }
import ./schema
import ./state { State }
import ./value { Kind }

// Customers have orders, which have lines, which are for products. Only plain fields are defined.
pub fn empty_shop() -> State {
  var state = State {}
  for name in ["customer", "order", "line", "product"] { schema.add_type(edit state, name) }
  fields: List<(Text, Text, Kind)> = [
    ("customer", "name", :text),
    ("customer", "referrer", :link("customer")),
    ("order", "customer", :link("customer")),
    ("order", "placed", :date),
    ("order", "paid", :boolean),
    ("order", "discount", :number),
    ("line", "order", :link("order")),
    ("line", "product", :link("product")),
    ("line", "quantity", :number),
    ("product", "price", :number),
  ]

  for (type_name, name, kind) in fields {
    schema.define_plain(edit state, FieldId { type_name, name }, kind)
  }

  state
}
