import ./shop { empty_shop }
import ./syntax

// Returns the kind of a formula on an order, or what's wrong with it.
fn verdict(source: Str) -> Text {
  kind = kind_of(empty_shop(), "order", syntax.parse(source)) catch Mismatch(e) {
    return "{e.offset}: {e.message}"
  }

  "{kind}"
}

test "a formula's kind follows from its parts" {
  expect verdict("placed + 30") == "a date" and verdict("placed - date(2027, 1, 1)") == "a number"
  expect verdict("if(paid, '', customer.referrer.name & text(discount))") == "text"
  expect verdict("sum(line.order where quantity > 0, quantity * product.price)") == "a number"
  expect verdict("customer = customer.referrer or is_blank(customer)") == "a boolean"
}

test "operands of the wrong kind or number are refused" {
  expect verdict("1 + (placed + placed)") == "4: '+' can't be used with a date and a date"
  expect verdict("if(paid, 1, 'one')")
    == "0: 'if' can't be used with a boolean and a number and text"
  expect verdict(each("'a' & 1", "round(1)", "1 < 2 < 3", "paid < paid", "not 1", "text(customer)"))
    .contains("can't be used with")
}

test "a path goes by links to a field that exists" {
  expect verdict("customer.age") == "0: there's no field customer.age"
  expect verdict("1 + discount.size") == "4: order.discount isn't a link"
}

test "a rollup needs a link to this type, and reads the linked records' fields" {
  expect verdict("count(line.product)") == "0: line.product isn't a link to order"
  expect verdict("count(parcel.order)") == "0: there's no field parcel.order"
  expect verdict("sum(line.order, discount)") == "16: there's no field line.discount"
  expect verdict("sum(line.order, 'a')") == "16: this is text, where a number is needed"
  expect verdict("count(line.order where 1)") == "23: this is a number, where a boolean is needed"
}
