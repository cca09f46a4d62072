// These are the library's words for a write that waited past its time limit, and for a shutdown.
test "a write that's stopped for another reason isn't told that it kept others waiting" {
  failure = each(
    error.new_with_cause(503, "it ran out of time, so it wasn't saved", :slow),
    error.stopped("it was interrupted, so it wasn't saved"),
  )

  expect explain(failure).client_message() is none
}
