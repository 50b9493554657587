test "a folder that keeps timing out is left alone for longer each time, up to five minutes" {
  var contact = Contact.new()
  now = Clock.monotonic()
  for pause in [30s, 1m, 2m, 4m, 5m, 5m] {
    contact.mark_hung(now)
    expect not contact.may_be_visited(now + pause - 1ms) and contact.may_be_visited(now + pause)
  }

  contact.mark_up_to_date()
  contact.mark_hung(now)
  expect contact.may_be_visited(now + 30s)
}
