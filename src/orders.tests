test "a receipt keeps the form in which earlier servers saved it" {
  (status, is_new) = each((201, true), (200, false))
  placed = Placed { id: "06648b793acb80f2bfe155c9d0e0ee47", is_new }
  expect read_receipt(http.text(u16(status), placed.id)) == placed
  expect read_receipt(receipt_for(placed)) == placed
}
