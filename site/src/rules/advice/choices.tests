test "the adviser can say whatever isn't drafted or standing" {
  expect holding(50).alternatives().map(draft => draft.advice) == [irrigate(7, 8), :wait]
  expect holding(10).alternatives().map(draft => draft.advice) == [:wait]
}
