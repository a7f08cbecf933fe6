test "tonnes keep at least three digits" {
  amounts = [0.0, 0.0004, 0.004567, 0.4567, 4.567, 45.67, 456.7, 1234567.8, 1e30]
  expect amounts.map(amount => tonnes(amount)).join(" ")
    == "0 <0.001 0.00457 0.457 4.57 45.7 457 1,234,568 1e+30"
}
