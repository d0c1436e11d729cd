import ./samples { scoring }

test "better means no worse in any respect, and better in one" {
  expect scoring([16, 512]).is_better_than(scoring([8, 512]))
  expect not scoring([8, 512]).is_better_than(scoring([16, 512]))
  expect not scoring([16, 256]).is_better_than(scoring([8, 512]))
  expect not scoring([16, 512]).is_better_than(scoring([16, 512]))
}

test "a missing specification decides nothing, even if both products lack it" {
  expect not scoring([16, none]).is_better_than(scoring([8, 512]))
  expect not scoring([16, 512]).is_better_than(scoring([8, none]))
  expect not scoring([16, none]).is_better_than(scoring([8, none]))
}
