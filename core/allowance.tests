fn two_disks() -> Allowance {
  Allowance.new(100, [20, 30], 4) else panic("the guarantees fit")
}

test "guarantees may use up the allowance, but not exceed it" {
  expect Allowance.new(50, [20, 30], 4) is not none
  expect Allowance.new(49, [20, 30], 4) is none
}

test "a disk that takes all it can leaves the other its guarantee" {
  var allowance = two_disks()
  expect allowance.room(0, 100, true) == 70
  allowance.charge(0, 70, 100, true)
  expect allowance.room(0, 100, true) == 0
  expect allowance.room(1, 100, true) == 30
  allowance.release(0, 70)
  expect allowance.room(1, 100, true) == 80
}

test "a limit holds back the spare, but not the guarantee" {
  expect two_disks().room(0, 40, false) == 40
  expect two_disks().room(0, 0, false) == 16
}

test "the reserve is for light writers, and is the first to be refilled" {
  var allowance = two_disks()
  allowance.charge(0, 40, 40, false)
  expect allowance.room(0, 40, false) == 0 and allowance.room(0, 40, true) == 4
  allowance.charge(0, 4, 40, true)
  allowance.release(0, 3)
  expect allowance.room(0, 40, false) == 0 and allowance.room(0, 40, true) == 3
}

test "the reserve takes turns with writers who lack room, and they get more if they're owed" {
  (is_owed, expected) = each((false, "rwrwrwrwww"), (true, "rwwwwwwwwr"))
  var allowance = two_disks(), order = ""
  allowance.charge(0, 44, 40, true)
  for _ in 0..10 {
    before = allowance.accounts[0].reserved
    allowance.release(0, 1, Shortage { blocks: 100, is_owed })
    order += if allowance.accounts[0].reserved < before { "r" } else { "w" }
  }

  expect order == expected
}
