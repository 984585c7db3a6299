test "each cause has its own account" {
  var ledger = Ledger(2)
  ledger.book(1, :idle)
  ledger.book(20, :unrequested)
  ledger.book(300, :lost)
  ledger.book(4000, :held([1]))
  expect ledger == Ledger { features: [0, 4000], idle: 1, unrequested: 20, lost: 300, total: 4321 }
}

fn shares(charge: Charge, holders: Holders) -> List<Charge> {
  var ledger = Ledger(4)
  ledger.book(charge, :held(holders))
  ledger.features
}

test shares {
  9, [0, 1, 3]  => [3, 3, 0, 3]
  11, [3, 0, 1] => [4, 3, 0, 4]
  1, [2, 1]     => [0, 0, 1, 0]
  0, [0]        => [0, 0, 0, 0]
}
