// These tests call the real C reader.
import ./samples { BadHeader, BadRecord }

test "it reads what the writer wrote, in batches" {
  var decoder = Decoder.open(samples.every_kind())
  expect decoder.header() == samples.header()
  expect decoder.read(3) == samples.readings_of_every_kind()[..3]
  expect decoder.read(100) == samples.readings_of_every_kind()[3..]
}

test "a bad header is refused" {
  bad = each(BadHeader.all)
  expect Decoder.open(bad.trace()) fails bad.damage()
}

test "a bad record is reported with its place" {
  bad = each(BadRecord.all)
  var decoder = Decoder.open(bad.trace())
  expect decoder.read(9) == [:damaged(bad.damage())]
}

test "nothing may follow the end" {
  var decoder = Decoder.open(concat([samples.write([]), [0xc0, 0]]))
  expect decoder.read(9)[1..] == [:damaged(Damage { offset: 75, problem: :extra_bytes })]
}
