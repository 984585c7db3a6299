import ./old_reader { Decoder }
import ./samples { BadHeader, BadRecord }

fn read_all(bytes: [u8]) -> List<Reading> {
  var reader = Reader.open(bytes), readings = List<Reading>()
  loop {
    reading = reader.next()
    readings.push(reading)
    if reading is not :record(_) { return readings }
  }
}

test "it reads what the C writer wrote" {
  bytes = samples.every_kind()
  expect Reader.open(bytes).header == samples.header()
  expect read_all(bytes) == samples.readings_of_every_kind()
}

test "a bad header is refused" {
  bad = each(BadHeader.all)
  expect read_all(bad.trace()) fails bad.damage()
}

test "a bad record is reported with its place" {
  bad = each(BadRecord.all)
  expect read_all(bad.trace()) == [:damaged(bad.damage())]
}

test "a reader that's asked again stays at the damage, as the old one does" {
  bytes = concat([each(BadRecord.all).trace(), [0xc1]])
  var reader = Reader.open(bytes), decoder = Decoder.open(bytes)
  damage = decoder.read(1)[0]
  expect damage is :damaged(_)
  for _ in 0..3 { expect reader.next() == damage }
}

test "nothing may follow the end" {
  readings = read_all(concat([samples.write([]), [0xc0, 0]]))
  expect readings[1..] == [:damaged(Damage { offset: 75, problem: :extra_bytes })]
}

test "a trace that's cut anywhere is known to be cut" {
  bytes = samples.every_kind()
  for size in samples.header_size..bytes.size {
    expect read_all(bytes[..size]).last() is some(:damaged(Damage { problem: :cut_short, .. }))
  }
}

test "the largest number is read whole" {
  var input = Input { rest: [255, 255, 255, 255, 255, 255, 255, 255, 127] }
  expect input.number() == Int.max_value()
}
