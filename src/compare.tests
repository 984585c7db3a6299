import random
import ./generated
import ./old_reader { OldReader }
import ./samples { Script, Step }
import ./trace { Header, Record }

test "the readers agree on whatever the writer writes" (script: Script) {
  expect compare(script.trace()) is :same(_, none)
}

test "the readers agree on a watch of any size, whole, cut or with a byte changed" (seed: u64) {
  var bytes = generated.recording(seed).trace(), rng = random.new(seed)
  expect compare(bytes) is :same(_, none)
  expect compare(bytes[..rng.below(bytes.size)]) is :same(_, some(_))
  bytes[rng.below(bytes.size)] = u8(rng.below(256))
  expect compare(bytes) is :same(_, _)
}

test "the readers agree on a trace of several batches" {
  steps = List.filled(2 * batch_size, Step { wait: 1, action: :tick })
  expect compare(samples.write(steps)) == :same(2 * batch_size + 1, none)
}

test "the readers agree on a trace that's cut anywhere" {
  bytes = samples.every_kind()
  for size in 0..bytes.size { expect compare(bytes[..size]) is :same(_, some(_)) }
}

test "the readers agree on a trace with any one byte changed" {
  set_time_limit(120s)
  good = samples.every_kind()
  for offset in 0..good.size {
    var bytes = copy good
    for byte in 0..256 {
      bytes[offset] = u8(byte)
      expect compare(bytes) is :same(_, _)
    }
  }
}

test "the readers agree on any bytes after a header" (records: List<u8>) {
  expect compare(samples.with_records(samples.header(), records)) is :same(_, _)
}

test "a record that differs is shown as each reader has it" {
  var readings = samples.readings_of_every_kind()
  readings[2] = :record(Record { offset: 81, ticks: 7, change: :tick })
  OldReader.read.answer_next(readings)
  expect compare(samples.every_kind()) == :different(
    2,
    `record(Record { offset: 81, ticks: 6, change: tick })`,
    `record(Record { offset: 81, ticks: 7, change: tick })`,
  )
}

test "an old reader that stops early, or has no answer, differs" {
  OldReader.read.answer_next(each(List<Reading>(), [:finished]))
  expect compare(samples.every_kind()) is :different(0, _, _)
}

test "a header that differs is noticed" {
  OldReader.header.answer_next(Header { ..samples.header(), slow_hz: 32_000 })
  expect compare(samples.every_kind()) is :different(0, _, _)
}

test "an old reader that refuses a good header, or gives another reason, differs" {
  OldReader.open.answer_next(Damage { offset: 0, problem: :bad_header })
  expect compare(each(samples.every_kind(), [])) is :different(0, _, _)
}

test "any one bit that the old reader sees differently is noticed" {
  good = samples.every_kind()
  var opened = 0
  for offset in 0..good.size {
    for bit in 0..8 {
      var changed = copy good
      changed[offset] ^= u8(1 << bit)
      :opened(decoder) = open_old(changed) else continue
      expect compare_opened(Reader.open(good), decoder) is :different(_, _, _)
      opened += 1
    }
  }

  expect opened > 8 * (good.size - samples.header_size)
}

test "readers that stop at different damage differ" {
  theirs =
    each(Damage { offset: 74, problem: :cut_short }, Damage { offset: 73, problem: :bad_tag })
  OldReader.read.answer_next([:damaged(theirs)])
  expect compare(samples.every_kind()[..74])
    == :different(0, "damaged(Damage \{ offset: 73, problem: cut_short })", "damaged({theirs})")
}
