import ./generated
import ./model { Model }
import ./timeline { Timeline }

pub fn survey_of(bytes: [u8], window: Window) -> Survey {
  var timeline = Timeline.open(bytes), survey = Survey(timeline.header(), window)
  while timeline.next() is some(event) { survey.apply(event) }
  survey
}

// The features' charges, and then those of the other causes, and the lost time.
fn amounts(usage: Usage) -> List<i128> {
  ledger = usage.ledger
  ledger.features.map(charge => i128(charge))
    + [ledger.idle, ledger.unrequested, ledger.lost, usage.lost_time]
}

test "a window has the model's charges, lost time and counts" (seed: u64) {
  recording = generated.recording(seed)
  bytes = recording.trace()
  for window in generated.windows(bytes, seed) {
    (survey, expected) = (survey_of(bytes, window), Model.of(recording, window))
    payers = expected.header.features + ["idle", "unrequested", "lost"]
    expect amounts(survey.usage())
      == payers.map(payer => expected.charge_of(payer)) + [expected.lost_time]
    expect survey.stray_releases == expected.stray_releases
    expect survey.ended_in_overflow == expected.ended_in_overflow
  }
}

test "windows that meet add up to the whole trace, cause by cause" (seed: u64) {
  bytes = generated.recording(seed).trace()
  surveys = generated.windows(bytes, seed).map(window => survey_of(bytes, window))
  whole = surveys[0].meter
  for place, amount in amounts(whole.usage()) {
    expect surveys.sum(survey => amounts(survey.usage())[place]) == amount
  }

  expect surveys.sum(survey => survey.stray_releases) == whole.requests.stray_releases
  expect surveys.sum(survey => survey.ended_in_overflow) == whole.requests.ended_in_overflow
}
