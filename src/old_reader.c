// The C side of old_reader.stet.
// files: legacy
// cc: -Ilegacy legacy/wpt_reader.c
#include <stdlib.h>
#include <string.h>
#include "stet.h"
#include "wpt.h"

struct Decoder {
  struct wpt_reader reader;
  uint8_t bytes[];  // This is a copy, since an argument only lasts for one call.
};

static void old_reader_free_Decoder(Decoder *self) { free(self); }

static Problem problem_of(enum wpt_status status) {
  switch (status) {
    case WPT_NOT_A_TRACE: return Problem_not_a_trace;
    case WPT_BAD_HEADER: return Problem_bad_header;
    case WPT_CUT_SHORT: return Problem_cut_short;
    case WPT_BAD_TAG: return Problem_bad_tag;
    case WPT_LONG_NUMBER: return Problem_long_number;
    case WPT_UNLISTED: return Problem_unlisted;
    case WPT_EXTRA_BYTES: return Problem_extra_bytes;
    case WPT_OK:
    case WPT_FINISHED: break;
  }
  abort();
}

static Change change_of(struct wpt_event event) {
  switch (event.kind) {
    case WPT_LEVEL: return (Change){Change_level, .level = {event.component, event.level}};
    case WPT_ACQUIRE: return (Change){Change_acquire, .acquire = {event.slot, event.feature, event.component}};
    case WPT_RELEASE: return (Change){Change_release, .release = event.slot};
    case WPT_TICK: return (Change){.kind = Change_tick};
    case WPT_END: return (Change){.kind = Change_end};
    case WPT_OVERFLOW:
      return (Change){Change_overflow,
                      .overflow = {.fast_ticks = event.lost_fast, .slow_ticks = event.lost_slow,
                                   .dropped = event.dropped, .levels = event.levels, .kept = event.kept}};
  }
  abort();
}

static Reading next_reading(Decoder *self) {
  struct wpt_event event;
  enum wpt_status status = wpt_next(&self->reader, &event);
  if (status == WPT_FINISHED) return (Reading){.kind = Reading_finished};
  if (status != WPT_OK) return (Reading){Reading_damaged, .damaged = {event.offset, problem_of(status)}};
  return (Reading){Reading_record, .record = {.offset = event.offset, .ticks = event.ticks, .change = change_of(event)}};
}

static StetOutcome old_reader_Decoder_open(Bytes bytes, StetOutcome ok(Decoder *result)) {
  Decoder *self = malloc(sizeof *self + bytes.size);
  if (!self) abort();
  if (bytes.size > 0) memcpy(self->bytes, bytes.data, bytes.size);

  enum wpt_status status = wpt_open(&self->reader, self->bytes, bytes.size);
  if (status == WPT_OK) return ok(self);
  free(self);
  return fail_with_Damage((Damage){.offset = 0, .problem = problem_of(status)});
}

static Header old_reader_Decoder_header(Decoder *self) {
  const struct wpt_header *from = &self->reader.header;
  Header header = {.fast_hz = from->fast_hz, .slow_hz = from->slow_hz};
  for (unsigned i = 0; i < from->component_count; i++) {
    Component component = {.name = stet_string(from->components[i].name)};
    memcpy(component.microamps.data, from->components[i].microamps, sizeof component.microamps.data);
    stet_push(&header.components, component);
  }
  for (unsigned i = 0; i < from->feature_count; i++) stet_push(&header.features, stet_string(from->features[i]));
  return header;
}

static ReadingList old_reader_Decoder_read(Decoder *self, uint16_t count) {
  ReadingList readings = {0};
  while (readings.size < count) {
    Reading reading = next_reading(self);
    stet_push(&readings, reading);
    if (reading.kind != Reading_record) break;
  }
  return readings;
}
