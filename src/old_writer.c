// The C side of old_writer.stet.
// files: legacy
// cc: -Ilegacy legacy/wpt_writer.c
#include <stdlib.h>
#include <string.h>
#include "stet.h"
#include "wpt.h"

struct Writer {
  struct wpt_writer watch;
  bool is_finished;
  uint8_t *sent;  // The bytes that have left the watch, and that Stet hasn't had yet.
  size_t sent_size, sent_capacity;
  uint8_t buffer[];
};

static void old_writer_free_Writer(Writer *self) {
  free(self->sent);
  free(self);
}

static void collect(void *context, const uint8_t *bytes, size_t size) {
  Writer *self = context;
  if (size > self->sent_capacity - self->sent_size) {
    self->sent_capacity = 2 * (self->sent_size + size);
    self->sent = realloc(self->sent, self->sent_capacity);
    if (!self->sent) abort();
  }
  memcpy(self->sent + self->sent_size, bytes, size);
  self->sent_size += size;
}

static bool copy_name(char *to, Text name) {
  if (name.size > WPT_MAX_NAME || strlen(name.data) != name.size) return false;
  memcpy(to, name.data, name.size + 1);
  return true;
}

static bool copy_header(struct wpt_header *to, Header header) {
  if (header.components.size > WPT_MAX_COMPONENTS) return false;
  if (header.features.size > WPT_MAX_FEATURES) return false;
  *to = (struct wpt_header){.fast_hz = header.fast_hz, .slow_hz = header.slow_hz,
                            .component_count = header.components.size,
                            .feature_count = header.features.size};
  for (size_t i = 0; i < header.components.size; i++) {
    Component component = header.components.data[i];
    if (!copy_name(to->components[i].name, component.name)) return false;
    memcpy(to->components[i].microamps, component.microamps.data, sizeof component.microamps.data);
  }
  for (size_t i = 0; i < header.features.size; i++)
    if (!copy_name(to->features[i], header.features.data[i])) return false;
  return true;
}

static StetOutcome old_writer_Writer_open(Header header, uint16_t buffer_size, StetOutcome ok(Writer *result)) {
  Writer *self = calloc(1, sizeof *self + buffer_size);
  if (!self) abort();

  struct wpt_header copied;
  if (copy_header(&copied, header) && wpt_start(&self->watch, &copied, self->buffer, buffer_size, collect, self))
    return ok(self);

  old_writer_free_Writer(self);
  return stet_fail("the header doesn't fit the format");
}

static bool make_call(Writer *self, Call call) {
  struct wpt_writer *watch = &self->watch;
  struct wpt_clocks now = {call.fast, call.slow};
  Action action = call.action;
  switch (action.kind) {
    case Action_set_level:
      return wpt_set_level(watch, now, action.set_level.component, action.set_level.level);
    case Action_acquire:
      return wpt_acquire(watch, now, action.acquire.slot, action.acquire.feature, action.acquire.component);
    case Action_release:
      return wpt_release(watch, now, action.release);
    case Action_tick:
      wpt_tick(watch, now);
      return true;
    case Action_flush:
      wpt_flush(watch, now);
      return true;
    case Action_finish:
      wpt_finish(watch, now);
      self->is_finished = true;
      return true;
  }
  abort();
}

static StetOutcome old_writer_Writer_run(Writer *self, CallList calls, StetOutcome ok(Bytes result)) {
  for (size_t i = 0; i < calls.size; i++) {
    if (self->is_finished) return stet_fail("call %zu comes after the trace's end", i);
    if (!make_call(self, calls.data[i])) return stet_fail("call %zu names something that the header doesn't", i);
  }

  Bytes sent = stet_bytes(self->sent, self->sent_size);
  self->sent_size = 0;
  return ok(sent);
}
