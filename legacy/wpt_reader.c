#include "wpt.h"

#include <string.h>

/* Only the first problem is kept, so a caller can read on and look at the status once. */
static void check(struct wpt_reader *reader, bool is_fine, enum wpt_status problem) {
  if (!is_fine && reader->status == WPT_OK) reader->status = problem;
}

/* Returns 0 once there has been a problem. */
static unsigned get_byte(struct wpt_reader *reader) {
  check(reader, reader->position < reader->size, WPT_CUT_SHORT);
  return reader->status == WPT_OK ? reader->bytes[reader->position++] : 0;
}

static uint64_t get_fixed(struct wpt_reader *reader, unsigned size) {
  uint64_t value = 0;
  for (unsigned i = 0; i < size; i++) value |= (uint64_t)get_byte(reader) << 8 * i;
  return value;
}

static uint64_t get_number(struct wpt_reader *reader) {
  uint64_t value = 0;
  for (unsigned i = 0; i < 9; i++) {
    unsigned byte = get_byte(reader);
    value |= (uint64_t)(byte & 0x7f) << 7 * i;
    if (byte < 0x80) return value;
  }
  check(reader, false, WPT_LONG_NUMBER);
  return 0;
}

static void get_name(struct wpt_reader *reader, char *name) {
  unsigned size = get_byte(reader);
  check(reader, size >= 1 && size <= WPT_MAX_NAME, WPT_BAD_HEADER);
  for (unsigned i = 0; i < size && reader->status == WPT_OK; i++) {
    unsigned byte = get_byte(reader);
    check(reader, byte >= '!' && byte <= '~', WPT_BAD_HEADER);
    name[i] = (char)byte;
  }
}

enum wpt_status wpt_open(struct wpt_reader *reader, const uint8_t *bytes, size_t size) {
  *reader = (struct wpt_reader){.bytes = bytes, .size = size, .position = 4};
  check(reader, size >= 4 && memcmp(bytes, WPT_MAGIC, 4) == 0, WPT_NOT_A_TRACE);

  struct wpt_header *header = &reader->header;
  header->fast_hz = (uint32_t)get_fixed(reader, 4);
  check(reader, header->fast_hz > 0, WPT_BAD_HEADER);
  header->slow_hz = (uint32_t)get_fixed(reader, 4);
  check(reader, header->slow_hz > 0, WPT_BAD_HEADER);

  unsigned count = header->component_count = get_byte(reader);
  check(reader, count >= 1 && count <= WPT_MAX_COMPONENTS, WPT_BAD_HEADER);
  for (unsigned i = 0; i < count && reader->status == WPT_OK; i++) {
    get_name(reader, header->components[i].name);
    for (unsigned level = 0; level < WPT_LEVELS; level++)
      header->components[i].microamps[level] = (uint32_t)get_fixed(reader, 4);
  }

  count = header->feature_count = get_byte(reader);
  check(reader, count <= WPT_MAX_FEATURES, WPT_BAD_HEADER);
  for (unsigned i = 0; i < count && reader->status == WPT_OK; i++)
    get_name(reader, header->features[i]);
  return reader->status;
}

enum wpt_status wpt_next(struct wpt_reader *reader, struct wpt_event *event) {
  const struct wpt_header *header = &reader->header;
  *event = (struct wpt_event){.offset = reader->position};
  check(reader, !reader->has_ended,
        reader->position == reader->size ? WPT_FINISHED : WPT_EXTRA_BYTES);

  unsigned tag = get_byte(reader);
  check(reader, tag <= WPT_OVERFLOW, WPT_BAD_TAG);
  event->ticks = get_number(reader);
  if (reader->status != WPT_OK) return reader->status;

  event->kind = (enum wpt_tag)(tag < WPT_TICK ? tag & 0xc0 : tag);
  switch (event->kind) {
    case WPT_LEVEL:
      event->level = tag >> 4;
      event->component = tag & 15;
      check(reader, event->component < header->component_count, WPT_UNLISTED);
      break;
    case WPT_ACQUIRE:
      event->slot = tag & 63;
      event->feature = get_byte(reader);
      event->component = get_byte(reader);
      check(reader, event->feature < header->feature_count, WPT_UNLISTED);
      check(reader, event->component < header->component_count, WPT_UNLISTED);
      break;
    case WPT_RELEASE:
      event->slot = tag & 63;
      break;
    case WPT_TICK:
      break;
    case WPT_END:
      reader->has_ended = true;
      break;
    case WPT_OVERFLOW:
      event->lost_fast = get_number(reader);
      event->lost_slow = get_number(reader);
      event->dropped = get_number(reader);
      event->levels = (uint32_t)get_fixed(reader, 4);
      event->kept = get_fixed(reader, 8);
      check(reader, (uint64_t)event->levels >> 2 * header->component_count == 0, WPT_UNLISTED);
      break;
  }
  return reader->status;
}
