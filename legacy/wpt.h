/* The watch power trace library. FORMAT.md describes its bytes. It never allocates. */
#ifndef WPT_H
#define WPT_H

#include <stdbool.h>
#include <stddef.h>
#include <stdint.h>

#define WPT_MAGIC "WPT1"

enum {
  WPT_MAX_COMPONENTS = 16,
  WPT_MAX_FEATURES = 64,
  WPT_MAX_NAME = 31,
  WPT_LEVELS = 4,
  WPT_SLOTS = 64
};

/* The first three have six more bits in their tag byte. */
enum wpt_tag {
  WPT_LEVEL = 0x00,
  WPT_ACQUIRE = 0x40,
  WPT_RELEASE = 0x80,
  WPT_TICK = 0xc0,
  WPT_END = 0xc1,
  WPT_OVERFLOW = 0xc2
};

struct wpt_header {
  uint32_t fast_hz, slow_hz;
  unsigned component_count, feature_count;
  struct {
    char name[WPT_MAX_NAME + 1];
    uint32_t microamps[WPT_LEVELS];
  } components[WPT_MAX_COMPONENTS];
  char features[WPT_MAX_FEATURES][WPT_MAX_NAME + 1];
};

/* The writer, which runs on the watch. */

/* What the two counters read. Both are 0 when the trace starts, and wrap. No time goes missing
   unless the counter in use goes all the way around between two accepted calls, of any kind. */
struct wpt_clocks {
  uint32_t fast, slow;
};

/* Takes bytes off the watch. */
typedef void wpt_sink(void *context, const uint8_t *bytes, size_t size);

struct wpt_writer {
  wpt_sink *sink;
  void *context;
  uint8_t *buffer;
  size_t capacity, used;
  unsigned component_count, feature_count;
  struct wpt_clocks last;
  uint64_t carried_ticks; /* those that flushes have counted, for the next record */

  /* The watch's state, which is kept so that the trace can resume after an overflow. */
  uint32_t levels; /* two bits for each component */
  uint64_t held;   /* a bit for each slot with an open request */
  uint64_t logged; /* those of them whose acquire record wasn't dropped */
  struct {
    uint8_t feature, component;
  } requests[WPT_SLOTS];

  /* An overflow is in progress while dropped is above 0. */
  uint64_t dropped, lost_fast, lost_slow;
  uint64_t ticks_before_loss;
};

/* Those that return a bool return false, and do nothing, if an argument is out of range. */
bool wpt_start(struct wpt_writer *writer, const struct wpt_header *header, uint8_t *buffer,
               size_t capacity, wpt_sink *sink, void *context);
bool wpt_set_level(struct wpt_writer *writer, struct wpt_clocks now, unsigned component,
                   unsigned level);
bool wpt_acquire(struct wpt_writer *writer, struct wpt_clocks now, unsigned slot, unsigned feature,
                 unsigned component);
bool wpt_release(struct wpt_writer *writer, struct wpt_clocks now, unsigned slot);

/* Call this before the counter in use can go all the way around since the last accepted call. */
void wpt_tick(struct wpt_writer *writer, struct wpt_clocks now);

/* Empties the buffer into the sink, which ends any overflow. It keeps time, as a tick does. */
void wpt_flush(struct wpt_writer *writer, struct wpt_clocks now);

/* Flushes, and ends the trace. Don't use the writer afterward. */
void wpt_finish(struct wpt_writer *writer, struct wpt_clocks now);

/* The reader, which runs on a computer. It leaves times as ticks. */

enum wpt_status {
  WPT_OK,
  WPT_FINISHED, /* the end record has been read, and nothing follows it */
  WPT_NOT_A_TRACE,
  WPT_BAD_HEADER,
  WPT_CUT_SHORT,
  WPT_BAD_TAG,
  WPT_LONG_NUMBER,
  WPT_UNLISTED,
  WPT_EXTRA_BYTES
};

/* The fields that its kind doesn't have are 0. */
struct wpt_event {
  size_t offset;
  enum wpt_tag kind;
  uint64_t ticks;
  unsigned component, level, slot, feature;
  uint64_t lost_fast, lost_slow, dropped, kept;
  uint32_t levels;
};

struct wpt_reader {
  struct wpt_header header;
  const uint8_t *bytes;
  size_t size, position;
  bool has_ended;
  enum wpt_status status;
};

/* Reads the header. The bytes must outlive the reader. */
enum wpt_status wpt_open(struct wpt_reader *reader, const uint8_t *bytes, size_t size);

/* After any status but WPT_OK, only the event's offset is valid, and there's no more to read. */
enum wpt_status wpt_next(struct wpt_reader *reader, struct wpt_event *event);

#endif
