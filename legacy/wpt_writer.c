#include "wpt.h"

#include <string.h>

/* A record or a header entry that is being built. The longest is an overflow, at 53 bytes. */
struct packet {
  uint8_t bytes[53];
  size_t size;
};

static void put_byte(struct packet *packet, unsigned byte) {
  packet->bytes[packet->size++] = (uint8_t)byte;
}

static void put_fixed(struct packet *packet, uint64_t value, unsigned size) {
  for (unsigned i = 0; i < size; i++) put_byte(packet, value >> 8 * i & 0xff);
}

static void put_number(struct packet *packet, uint64_t value) {
  for (; value >= 0x80; value >>= 7) put_byte(packet, (value & 0x7f) | 0x80);
  put_byte(packet, value);
}

static void put_name(struct packet *packet, const char *name) {
  put_byte(packet, strlen(name));
  while (*name) put_byte(packet, *name++);
}

/* Passes the packet straight to the sink, and empties it. */
static void send_packet(struct wpt_writer *writer, struct packet *packet) {
  writer->sink(writer->context, packet->bytes, packet->size);
  packet->size = 0;
}

static bool is_valid_name(const char *name) {
  size_t size = 0;
  while (size <= WPT_MAX_NAME && name[size] >= '!' && name[size] <= '~') size++;
  return size >= 1 && size <= WPT_MAX_NAME && name[size] == 0;
}

static bool is_valid_header(const struct wpt_header *header) {
  if (header->fast_hz == 0 || header->slow_hz == 0) return false;
  if (header->component_count == 0 || header->component_count > WPT_MAX_COMPONENTS) return false;
  if (header->feature_count > WPT_MAX_FEATURES) return false;
  for (unsigned i = 0; i < header->component_count; i++)
    if (!is_valid_name(header->components[i].name)) return false;
  for (unsigned i = 0; i < header->feature_count; i++)
    if (!is_valid_name(header->features[i])) return false;
  return true;
}

bool wpt_start(struct wpt_writer *writer, const struct wpt_header *header, uint8_t *buffer,
               size_t capacity, wpt_sink *sink, void *context) {
  if (!is_valid_header(header)) return false;
  *writer = (struct wpt_writer){.sink = sink, .context = context,
                                .buffer = buffer, .capacity = capacity,
                                .component_count = header->component_count,
                                .feature_count = header->feature_count};

  struct packet packet = {WPT_MAGIC, 4};
  put_fixed(&packet, header->fast_hz, 4);
  put_fixed(&packet, header->slow_hz, 4);
  put_byte(&packet, header->component_count);
  send_packet(writer, &packet);
  for (unsigned i = 0; i < header->component_count; i++) {
    put_name(&packet, header->components[i].name);
    for (unsigned level = 0; level < WPT_LEVELS; level++)
      put_fixed(&packet, header->components[i].microamps[level], 4);
    send_packet(writer, &packet);
  }

  put_byte(&packet, header->feature_count);
  send_packet(writer, &packet);
  for (unsigned i = 0; i < header->feature_count; i++) {
    put_name(&packet, header->features[i]);
    send_packet(writer, &packet);
  }
  return true;
}

/* Returns the ticks of the clock in use since the last record. An overflow counts them as lost. */
static uint64_t advance(struct wpt_writer *writer, struct wpt_clocks now) {
  bool is_running = (writer->levels & 3) != 0;
  uint32_t since_call = is_running ? now.fast - writer->last.fast : now.slow - writer->last.slow;
  uint64_t ticks = writer->carried_ticks + since_call;
  writer->last = now;
  writer->carried_ticks = 0;
  if (writer->dropped > 0) *(is_running ? &writer->lost_fast : &writer->lost_slow) += ticks;
  return ticks;
}

static struct packet start_record(unsigned tag, uint64_t ticks) {
  struct packet record = {{0}, 0};
  put_byte(&record, tag);
  put_number(&record, ticks);
  return record;
}

static struct packet acquire_record(const struct wpt_writer *writer, unsigned slot,
                                    uint64_t ticks) {
  struct packet record = start_record(WPT_ACQUIRE | slot, ticks);
  put_byte(&record, writer->requests[slot].feature);
  put_byte(&record, writer->requests[slot].component);
  return record;
}

/* Adds a record to the buffer, or drops it and returns false. */
static bool store(struct wpt_writer *writer, struct packet record, uint64_t ticks) {
  if (writer->dropped == 0 && record.size <= writer->capacity - writer->used) {
    memcpy(writer->buffer + writer->used, record.bytes, record.size);
    writer->used += record.size;
    return true;
  }

  if (writer->dropped++ == 0) writer->ticks_before_loss = ticks;
  return false;
}

bool wpt_set_level(struct wpt_writer *writer, struct wpt_clocks now, unsigned component,
                   unsigned level) {
  if (component >= writer->component_count || level >= WPT_LEVELS) return false;
  uint64_t ticks = advance(writer, now);
  store(writer, start_record(WPT_LEVEL | level << 4 | component, ticks), ticks);
  writer->levels = (writer->levels & ~(3u << 2 * component)) | level << 2 * component;
  return true;
}

bool wpt_acquire(struct wpt_writer *writer, struct wpt_clocks now, unsigned slot, unsigned feature,
                 unsigned component) {
  if (slot >= WPT_SLOTS || feature >= writer->feature_count || component >= writer->component_count)
    return false;
  uint64_t ticks = advance(writer, now);
  uint64_t bit = (uint64_t)1 << slot;
  writer->requests[slot].feature = (uint8_t)feature;
  writer->requests[slot].component = (uint8_t)component;
  writer->held |= bit;
  if (store(writer, acquire_record(writer, slot, ticks), ticks)) writer->logged |= bit;
  else writer->logged &= ~bit;
  return true;
}

bool wpt_release(struct wpt_writer *writer, struct wpt_clocks now, unsigned slot) {
  if (slot >= WPT_SLOTS) return false;
  uint64_t ticks = advance(writer, now);
  store(writer, start_record(WPT_RELEASE | slot, ticks), ticks);
  writer->held &= ~((uint64_t)1 << slot);
  writer->logged &= writer->held;
  return true;
}

void wpt_tick(struct wpt_writer *writer, struct wpt_clocks now) {
  uint64_t ticks = advance(writer, now);
  store(writer, start_record(WPT_TICK, ticks), ticks);
}

/* These records bypass the buffer, so they can't be dropped in their turn. */
static void end_overflow(struct wpt_writer *writer, struct wpt_clocks now) {
  advance(writer, now);
  struct packet record = start_record(WPT_OVERFLOW, writer->ticks_before_loss);
  put_number(&record, writer->lost_fast);
  put_number(&record, writer->lost_slow);
  put_number(&record, writer->dropped);
  put_fixed(&record, writer->levels, 4);
  put_fixed(&record, writer->logged, 8);
  send_packet(writer, &record);

  for (unsigned slot = 0; slot < WPT_SLOTS; slot++) {
    if (!((writer->held & ~writer->logged) >> slot & 1)) continue;
    record = acquire_record(writer, slot, 0);
    send_packet(writer, &record);
  }

  writer->logged = writer->held;
  writer->dropped = writer->lost_fast = writer->lost_slow = 0;
}

void wpt_flush(struct wpt_writer *writer, struct wpt_clocks now) {
  /* A flush leaves its ticks to the next record, unless they might outgrow a number's 63 bits. */
  if (writer->dropped == 0) writer->carried_ticks = advance(writer, now);
  if (writer->carried_ticks > INT64_MAX - UINT32_MAX) wpt_tick(writer, now);

  if (writer->used > 0) writer->sink(writer->context, writer->buffer, writer->used);
  writer->used = 0;
  if (writer->dropped > 0) end_overflow(writer, now);
}

void wpt_finish(struct wpt_writer *writer, struct wpt_clocks now) {
  wpt_flush(writer, now);
  struct packet record = start_record(WPT_END, advance(writer, now));
  send_packet(writer, &record);
}
