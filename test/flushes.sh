#!/bin/sh
# Flushes the C writer for more ticks than one record can hold. That takes two billion calls, so
# they're made from C.
set -eu
legacy=$(dirname "$0")/../legacy

cat > flushes.c << 'END'
#include <stdio.h>
#include "wpt_writer.c"

static void print(void *file, const uint8_t *bytes, size_t size) { fwrite(bytes, 1, size, file); }

int main(void) {
  struct wpt_header header = {
      .fast_hz = 1, .slow_hz = UINT32_MAX, .component_count = 1, .components = {{"cpu"}}};
  struct wpt_writer writer;
  struct wpt_clocks now = {0, 0};
  uint8_t buffer[16];
  if (!wpt_start(&writer, &header, buffer, sizeof buffer, print, stdout)) return 1;

  for (uint32_t second = 0; second < 2200000000u; second++) {
    now.slow += header.slow_hz;
    wpt_flush(&writer, now);
  }
  wpt_finish(&writer, now);
}
END
cc -O2 -I"$legacy" -o flushes flushes.c
./flushes > flushes.wpt

"$PROGRAM" events flushes.wpt > out
diff - out << 'END'
2147483648.000000  tick
2200000000.000000  end
END
