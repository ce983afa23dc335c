// Counts the library's memory while decoders hear streams of every kind. It exits with 1 if a
// decoder holds a byte more after any push than it did when it was new, if a push needs more than
// its share, or if anything is left once the decoder is dropped.
#include <stdio.h>
#include <stdlib.h>
#include <string.h>
#include "check.h"
#include "radiolink.h"

// At each hold, README.md promises this many bytes for each bit of a frame, including what a push
// borrows.
static const size_t bytes_per_bit[] = {12, 16, 17, 18};

enum { MARKER_SIZE = 64, STRENGTH = 100 };

// Each block begins with its size.
typedef union {
  size_t size;
  max_align_t alignment;
} Header;

static size_t held, peak;

static void *resize(void *block, size_t size) {
  Header *header = block ? (Header *)block - 1 : NULL;
  held += size;
  if (held > peak) peak = held;
  if (header) held -= header->size;

  header = realloc(header, sizeof *header + size);
  CHECK(header);
  header->size = size;
  return header + 1;
}

static void *allocate(size_t size) { return resize(NULL, size); }
static void *allocate_zeros(size_t size) { return memset(allocate(size), 0, size); }

static void release(void *block) {
  if (!block) return;
  Header *header = (Header *)block - 1;
  held -= header->size;
  free(header);
}

typedef enum {
  FRAMES, INVERTED, UNMARKED, FRONT, BACK, BODILESS, MARKERS, STATIC, SILENCE, KIND_COUNT
} Kind;

// Returns the value at one position of a frame's time.
static int8_t heard(Kind kind, radiolink_BoolList frame, size_t marker_count, size_t at) {
  size_t piece = (frame.size - MARKER_SIZE) * 2 / 5;
  int8_t clean = frame.data[kind == MARKERS ? at % MARKER_SIZE : at] ? STRENGTH : -STRENGTH;
  switch (kind) {
    case INVERTED: return -clean;
    case UNMARKED: return at < MARKER_SIZE ? 0 : clean;
    case FRONT: return at < MARKER_SIZE + piece ? clean : 0;
    case BACK: return at < MARKER_SIZE || at >= frame.size - piece ? clean : 0;
    case BODILESS: return at < MARKER_SIZE ? clean : 0;
    case MARKERS: return at < marker_count * MARKER_SIZE ? clean : 0;
    case STATIC: return (int8_t)rand();
    case SILENCE: return 0;
    default: return clean;
  }
}

// Each marker costs whole decodings, and more of them at a higher hold.
static void listen(int64_t capacity, int64_t hold, long round_count, size_t marker_count) {
  static uint8_t text[radiolink_max_capacity];
  radiolink_BoolListOrProblem frame = radiolink_encode((radiolink_Bytes){text, capacity}, capacity);
  CHECK(frame.kind == radiolink_BoolListOrProblem_ok);
  size_t without_decoder = peak = held;

  radiolink_DecoderOrProblem decoder = radiolink_Decoder_with_hold(capacity, hold);
  CHECK(decoder.kind == radiolink_DecoderOrProblem_ok);
  size_t when_new = held;
  CHECK(when_new > without_decoder);  // Otherwise nothing is being counted.

  long delivered = 0;
  for (long turn = 0; turn < round_count * KIND_COUNT; turn++) {
    for (size_t at = 0; at < frame.ok.size; at++) {
      int8_t value = heard((Kind)(turn % KIND_COUNT), frame.ok, marker_count, at);
      radiolink_MessageOrNone got = radiolink_Decoder_push(&decoder.ok, value);
      delivered += got.is_some;
      if (got.is_some) radiolink_drop_Message(&got.value);
      CHECK(held == when_new);
    }
  }

  printf("capacity %5ld, hold %d: keeps %7zu bytes, and %8zu at most\n", (long)capacity, (int)hold,
         when_new - without_decoder, peak - without_decoder);
  CHECK(delivered == (hold == 0 ? 3 : 4) * round_count);
  CHECK(peak - without_decoder <= bytes_per_bit[hold] * frame.ok.size);
  radiolink_drop_Decoder(&decoder.ok);
  radiolink_drop_BoolList(&frame.ok);
  CHECK(held == 0);
}

int main(void) {
  static const radiolink_Allocator counter = {allocate, allocate_zeros, resize, release};
  radiolink_use_allocator(&counter);
  listen(1, 0, 5000, 40);
  listen(160, 0, 500, 40);
  listen(radiolink_max_capacity, 0, 1, 40);
  for (int64_t hold = 1; hold <= radiolink_max_hold; hold++) {
    listen(1, hold, 500, 40);
    listen(160, hold, 10, 40);
    listen(radiolink_max_capacity, hold, 1, 1);
  }
  return 0;
}
