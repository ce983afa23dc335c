// Counts the library's memory while decoders hear streams of every kind. It exits with 1 if a
// decoder holds a byte more after any push than it did when it was new, if a push needs more than
// its share, or if anything is left once the decoder is dropped.
#include <stdio.h>
#include <stdlib.h>
#include <string.h>
#include "check.h"
#include "radiolink.h"

// README.md promises this many bytes for each bit of a frame, including what a push borrows.
enum { BYTES_PER_BIT = 12, MARKER_SIZE = 64, STRENGTH = 100 };

// Each block begins with its size.
typedef union {
  size_t size;
  max_align_t alignment;
} Header;

static size_t held, peak;

static void *resize(void *block, size_t size) {
  Header *header = block ? (Header *)block - 1 : NULL;
  held += size;
  if (held > peak) peak = held;
  if (header) held -= header->size;

  header = realloc(header, sizeof *header + size);
  CHECK(header);
  header->size = size;
  return header + 1;
}

static void *allocate(size_t size) { return resize(NULL, size); }
static void *allocate_zeros(size_t size) { return memset(allocate(size), 0, size); }

static void release(void *block) {
  if (!block) return;
  Header *header = (Header *)block - 1;
  held -= header->size;
  free(header);
}

typedef enum { FRAMES, INVERTED, UNMARKED, BODILESS, MARKERS, STATIC, SILENCE, KIND_COUNT } Kind;

// Returns the value at one position of a frame's time.
static int8_t heard(Kind kind, const bool *frame, size_t at) {
  int8_t clean = frame[kind == MARKERS ? at % MARKER_SIZE : at] ? STRENGTH : -STRENGTH;
  switch (kind) {
    case INVERTED: return -clean;
    case UNMARKED: return at < MARKER_SIZE ? 0 : clean;
    case BODILESS: return at < MARKER_SIZE ? clean : 0;
    case MARKERS: return at < 40 * MARKER_SIZE ? clean : 0;  // Each costs two whole decodings.
    case STATIC: return (int8_t)rand();
    case SILENCE: return 0;
    default: return clean;
  }
}

static void listen(int64_t capacity, long round_count) {
  static uint8_t text[radiolink_max_capacity];
  radiolink_BoolListOrProblem frame = radiolink_encode((radiolink_Bytes){text, capacity}, capacity);
  CHECK(frame.kind == radiolink_BoolListOrProblem_ok);
  size_t without_decoder = peak = held;

  radiolink_DecoderOrProblem decoder = radiolink_Decoder_new(capacity);
  CHECK(decoder.kind == radiolink_DecoderOrProblem_ok);
  size_t when_new = held;
  CHECK(when_new > without_decoder);  // Otherwise nothing is being counted.

  long delivered = 0;
  for (long turn = 0; turn < round_count * KIND_COUNT; turn++) {
    for (size_t at = 0; at < frame.ok.size; at++) {
      int8_t value = heard((Kind)(turn % KIND_COUNT), frame.ok.data, at);
      radiolink_MessageOrNone got = radiolink_Decoder_push(&decoder.ok, value);
      delivered += got.is_some;
      if (got.is_some) radiolink_drop_Message(&got.value);
      CHECK(held == when_new);
    }
  }

  printf("capacity %5ld: holds %7zu bytes, and %8zu at most\n", (long)capacity,
         when_new - without_decoder, peak - without_decoder);
  CHECK(delivered == 3 * round_count);
  CHECK(peak - without_decoder <= BYTES_PER_BIT * frame.ok.size);
  radiolink_drop_Decoder(&decoder.ok);
  radiolink_drop_BoolList(&frame.ok);
  CHECK(held == 0);
}

int main(void) {
  static const radiolink_Allocator counter = {allocate, allocate_zeros, resize, release};
  radiolink_use_allocator(&counter);
  listen(1, 5000);
  listen(160, 500);
  listen(radiolink_max_capacity, 1);
  return 0;
}
