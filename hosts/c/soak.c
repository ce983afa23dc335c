// Sends numbered messages over a simulated link, and checks all that comes out. The link has steady
// noise, and some frames also suffer a fade, a slip or an inversion. It exits with 1 if a message
// is wrong, repeated or miscounted, or if frames are lost that should have been repaired.
//
//   soak [FRAMES]
#include <math.h>
#include <stdio.h>
#include <stdlib.h>
#include <string.h>
#include "check.h"
#include "radiolink.h"

enum { CAPACITY = 64, STRENGTH = 40, NOISE = 18 };

typedef enum { NONE, SHORT_FADE, LOST_MARKER, LONG_FADE, SLIP, INVERSION, TROUBLE_COUNT } Trouble;
static const char *const trouble_names[] = {"noise only", "short fade", "lost marker",
                                            "long fade",  "slip",       "inversion"};

// A fixed xorshift sequence, so that a failure can be repeated.
static uint64_t below(uint64_t limit) {
  static uint64_t state = 88172645463325252u;
  state ^= state << 13;
  state ^= state >> 7;
  state ^= state << 17;
  return (state >> 11) % limit;
}

// Adds Gaussian noise to a signal, and rounds it as a radio would.
static int8_t with_noise(int signal) {
  double radius = sqrt(-2 * log((below(1 << 30) + 1.0) / (1 << 30)));
  double value = signal + NOISE * radius * cos(2 * M_PI * below(1 << 30) / (1 << 30));
  return (int8_t)lround(fmax(-128, fmin(127, value)));
}

typedef struct {
  radiolink_Decoder decoder;
  int sign;  // 1, or -1 while the link is inverted.
} Link;

// Sends one frame, and returns whether its message was delivered.
static bool transmit(Link *link, radiolink_Bytes text, Trouble trouble) {
  radiolink_BoolListOrProblem encoded = radiolink_encode(text, CAPACITY);
  CHECK(encoded.kind == radiolink_BoolListOrProblem_ok);
  size_t size = encoded.ok.size;
  CHECK((int64_t)size == radiolink_frame_size(CAPACITY).ok);

  size_t at = trouble == LOST_MARKER ? 0 : size / 4 + below(size / 4);
  size_t fade = trouble == SHORT_FADE ? size / 8 : trouble == LONG_FADE ? size / 2 : 0;
  if (trouble == LOST_MARKER) fade = 64;

  radiolink_Repairs damage = {0, 0};
  bool is_delivered = false;
  for (size_t i = 0; i < size; i++) {
    if (i == at && trouble == SLIP) i += 1 + below(8);
    if (i == at && trouble == INVERSION) link->sign = -link->sign;
    int sign = encoded.ok.data[i] ? link->sign : -link->sign;
    int8_t value = with_noise(at <= i && i < at + fade ? 0 : sign * STRENGTH);
    damage.corrected += value * sign < 0;
    damage.filled += value == 0;

    radiolink_MessageOrNone got = radiolink_Decoder_push(&link->decoder, value);
    if (!got.is_some) continue;
    CHECK(i == size - 1);
    CHECK(got.value.bytes.size == text.size && !memcmp(got.value.bytes.data, text.data, text.size));
    CHECK((got.value.polarity == radiolink_Polarity_inverted) == (link->sign < 0));
    CHECK(got.value.repairs.corrected == damage.corrected);
    CHECK(got.value.repairs.filled == damage.filled);
    radiolink_drop_Message(&got.value);
    is_delivered = true;
  }

  radiolink_drop_BoolList(&encoded.ok);
  return is_delivered;
}

int main(int argc, char **argv) {
  long frame_count = argc > 1 ? atol(argv[1]) : 5000;
  radiolink_DecoderOrProblem made = radiolink_Decoder_new(CAPACITY);
  CHECK(made.kind == radiolink_DecoderOrProblem_ok);
  Link link = {.decoder = made.ok, .sign = 1};
  CHECK(radiolink_Decoder_lock(&link.decoder) == radiolink_Lock_searching);

  long sent[TROUBLE_COUNT] = {0}, delivered[TROUBLE_COUNT] = {0};
  bool is_aligned = false;
  for (long number = 0; number < frame_count; number++) {
    char text[CAPACITY];
    int size = snprintf(text, sizeof text, "message %ld from the village", number);
    Trouble trouble = (Trouble)below(TROUBLE_COUNT);
    bool is_delivered = transmit(&link, (radiolink_Bytes){(uint8_t *)text, (size_t)size}, trouble);
    sent[trouble]++;
    delivered[trouble] += is_delivered;

    // After a slip, only a marker can show where frames are.
    if (trouble != LOST_MARKER) is_aligned = trouble != SLIP;
    if (is_aligned) CHECK(radiolink_Decoder_lock(&link.decoder) == radiolink_Lock_locked);
    if (is_aligned && (trouble == NONE || trouble == LOST_MARKER)) CHECK(is_delivered);
  }

  // In about one short fade in 700, the noise makes some other data likelier than what was sent.
  CHECK(sent[SHORT_FADE] - delivered[SHORT_FADE] <= 1 + sent[SHORT_FADE] / 200);

  for (int trouble = 0; trouble < TROUBLE_COUNT; trouble++) {
    printf("%-12s %5ld of %5ld delivered\n", trouble_names[trouble], delivered[trouble],
           sent[trouble]);
  }
  radiolink_drop_Decoder(&link.decoder);
  return 0;
}
