// A small relay, with standard input and output in place of the radio. The "air" between the two
// ends has one signed byte for each bit, which is the confidence that a radio would report.
//
//   relay send CAPACITY [COPIES]   turns each line into a frame, and sends it that many times
//   relay receive CAPACITY [HOLD]  prints each message as a line, and its repairs to standard error
#define _POSIX_C_SOURCE 200809L
#include <inttypes.h>
#include <stdio.h>
#include <stdlib.h>
#include <string.h>
#include "radiolink.h"

enum { STRENGTH = 100, MAX_COPIES = 4, USAGE_ERROR = 2 };

static int usage(void) {
  fprintf(stderr,
          "usage: relay send CAPACITY [COPIES], or relay receive CAPACITY [HOLD]\n"
          "CAPACITY is from 1 to %d bytes, COPIES from 1 to %d, and HOLD from 0 to %d\n",
          radiolink_max_capacity, MAX_COPIES, radiolink_max_hold);
  return USAGE_ERROR;
}

// A radio's stream never ends, so a failure can't wait until then to be reported.
static bool has_failed(void) { return ferror(stdin) || ferror(stdout); }

static int send_lines(int64_t capacity, int64_t copies) {
  if (radiolink_frame_size(capacity).kind == radiolink_IntOrProblem_failed) return usage();
  if (copies < 1 || copies > MAX_COPIES) return usage();

  int status = EXIT_SUCCESS;
  char *line = NULL;
  size_t room = 0;
  for (ssize_t size; !has_failed() && (size = getline(&line, &room, stdin)) > 0;) {
    if (ferror(stdin)) break;  // This is only part of a line.
    if (line[size - 1] == '\n') size--;
    radiolink_Bytes message = {(const uint8_t *)line, (size_t)size};
    radiolink_BoolListOrProblem bits = radiolink_encode(message, capacity);
    if (bits.kind == radiolink_BoolListOrProblem_failed) {
      fprintf(stderr, "not sent: %zd bytes don't fit in %" PRId64 "\n", size, capacity);
      status = EXIT_FAILURE;
      continue;
    }

    for (int64_t copy = 0; copy < copies; copy++) {
      for (size_t i = 0; i < bits.ok.size; i++) putchar(bits.ok.data[i] ? STRENGTH : -STRENGTH);
    }
    fflush(stdout);
    radiolink_drop_BoolList(&bits.ok);
  }

  free(line);
  return status;
}

static void print_message(const radiolink_Message *message, bool logs_repeats) {
  if (message->bytes.size > 0) fwrite(message->bytes.data, 1, message->bytes.size, stdout);
  putchar('\n');
  fflush(stdout);
  if (ferror(stdout)) return;

  char frames[32] = "";
  if (message->frame_count > 1) {
    snprintf(frames, sizeof frames, ", %" PRId64 " frames", message->frame_count);
  }
  fprintf(stderr, "  %s, %" PRId64 " bits corrected, %" PRId64 " filled%s%s\n",
          message->polarity == radiolink_Polarity_inverted ? "inverted" : "upright",
          message->repairs.corrected, message->repairs.filled, frames,
          logs_repeats && message->is_repeat ? ", repeat" : "");
}

static void hear(radiolink_Decoder *decoder, int8_t confidence, bool logs_repeats) {
  radiolink_MessageOrNone message = radiolink_Decoder_push(decoder, confidence);
  if (!message.is_some) return;
  print_message(&message.value, logs_repeats);
  radiolink_drop_Message(&message.value);
}

static int receive_messages(int64_t capacity, int64_t hold, bool logs_repeats) {
  radiolink_DecoderOrProblem made = radiolink_Decoder_with_hold(capacity, hold);
  if (made.kind == radiolink_DecoderOrProblem_failed) return usage();

  radiolink_Decoder *decoder = &made.ok;
  for (int byte; !has_failed() && (byte = getchar()) != EOF;) {
    hear(decoder, (int8_t)byte, logs_repeats);
  }

  // A frame that a slip or the end of the input cut short is still waiting for its last bits.
  for (int64_t left = radiolink_frame_size(capacity).ok; left > 0; left--) {
    hear(decoder, 0, logs_repeats);
  }

  radiolink_drop_Decoder(decoder);
  return EXIT_SUCCESS;
}

static bool parse_number(const char *text, int64_t *number) {
  char *end;
  *number = strtoll(text, &end, 10);
  return end != text && *end == '\0';
}

int main(int argc, char **argv) {
  if (argc != 3 && argc != 4) return usage();
  bool has_option = argc == 4;
  int64_t capacity, option = 0;
  if (!parse_number(argv[2], &capacity)) return usage();
  if (has_option && !parse_number(argv[3], &option)) return usage();

  int status;
  if (strcmp(argv[1], "send") == 0) status = send_lines(capacity, has_option ? option : 1);
  else if (strcmp(argv[1], "receive") == 0) status = receive_messages(capacity, option, has_option);
  else return usage();

  // If getline runs out of memory, it stops short of the end without marking an error.
  if (status != USAGE_ERROR && (has_failed() || !feof(stdin))) {
    fputs("relay: input or output failed\n", stderr);
    return EXIT_FAILURE;
  }
  return status;
}
