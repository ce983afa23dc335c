// A small relay, with standard input and output in place of the radio. The "air" between the two
// ends has one signed byte for each bit, which is the confidence that a radio would report.
//
//   relay send CAPACITY     turns each line into a frame
//   relay receive CAPACITY  prints each message as a line, and its repairs to standard error
#define _POSIX_C_SOURCE 200809L
#include <inttypes.h>
#include <stdio.h>
#include <stdlib.h>
#include <string.h>
#include "radiolink.h"

enum { STRENGTH = 100, USAGE_ERROR = 2 };

static int usage(void) {
  fprintf(stderr, "usage: relay send|receive CAPACITY, which is from 1 to %d bytes\n",
          radiolink_max_capacity);
  return USAGE_ERROR;
}

// A radio's stream never ends, so a failure can't wait until then to be reported.
static bool has_failed(void) { return ferror(stdin) || ferror(stdout); }

static int send_lines(int64_t capacity) {
  if (radiolink_frame_size(capacity).kind == radiolink_IntOrProblem_failed) return usage();

  int status = EXIT_SUCCESS;
  char *line = NULL;
  size_t room = 0;
  for (ssize_t size; !has_failed() && (size = getline(&line, &room, stdin)) > 0;) {
    if (ferror(stdin)) break;  // This is only part of a line.
    if (line[size - 1] == '\n') size--;
    radiolink_Bytes message = {(const uint8_t *)line, (size_t)size};
    radiolink_BoolListOrProblem bits = radiolink_encode(message, capacity);
    if (bits.kind == radiolink_BoolListOrProblem_failed) {
      fprintf(stderr, "not sent: %zd bytes don't fit in %" PRId64 "\n", size, capacity);
      status = EXIT_FAILURE;
      continue;
    }

    for (size_t i = 0; i < bits.ok.size; i++) putchar(bits.ok.data[i] ? STRENGTH : -STRENGTH);
    fflush(stdout);
    radiolink_drop_BoolList(&bits.ok);
  }

  free(line);
  return status;
}

static void print_message(const radiolink_Message *message) {
  if (message->bytes.size > 0) fwrite(message->bytes.data, 1, message->bytes.size, stdout);
  putchar('\n');
  fflush(stdout);
  if (ferror(stdout)) return;
  fprintf(stderr, "  %s, %" PRId64 " bits corrected, %" PRId64 " filled\n",
          message->polarity == radiolink_Polarity_inverted ? "inverted" : "upright",
          message->repairs.corrected, message->repairs.filled);
}

static void hear(radiolink_Decoder *decoder, int8_t confidence) {
  radiolink_MessageOrNone message = radiolink_Decoder_push(decoder, confidence);
  if (!message.is_some) return;
  print_message(&message.value);
  radiolink_drop_Message(&message.value);
}

static int receive_messages(int64_t capacity) {
  radiolink_DecoderOrProblem made = radiolink_Decoder_new(capacity);
  if (made.kind == radiolink_DecoderOrProblem_failed) return usage();

  radiolink_Decoder *decoder = &made.ok;
  for (int byte; !has_failed() && (byte = getchar()) != EOF;) hear(decoder, (int8_t)byte);

  // A frame that a slip or the end of the input cut short is still waiting for its last bits.
  for (int64_t left = radiolink_frame_size(capacity).ok; left > 0; left--) hear(decoder, 0);

  radiolink_drop_Decoder(decoder);
  return EXIT_SUCCESS;
}

int main(int argc, char **argv) {
  if (argc != 3) return usage();
  char *end;
  int64_t capacity = strtoll(argv[2], &end, 10);
  if (*end != '\0') return usage();

  int status;
  if (strcmp(argv[1], "send") == 0) status = send_lines(capacity);
  else if (strcmp(argv[1], "receive") == 0) status = receive_messages(capacity);
  else return usage();

  // If getline runs out of memory, it stops short of the end without marking an error.
  if (status != USAGE_ERROR && (has_failed() || !feof(stdin))) {
    fputs("relay: input or output failed\n", stderr);
    return EXIT_FAILURE;
  }
  return status;
}
