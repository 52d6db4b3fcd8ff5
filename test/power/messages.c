// Tests that the demo outlives random, damaged and overlong messages, and answers whoever waits.
// Usage: messages PATH_OF_THE_DEMO
#define _GNU_SOURCE
#include <endian.h>
#include "fake_bus.h"

// Sends a message's first 16 bytes, and then as many zeros as those declare.
static void send_sized(bool is_big, uint32_t fields_size, uint32_t body_size, uint32_t descriptors) {
  uint32_t prefix[] = {0, body_size, 1, fields_size};
  for (size_t i = 1; i < COUNT(prefix); i++) prefix[i] = is_big ? htobe32(prefix[i]) : htole32(prefix[i]);
  memcpy(prefix, is_big ? "B\1\0\1" : "l\1\0\1", 4);
  send_with_descriptors((buswire_Bytes){(const uint8_t *)prefix, sizeof prefix}, descriptors);

  static uint8_t zeros[1 << 20];
  for (size_t left = ((size_t)fields_size + 7) / 8 * 8 + body_size; left > 0;) {
    size_t size = left < sizeof zeros ? left : sizeof zeros;
    send_bytes(connection, (buswire_Bytes){zeros, size});
    left -= size;
  }
}

// A bus checks a message's size before it adds the sender's field, which takes 16 bytes or so.
static void it_outlives_a_message_that_the_bus_made_too_long(void) {
  start_fake_bus();
  send_sized(false, 96, buswire_max_message_size - 96, 0);
  check_that_it_answers();
  CHECK(stop_fake_bus() == 0);
}

static uint32_t near(uint32_t size) { return size - 100 + random() % 400; }

static void send_random_size(void) {
  uint32_t fields_size = near(one_in(2) ? buswire_max_array_size : 100);
  uint32_t body_size = near(one_in(2) ? buswire_max_message_size - fields_size : 100);
  send_sized(one_in(2), fields_size, body_size, random() % (MOST_DRAFT_DESCRIPTORS + 1));
}

static void it_outlives_any_message_that_has_the_size_it_declares(void) {
  start_fake_bus();
  for (int round = 0; round < 20000; round++) {
    if (round % 1000 == 0) send_random_size();
    else send_random_message();
    check_that_it_answers();
  }

  char byte;
  CHECK(close(pipe_ends[1]) == 0);
  CHECK_SOON(read(pipe_ends[0], &byte, 1) == 0);
  CHECK(stop_fake_bus() == 0);
}

// The demo has none of the methods that these tests call.
static void check_that_it_gets_one_error(const buswire_Header *call) {
  if (buswire_expects_reply(call)) {
    buswire_Header reply = receive_header(connection);
    CHECK(reply.kind == buswire_Kind_error && reply.reply_serial.value == call->serial);
    CHECK(reply.destination.is_some == call->sender.is_some);
    CHECK(!call->sender.is_some || same_bytes(reply.destination.value, call->sender.value));
  }
  CHECK(check_that_it_answers() == 0);
}

static void a_caller_that_waits_is_answered_whatever_its_body(void) {
  static Draft draft;
  start_fake_bus();
  for (int round = 0; round < 20000; round++) {
    write_random_message(&draft);
    buswire_Bytes bytes = {draft.bytes, draft.size};
    buswire_MessageOrRefusal intact = buswire_decode(bytes, draft.descriptors, DEMO_MAX_VALUES);
    if (intact.kind == buswire_MessageOrRefusal_failed) continue;

    uint32_t body_size;
    memcpy(&body_size, draft.bytes + 4, 4);
    body_size = draft.is_big ? be32toh(body_size) : le32toh(body_size);
    if (body_size > 0) draft.bytes[draft.size - 1 - random() % body_size] = (uint8_t)random();
    send_with_descriptors(bytes, draft.descriptors);
    check_that_it_gets_one_error(&intact.ok.header);
    buswire_drop_Message(&intact.ok);
  }

  static buswire_Value values[2000];
  buswire_Header call = demo_call(TEXT("SetFans"), TEXT("au"));
  for (uint32_t count = 1; count < COUNT(values); count++) {
    values[0] = VALUE(array, count);
    values[count] = VALUE(uint32, count);
    send_message(connection, call, values, 1 + count);
    check_that_it_gets_one_error(&call);
  }
  CHECK(stop_fake_bus() == 0);
}

static void it_takes_a_call_with_its_most_values_and_no_more(void) {
  static buswire_Value values[DEMO_MAX_VALUES + 1];
  for (size_t i = 1; i < COUNT(values); i++) values[i] = VALUE(uint32, 0);
  start_fake_bus();
  values[0] = VALUE(array, DEMO_MAX_VALUES - 1);
  send_message(connection, demo_call(TEXT("SetFans"), TEXT("au")), values, DEMO_MAX_VALUES);
  CHECK(is_error(receive_header(connection), TEXT("org.freedesktop.DBus.Error.UnknownMethod")));
  values[0] = VALUE(array, DEMO_MAX_VALUES);
  send_message(connection, demo_call(TEXT("SetFans"), TEXT("au")), values, DEMO_MAX_VALUES + 1);
  CHECK(is_error(receive_header(connection), TEXT("org.freedesktop.DBus.Error.LimitsExceeded")));
  CHECK(stop_fake_bus() == 0);
}

int main(int argc, char **argv) {
  CHECK(argc == 2);
  prepare_to_test(argv[1]);
  it_outlives_a_message_that_the_bus_made_too_long();
  it_outlives_any_message_that_has_the_size_it_declares();
  a_caller_that_waits_is_answered_whatever_its_body();
  it_takes_a_call_with_its_most_values_and_no_more();
}
