// Tests which answers to the demo's request for its name make it exit.
// Usage: bus_name PATH_OF_THE_DEMO
#define _GNU_SOURCE
#include "fake_bus.h"

// RequestName's results are 1 to 4, and only 1 grants the name. Here 0 stands for an error.
static void send_answer(buswire_Bytes sender, uint32_t serial, uint32_t result) {
  buswire_Header answer = method_return(result == 0 ? TEXT("") : TEXT("u"));
  answer.reply_serial.value = serial;
  answer.sender = (buswire_BytesOrNone){true, sender};
  if (result == 0) {
    answer.kind = buswire_Kind_error;
    answer.error_name = (buswire_BytesOrNone){true, TEXT("org.freedesktop.DBus.Error.AccessDenied")};
  }
  send_message(connection, answer, &VALUE(uint32, result), result != 0);
}

static int exit_code_after(buswire_Bytes sender, uint32_t result, bool is_about_the_name) {
  send_answer(sender, start_fake_bus() + !is_about_the_name, result);
  return stop_fake_bus();
}

static void it_fails_just_if_the_bus_itself_withholds_its_name(void) {
  for (uint32_t result = 0; result <= 4; result++) {
    CHECK(exit_code_after(TEXT("org.freedesktop.DBus"), result, true) == (result != 1));
    CHECK(exit_code_after(TEXT("org.freedesktop.DBus"), result, false) == 0);
    CHECK(exit_code_after(TEXT(":1.7"), result, true) == 0);
  }
}

// Any serial may be used again, and the bus answers whatever it can't deliver.
static void once_it_has_its_name_no_answer_ends_it(void) {
  uint32_t request = start_fake_bus();
  send_answer(TEXT("org.freedesktop.DBus"), request, 1);
  for (int round = 0; round < 2000; round++) {
    uint32_t serial = one_in(4) ? UINT32_MAX - random() % 4 : 1 + random() % (one_in(2) ? 2 * request : UINT32_MAX);
    send_answer(one_in(4) ? TEXT(":1.7") : TEXT("org.freedesktop.DBus"), serial, random() % 5);
    CHECK(check_that_it_answers() == 0);
  }
  CHECK(stop_fake_bus() == 0);
}

int main(int argc, char **argv) {
  CHECK(argc == 2);
  prepare_to_test(argv[1]);
  it_fails_just_if_the_bus_itself_withholds_its_name();
  once_it_has_its_name_no_answer_ends_it();
}
