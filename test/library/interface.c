// Tests what only the built library shows: how values cross to C, its stack, and its largest inputs.
#include <endian.h>
#include <pthread.h>
#include "../check.h"

static bool says(buswire_Refusal refusal, const char *expected) {
  buswire_Text text = buswire_Refusal_describe(&refusal);
  bool is_same = text.size == strlen(expected) && memcmp(text.data, expected, text.size) == 0;
  if (!is_same) fprintf(stderr, "it says: %.*s\n", (int)text.size, text.data);
  buswire_drop_Text(&text);
  return is_same;
}

static buswire_Refusal must_refuse(buswire_Bytes signature, const buswire_Value *values, size_t count) {
  buswire_Header header = method_return(signature);
  buswire_U8ListOrRefusal result = buswire_encode(&header, (buswire_ValueSlice){values, count});
  CHECK(result.kind == buswire_U8ListOrRefusal_failed);
  return result.failed;
}

static void bad_text_is_refused_without_stopping(void) {
  CHECK(says(must_refuse(TEXT("s"), &VALUE(string, TEXT("\xff")), 1),
             "a string has a zero byte, or isn't UTF-8 (at value 0)"));
  CHECK(says(must_refuse(TEXT("\xff"), NULL, 0), "a type signature is malformed (signature)"));
}

static void a_string_is_a_c_string_inside_the_message(void) {
  buswire_U8List bytes = must_encode(method_return(TEXT("s")), &VALUE(string, TEXT("quiet")), 1);
  buswire_Message message = must_decode(bytes);
  CHECK(message.values.data[0].string.data == bytes.data + bytes.size - sizeof "quiet");
  CHECK(strcmp((const char *)message.values.data[0].string.data, "quiet") == 0);
  buswire_drop_Message(&message);
  buswire_drop_U8List(&bytes);
}

static void so_is_a_signature_that_was_left_out(void) {
  buswire_U8List bytes = must_encode(method_return(TEXT("")), NULL, 0);
  buswire_Message message = must_decode(bytes);
  buswire_Bytes signature = message.header.signature;
  CHECK((uintptr_t)signature.data - (uintptr_t)bytes.data < bytes.size);
  CHECK(signature.size == 0 && strcmp((const char *)signature.data, "") == 0);
  buswire_drop_Message(&message);
  buswire_drop_U8List(&bytes);
}

// Stet code can't tell one NaN from another, so only C can see which bits it's given.
static void a_nan_keeps_its_bits_until_it_is_encoded(uint64_t bits) {
  const uint64_t standard_nan = 0x7ff8000000000000;
  for (int is_big = 0; is_big < 2; is_big++) {
    buswire_Header header = method_return(TEXT("d"));
    header.order = is_big ? buswire_ByteOrder_big : buswire_ByteOrder_little;
    buswire_U8List bytes = must_encode(header, &VALUE(float64, 0), 1);
    uint64_t on_wire = is_big ? htobe64(bits) : htole64(bits);
    memcpy(bytes.data + bytes.size - 8, &on_wire, 8);

    buswire_Message message = must_decode(bytes);
    CHECK(memcmp(&message.values.data[0].float64, &bits, 8) == 0);

    buswire_U8List again = must_encode(header, message.values.data, 1);
    memcpy(&on_wire, again.data + again.size - 8, 8);
    CHECK((is_big ? be64toh(on_wire) : le64toh(on_wire)) == standard_nan);

    buswire_drop_U8List(&again);
    buswire_drop_Message(&message);
    buswire_drop_U8List(&bytes);
  }
}

#define TIMES_4(text) text text text text
#define TIMES_32(text) TIMES_4(TIMES_4(text text))

// The deepest signature, with 32 each of arrays, dictionary entries and structures, is parsed inside
// 64 variants.
static void *round_trip_deepest(void *unused) {
  buswire_Bytes deepest = TEXT(TIMES_32("a{y(") "y" TIMES_32(")}"));
  buswire_Value values[65] = {[64] = VALUE(signature, deepest)};
  for (uint32_t i = 0; i < 64; i++) values[i] = VALUE(variant, {i < 63 ? TEXT("v") : TEXT("g"), 64 - i});

  for (int round = 0; round < 1000; round++) {
    buswire_U8List bytes = must_encode(method_return(TEXT("v")), values, COUNT(values));
    buswire_Message message = must_decode(bytes);
    CHECK(message.values.size == 65 && same_bytes(message.values.data[64].signature, values[64].signature));
    buswire_drop_Message(&message);
    buswire_drop_U8List(&bytes);
  }
  return unused;
}

static void threads_with_small_stacks_take_the_deepest_message(void) {
  pthread_attr_t small;
  pthread_t threads[4];
  CHECK(pthread_attr_init(&small) == 0 && pthread_attr_setstacksize(&small, buswire_stet_deepest_stack) == 0);
  for (int i = 0; i < 4; i++) CHECK(pthread_create(&threads[i], &small, round_trip_deepest, NULL) == 0);
  for (int i = 0; i < 4; i++) CHECK(pthread_join(threads[i], NULL) == 0);
}

// Encodes, decodes and encodes again, prints the times, and returns the message's size.
static size_t round_trip(buswire_Bytes signature, const buswire_Value *values, size_t count) {
  double start = now();
  buswire_U8List bytes = must_encode(method_return(signature), values, count);
  double encoded = now();
  buswire_Message message = must_decode(bytes);
  printf("%-6s %9zu bytes, %8zu values: encoded in %3.0f ms, decoded in %3.0f ms\n", signature.data,
         bytes.size, count, (encoded - start) * 1e3, (now() - encoded) * 1e3);

  CHECK(message.values.size == count);
  buswire_U8List again = must_encode(message.header, message.values.data, count);
  CHECK(same_bytes(bytes_of(again), bytes_of(bytes)));

  size_t size = bytes.size;
  buswire_drop_U8List(&again);
  buswire_drop_Message(&message);
  buswire_drop_U8List(&bytes);
  return size;
}

static void the_largest_sizes_fit_and_no_more(void) {
  enum { MESSAGE = 128 << 20, ARRAY = 64 << 20 };
  uint8_t *letters = malloc(MESSAGE);
  CHECK(letters);
  memset(letters, 'a', MESSAGE);

  // The header takes 32 bytes, a length 4 and a terminator 1.
  CHECK(round_trip(TEXT("s"), &VALUE(string, {letters, MESSAGE - 37}), 1) == MESSAGE);
  CHECK(must_refuse(TEXT("s"), &VALUE(string, {letters, MESSAGE - 36}), 1).reason == buswire_Reason_message_too_long);
  CHECK(round_trip(TEXT("ay"), &VALUE(bytes, {letters, ARRAY}), 1) == ARRAY + 36);
  CHECK(must_refuse(TEXT("ay"), &VALUE(bytes, {letters, ARRAY + 1}), 1).reason == buswire_Reason_array_too_long);
  free(letters);
}

// Fills an array of the largest size with copies of one element, which takes `stride` bytes.
static void largest_array(buswire_Bytes signature, const buswire_Value *element, size_t nodes, size_t stride) {
  size_t count = buswire_max_array_size / stride * nodes;
  buswire_Value *values = malloc((count + 1) * sizeof *values);
  CHECK(values);
  values[0] = VALUE(array, (uint32_t)count);
  for (size_t i = 0; i < count; i++) values[i + 1] = element[i % nodes];
  CHECK(round_trip(signature, values, count + 1) > buswire_max_array_size);
  free(values);
}

static void store_le32(uint8_t *at, size_t number) {
  for (int i = 0; i < 4; i++) at[i] = (uint8_t)(number >> 8 * i);
}

// Decodes a variant that's an array of nearly 64 MiB of zeros, in the body or in an unknown header
// field. The work has to stop where the 1,000 values that are allowed run out.
static void hostile_array(const char *type, bool is_in_header) {
  static const uint8_t start[] = "l\2\0\1" "\0\0\0\0" "\2\0\0\0" "\17\0\0\0" "\5\1u\0\1\0\0\0" "\10\1g\0\1v\0";
  uint8_t *bytes = calloc(buswire_max_array_size, 1);
  CHECK(bytes);
  memcpy(bytes, start, sizeof start);

  size_t at = sizeof start, size = buswire_max_array_size;
  if (is_in_header) bytes[at++] = 99;
  bytes[at++] = (uint8_t)strlen(type);
  strcpy((char *)bytes + at, type);
  size_t length_at = (at + strlen(type) + 4) / 4 * 4;
  size_t first = type[1] == '(' ? (length_at + 11) / 8 * 8 : length_at + 4;
  store_le32(bytes + length_at, size - first);
  if (is_in_header) store_le32(bytes + 12, size - 16);
  else store_le32(bytes + 4, size - sizeof start);

  buswire_MessageOrRefusal result = buswire_decode((buswire_Bytes){bytes, size}, 0, 1000);
  CHECK(result.kind == buswire_MessageOrRefusal_failed && result.failed.reason == buswire_Reason_too_many_values);
  CHECK(result.failed.place.offset < 10000);
  free(bytes);
}

static void the_limit_on_values_stops_a_flood(void) {
  char deep[] = "a((((((((((((((((((((((((((((((((yyyyyyyy))))))))))))))))))))))))))))))))";
  char wide[256] = "aa(";
  memset(wide + 3, 'y', 251);
  wide[254] = ')';
  for (int is_in_header = 0; is_in_header < 2; is_in_header++) {
    hostile_array(deep, is_in_header);
    hostile_array(wide, is_in_header);
  }
}

static void time_a_usual_call(void) {
  enum { ROUNDS = 200000 };
  buswire_Header call = {
    .kind = buswire_Kind_method_call,
    .serial = 7,
    .path = {true, TEXT("/org/example/Power")},
    .interface = {true, TEXT("org.freedesktop.DBus.Properties")},
    .member = {true, TEXT("Set")},
    .destination = {true, TEXT("org.example.Power")},
    .sender = {true, TEXT(":1.42")},
    .signature = TEXT("ssv"),
  };
  buswire_Value values[] = {VALUE(string, TEXT("org.example.Power")), VALUE(string, TEXT("ChargeLimit")),
                            VALUE(variant, {TEXT("u"), 1}), VALUE(uint32, 80)};
  buswire_U8List bytes = must_encode(call, values, COUNT(values));

  double start = now();
  for (int round = 0; round < ROUNDS; round++) {
    buswire_U8List again = must_encode(call, values, COUNT(values));
    buswire_drop_U8List(&again);
  }
  double encoded = now();
  for (int round = 0; round < ROUNDS; round++) {
    buswire_Message message = must_decode(bytes);
    buswire_drop_Message(&message);
  }
  printf("a call of %zu bytes: encoded in %.0f ns, decoded in %.0f ns\n", bytes.size,
         (encoded - start) * 1e9 / ROUNDS, (now() - encoded) * 1e9 / ROUNDS);
  buswire_drop_U8List(&bytes);
}

int main(void) {
  _Static_assert(sizeof(buswire_Value) == 32, "the documents give this as the cost of a value");
  _Static_assert(buswire_stet_deepest_stack < 300 << 10, "the documents give this as enough stack");
  bad_text_is_refused_without_stopping();
  a_string_is_a_c_string_inside_the_message();
  so_is_a_signature_that_was_left_out();
  a_nan_keeps_its_bits_until_it_is_encoded(0xfff0000000000001);  // A signaling one.
  a_nan_keeps_its_bits_until_it_is_encoded(0x7ff8000000abcdef);  // A quiet one.
  threads_with_small_stacks_take_the_deepest_message();
  the_largest_sizes_fit_and_no_more();

  buswire_Value entry[] = {VALUE(dict_entry, 3), VALUE(string, TEXT("stop")), VALUE(variant, {TEXT("u"), 1}),
                           VALUE(uint32, 80)};
  largest_array(TEXT("at"), &VALUE(uint64, 5), 1, 8);
  largest_array(TEXT("a{sv}"), entry, COUNT(entry), 16);
  the_limit_on_values_stops_a_flood();
  time_a_usual_call();
}
