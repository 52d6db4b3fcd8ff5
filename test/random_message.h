// Writes random messages without the library's encoder, so they have what it never writes: header
// fields in any order, unknown and missing fields, and nesting on both sides of each limit.
#pragma once
#include "check.h"

enum { MOST_DRAFT_DESCRIPTORS = 3 };  // A few are enough to have indexes in and out of range.

typedef struct {
  uint8_t bytes[1 << 16];
  size_t size;
  bool is_big;
  uint32_t descriptors;
  bool has_its_descriptors;  // Whether every index is known to be in range.
  size_t too_deep_array;  // Where the first array that's inside 64 containers starts, or 0.
} Draft;

static bool one_in(int count) { return random() % count == 0; }

#define PICK(...) ((const char *[]){__VA_ARGS__}[random() % COUNT(((const char *[]){__VA_ARGS__}))])

// ---- Types ----

// Each of these writes one complete type at `out`, and returns where it ends.
static char *basic_type(const Draft *draft, char *out) {
  *out = "ybnqiuxtdsogh"[random() % (draft->descriptors > 0 ? 13 : 12)];
  return out + 1;
}

static char *bushy_type(const Draft *draft, char *out, int levels) {
  switch (levels > 0 ? random() % 8 : 7) {
    case 0: return stpcpy(out, "v");
    case 1: return bushy_type(draft, stpcpy(out, "a"), levels - 1);
    case 2: return stpcpy(bushy_type(draft, basic_type(draft, stpcpy(out, "a{")), levels - 1), "}");
    case 3:
      *out++ = '(';
      for (int left = random() % 3; left >= 0; left--) out = bushy_type(draft, out, levels - 1);
      return stpcpy(out, ")");
    default: return basic_type(draft, out);
  }
}

static char *deep_type(const Draft *draft, char *out) {
  static const char *const layers[][2] = {{"a", ""}, {"(", ")"}, {"a(", ")"}, {"(a", ")"}, {"a{y", "}"}};
  const char *const *layer = layers[random() % COUNT(layers)];
  int count = 30 + random() % 4;
  for (int i = 0; i < count; i++) out = stpcpy(out, layer[0]);
  out = bushy_type(draft, out, 1);
  for (int i = 0; i < count; i++) out = stpcpy(out, layer[1]);
  return out;
}

static void random_types(const Draft *draft, char out[256], int count) {
  if (count == 1 && one_in(8)) out = deep_type(draft, out);
  else while (count-- > 0) out = bushy_type(draft, out, 3);
  *out = 0;
}

// ---- Values ----

static size_t alignment_of(char letter) {
  return strchr("ygv", letter) ? 1 : strchr("nq", letter) ? 2 : strchr("xtd({", letter) ? 8 : 4;
}

static const char *after_type(const char *type) {
  if (*type == 'a') return after_type(type + 1);
  if (*type == '(' || *type == '{') {
    for (type++; *type != ')' && *type != '}';) type = after_type(type);
  }
  return type + 1;
}

static void put_byte(Draft *draft, uint8_t byte) {
  CHECK(draft->size < sizeof draft->bytes);
  draft->bytes[draft->size++] = byte;
}

static void pad(Draft *draft, size_t alignment) {
  while (draft->size % alignment != 0) put_byte(draft, 0);
}

static void store_number(Draft *draft, size_t at, uint64_t number, size_t size) {
  for (size_t i = 0; i < size; i++) draft->bytes[at + (draft->is_big ? size - 1 - i : i)] = (uint8_t)(number >> 8 * i);
}

// Returns where the number is.
static size_t put_number(Draft *draft, uint64_t number, size_t size) {
  pad(draft, size);
  size_t at = draft->size;
  for (size_t i = 0; i < size; i++) put_byte(draft, 0);
  store_number(draft, at, number, size);
  return at;
}

static void put_text(Draft *draft, const char *text, size_t length_size) {
  put_number(draft, strlen(text), length_size);
  do put_byte(draft, (uint8_t)*text); while (*text++);
}

static void put_value(Draft *draft, const char *type, int depth);

static void put_values(Draft *draft, const char *types, int depth) {
  for (; *types && *types != ')' && *types != '}'; types = after_type(types)) put_value(draft, types, depth);
}

static void put_variant(Draft *draft, int depth) {
  if (one_in(16)) {
    for (int goal = 60 + random() % 5; depth < goal; depth++) put_text(draft, "v", 1);
  }
  char type[256];
  random_types(draft, type, 1);
  put_text(draft, type, 1);
  put_value(draft, type, depth + 1);
}

static void put_array(Draft *draft, const char *element, int depth) {
  if (depth == 64 && draft->too_deep_array == 0) draft->too_deep_array = draft->size;
  size_t length_at = put_number(draft, 0, 4);
  pad(draft, alignment_of(*element));
  size_t start = draft->size;

  // A deep array nearly always has one element, so that the bottom is reached in a short message.
  for (int left = depth < 3 ? random() % 4 : !one_in(32); left > 0; left--) put_value(draft, element, depth + 1);
  store_number(draft, length_at, draft->size - start, 4);
}

// Writes a random value of the type, inside `depth` containers.
static void put_value(Draft *draft, const char *type, int depth) {
  switch (*type) {
    case 'b': put_number(draft, one_in(2), 4); break;
    case 'h': put_number(draft, random() % draft->descriptors, 4); break;
    case 's': put_text(draft, PICK("", "a", "é€🔋", "power-saver"), 4); break;
    case 'o': put_text(draft, PICK("/", "/a", "/a/b_1"), 4); break;
    case 'g': put_text(draft, PICK("", "h", "a{sv}(ii)"), 1); break;
    case 'v': put_variant(draft, depth); break;
    case 'a': put_array(draft, type + 1, depth); break;
    case '(':
    case '{':
      pad(draft, 8);
      put_values(draft, type + 1, depth + 1);
      break;
    default: put_number(draft, (uint64_t)random() * 0x9e3779b97f4a7c15, alignment_of(*type));
  }
}

// ---- Messages ----

static void put_field(Draft *draft, uint8_t code, const char *body_types) {
  pad(draft, 8);
  put_byte(draft, code);
  if (code <= 9) put_text(draft, (char[]){" osssussgu"[code], 0}, 1);
  switch (code) {
    case 1: put_text(draft, PICK("/", "/a/b", "/org/freedesktop/DBus"), 4); break;
    case 2:
    case 4: put_text(draft, PICK("a.b", "_.c1", "org.freedesktop.DBus"), 4); break;
    case 3: put_text(draft, PICK("D", "Set_2"), 4); break;
    case 5: put_number(draft, 1 + random(), 4); break;
    case 6:
    case 7: put_text(draft, PICK(":1.42", "a.b-c"), 4); break;
    case 8: put_text(draft, body_types, 1); break;
    case 9: put_number(draft, draft->descriptors, 4); break;
    default: put_variant(draft, 2);
  }
}

static void put_fields(Draft *draft, const char *body_types) {
  uint8_t codes[11];
  size_t count = 0;
  for (uint8_t code = 1; code <= 7; code++) if (!one_in(8)) codes[count++] = code;
  if (*body_types || one_in(2)) codes[count++] = 8;
  if (draft->descriptors > 0 || one_in(2)) codes[count++] = 9;
  for (int left = random() % 3; left > 0; left--) codes[count++] = (uint8_t)(10 + random() % (one_in(2) ? 3 : 246));

  while (count > 0) {
    size_t next = random() % count;
    put_field(draft, codes[next], body_types);
    if (!one_in(200)) codes[next] = codes[--count];  // Now and then a field is given twice.
  }
}

static void write_random_message(Draft *draft) {
  draft->size = draft->too_deep_array = 0;
  draft->is_big = one_in(2);
  draft->descriptors = one_in(2) ? 0 : 1 + random() % MOST_DRAFT_DESCRIPTORS;
  char types[256];
  random_types(draft, types, random() % 4);

  put_byte(draft, draft->is_big ? 'B' : 'l');
  put_byte(draft, 1 + random() % 4);
  put_byte(draft, (uint8_t)random());
  put_byte(draft, 1);
  size_t body_size_at = put_number(draft, 0, 4);
  put_number(draft, 1 + random(), 4);
  size_t fields_size_at = put_number(draft, 0, 4);
  put_fields(draft, types);
  store_number(draft, fields_size_at, draft->size - 16, 4);

  pad(draft, 8);
  size_t body = draft->size;
  put_values(draft, types, 0);
  store_number(draft, body_size_at, draft->size - body, 4);
}
