// Damages messages at random, and checks that this library and libdbus, the standard's reference,
// accept the same ones and find the same fields and values in them.
#include <endian.h>
#include <unistd.h>
#include "../check.h"
#include "../random_message.h"

// The part of libdbus that's used here, so that its headers needn't be installed.
typedef struct DBusMessage DBusMessage;
typedef struct { void *opaque[16]; } DBusMessageIter;
int dbus_message_demarshal_bytes_needed(const void *bytes, int size);
void dbus_message_unref(DBusMessage *);
int dbus_message_get_type(DBusMessage *);
uint32_t dbus_message_get_serial(DBusMessage *), dbus_message_get_reply_serial(DBusMessage *),
  dbus_message_get_no_reply(DBusMessage *), dbus_message_get_auto_start(DBusMessage *),
  dbus_message_get_allow_interactive_authorization(DBusMessage *);
const char *dbus_message_get_path(DBusMessage *), *dbus_message_get_interface(DBusMessage *),
  *dbus_message_get_member(DBusMessage *), *dbus_message_get_error_name(DBusMessage *),
  *dbus_message_get_destination(DBusMessage *), *dbus_message_get_sender(DBusMessage *),
  *dbus_message_get_signature(DBusMessage *);
uint32_t dbus_message_iter_init(DBusMessage *, DBusMessageIter *), dbus_message_iter_next(DBusMessageIter *);
int dbus_message_iter_get_arg_type(DBusMessageIter *), dbus_message_iter_get_element_type(DBusMessageIter *);
void dbus_message_iter_recurse(DBusMessageIter *, DBusMessageIter *inside);
void dbus_message_iter_get_basic(DBusMessageIter *, void *value);
void dbus_message_iter_get_fixed_array(DBusMessageIter *, void *data, int *count);
char *dbus_message_iter_get_signature(DBusMessageIter *);
void dbus_free(void *);
uint32_t dbus_signature_validate(const char *signature, void *error);

// dbus_message_demarshal can't be given descriptors, so this uses the loader that's behind it, which
// libdbus exports for its own daemon.
typedef struct DBusMessageLoader DBusMessageLoader;
typedef struct DBusString DBusString;
DBusMessageLoader *_dbus_message_loader_new(void);
void _dbus_message_loader_get_buffer(DBusMessageLoader *, DBusString **, int *max_size, uint32_t *may_take_descriptors);
uint32_t _dbus_string_append_len(DBusString *, const void *bytes, int size);
void _dbus_message_loader_return_buffer(DBusMessageLoader *, DBusString *);
uint32_t _dbus_message_loader_get_unix_fds(DBusMessageLoader *, int **descriptors, unsigned *max_count);
void _dbus_message_loader_return_unix_fds(DBusMessageLoader *, int *descriptors, unsigned count);
uint32_t _dbus_message_loader_queue_messages(DBusMessageLoader *);
DBusMessage *_dbus_message_loader_pop_message(DBusMessageLoader *);
void _dbus_message_loader_unref(DBusMessageLoader *);

// libdbus gives a copy of a descriptor, and not its index. So each file's position is its index.
static int files[MOST_DRAFT_DESCRIPTORS];

static void open_files(void) {
  for (int i = 0; i < MOST_DRAFT_DESCRIPTORS; i++) {
    FILE *file = tmpfile();
    CHECK(file);
    files[i] = fileno(file);
    CHECK(lseek(files[i], i, SEEK_SET) == i);
  }
}

// Returns -1 if the message has no such descriptor.
static off_t descriptor_index(DBusMessageIter *theirs) {
  int copy;
  dbus_message_iter_get_basic(theirs, &copy);
  if (copy < 0) return -1;
  off_t index = lseek(copy, 0, SEEK_CUR);
  close(copy);
  return index;
}

// Returns NULL if libdbus doesn't take the bytes as exactly one message.
static DBusMessage *demarshal(buswire_Bytes bytes, uint32_t supplied) {
  if (dbus_message_demarshal_bytes_needed(bytes.data, (int)bytes.size) != (int)bytes.size) return NULL;
  DBusMessageLoader *loader = _dbus_message_loader_new();
  CHECK(loader);

  DBusString *buffer;
  _dbus_message_loader_get_buffer(loader, &buffer, NULL, NULL);
  CHECK(_dbus_string_append_len(buffer, bytes.data, (int)bytes.size));
  _dbus_message_loader_return_buffer(loader, buffer);

  int *descriptors;
  unsigned room;
  CHECK(_dbus_message_loader_get_unix_fds(loader, &descriptors, &room) && room >= supplied);
  for (uint32_t i = 0; i < supplied; i++) CHECK((descriptors[i] = dup(files[i])) >= 0);
  _dbus_message_loader_return_unix_fds(loader, descriptors, supplied);

  CHECK(_dbus_message_loader_queue_messages(loader));
  DBusMessage *message = _dbus_message_loader_pop_message(loader);
  _dbus_message_loader_unref(loader);
  return message;
}

static const char letters[] = {
  [buswire_Value_byte] = 'y',       [buswire_Value_boolean] = 'b',    [buswire_Value_int16] = 'n',
  [buswire_Value_uint16] = 'q',     [buswire_Value_int32] = 'i',      [buswire_Value_uint32] = 'u',
  [buswire_Value_int64] = 'x',      [buswire_Value_uint64] = 't',     [buswire_Value_float64] = 'd',
  [buswire_Value_descriptor] = 'h', [buswire_Value_string] = 's',     [buswire_Value_object_path] = 'o',
  [buswire_Value_signature] = 'g',  [buswire_Value_bytes] = 'a',      [buswire_Value_array] = 'a',
  [buswire_Value_structure] = 'r',  [buswire_Value_dict_entry] = 'e', [buswire_Value_variant] = 'v',
};

static bool same_text(buswire_Bytes ours, const char *theirs) {
  return same_bytes(ours, (buswire_Bytes){(const uint8_t *)theirs, strlen(theirs)});
}

static bool same_field(buswire_BytesOrNone ours, const char *theirs) {
  return ours.is_some ? theirs && same_text(ours.value, theirs) : !theirs;
}

static bool same_header(const buswire_Header *ours, DBusMessage *theirs) {
  return ours->kind + 1 == dbus_message_get_type(theirs) && ours->serial == dbus_message_get_serial(theirs)
    && !(ours->flags & buswire_no_reply_expected) == !dbus_message_get_no_reply(theirs)
    && !(ours->flags & buswire_no_auto_start) == !!dbus_message_get_auto_start(theirs)
    && !(ours->flags & buswire_allow_interactive_authorization)
         == !dbus_message_get_allow_interactive_authorization(theirs)
    && (ours->reply_serial.is_some ? ours->reply_serial.value : 0) == dbus_message_get_reply_serial(theirs)
    && same_field(ours->path, dbus_message_get_path(theirs))
    && same_field(ours->interface, dbus_message_get_interface(theirs))
    && same_field(ours->member, dbus_message_get_member(theirs))
    && same_field(ours->error_name, dbus_message_get_error_name(theirs))
    && same_field(ours->destination, dbus_message_get_destination(theirs))
    && same_field(ours->sender, dbus_message_get_sender(theirs))
    && same_text(ours->signature, dbus_message_get_signature(theirs));
}

static bool has_signature(DBusMessageIter *theirs, buswire_Bytes ours) {
  char *signature = dbus_message_iter_get_signature(theirs);
  bool is_same = same_text(ours, signature);
  dbus_free(signature);
  return is_same;
}

static bool same_values(const buswire_Value *ours, size_t count, DBusMessageIter *theirs);

static bool same_value(const buswire_Value *ours, DBusMessageIter *theirs) {
  int letter = letters[ours->kind];
  if (letter != dbus_message_iter_get_arg_type(theirs)) return false;

  if (strchr("arev", letter)) {
    DBusMessageIter inside;
    dbus_message_iter_recurse(theirs, &inside);
    if (letter == 'v' && !has_signature(&inside, ours->variant.signature)) return false;
    if (ours->kind != buswire_Value_bytes) return same_values(ours + 1, buswire_Value_descendants(ours), &inside);
    if (dbus_message_iter_get_element_type(theirs) != 'y') return false;

    const uint8_t *data;
    int size;
    dbus_message_iter_get_fixed_array(&inside, &data, &size);
    return same_bytes(ours->bytes, (buswire_Bytes){data, (size_t)size});
  }

  if (letter == 'h') return ours->descriptor == descriptor_index(theirs);

  union { uint64_t widest; uint32_t boolean; const char *text; } basic;
  dbus_message_iter_get_basic(theirs, &basic);
  if (strchr("sog", letter)) return same_text(ours->string, basic.text);
  if (letter == 'b') return ours->boolean == basic.boolean;

  size_t size = letter == 'y' ? 1 : strchr("nq", letter) ? 2 : strchr("iu", letter) ? 4 : 8;
  return memcmp(&ours->uint64, &basic, size) == 0;
}

static bool same_values(const buswire_Value *ours, size_t count, DBusMessageIter *theirs) {
  size_t at = 0;
  for (; at < count; at += 1 + buswire_Value_descendants(&ours[at])) {
    if (!same_value(&ours[at], theirs)) return false;
    dbus_message_iter_next(theirs);
  }
  return at == count && dbus_message_iter_get_arg_type(theirs) == 0;
}

// The most arrays that are open at once in these well-formed types.
static int nested_arrays(const char *types) {
  int most = 0;
  for (const char *at = types; *at; at++) {
    int open = 0;
    for (const char *outer = types; outer <= at; outer++) open += *outer == 'a' && after_type(outer) > at;
    if (open > most) most = open;
  }
  return most;
}

static bool is_signature_with_33_arrays(buswire_Place place, buswire_Bytes bytes, DBusMessage *theirs) {
  if (place.kind == buswire_Place_field) return nested_arrays(dbus_message_get_signature(theirs)) > 32;
  size_t end = (size_t)place.offset + 1 + bytes.data[place.offset];
  const char *types = (const char *)bytes.data + place.offset + 1;
  return end < bytes.size && bytes.data[end] == 0 && dbus_signature_validate(types, NULL) && nested_arrays(types) > 32;
}

// The random message that's being compared, if there is one.
static Draft draft;

// The refusals that libdbus is known not to make.
static bool is_stricter_on_purpose(buswire_Refusal refusal, buswire_Bytes bytes, DBusMessage *theirs) {
  if (refusal.reason == buswire_Reason_unknown_kind) return dbus_message_get_type(theirs) > 4;

  // libdbus looks at a descriptor's index only when the program asks for it.
  if (refusal.reason == buswire_Reason_missing_descriptor) {
    return refusal.place.kind == buswire_Place_offset && !draft.has_its_descriptors;
  }

  // It limits a signature's arrays only where they're directly inside each other, and lets the 65th
  // container be an array that's empty or holds only numbers.
  if (refusal.reason == buswire_Reason_too_deep) {
    return is_signature_with_33_arrays(refusal.place, bytes, theirs)
      || (refusal.place.kind == buswire_Place_offset && (size_t)refusal.place.offset == draft.too_deep_array);
  }

  // It also takes names such as ":1" and ":.1", though the standard asks for two words.
  if (refusal.reason != buswire_Reason_bad_name) return false;
  const char *name = "";
  if (refusal.place.field == buswire_Field_sender) name = dbus_message_get_sender(theirs);
  if (refusal.place.field == buswire_Field_destination) name = dbus_message_get_destination(theirs);
  return name[0] == ':' && (!strchr(name, '.') || name[1] == '.');
}

static size_t fields_end(buswire_Bytes bytes) {
  uint32_t length;
  memcpy(&length, bytes.data + 12, 4);
  return 16 + (bytes.data[0] == 'l' ? le32toh(length) : be32toh(length));
}

// libdbus has a header field of its own, number 10, which it requires to be an object path. To the
// standard that's just an unknown field, so this asks libdbus about the message with 11 in its place.
// A 10 that's a length isn't changed, since the message would no longer be valid.
static DBusMessage *demarshal_without_field_10(buswire_Bytes bytes, uint32_t supplied) {
  uint8_t copy[bytes.size];
  memcpy(copy, bytes.data, sizeof copy);
  buswire_Bytes changed = {copy, sizeof copy};
  for (size_t at = 16; at < fields_end(bytes); at += 8) {
    if (copy[at] != 10) continue;
    copy[at] = 11;
    buswire_MessageOrRefusal ours = buswire_decode(changed, supplied, UINT32_MAX);
    if (ours.kind == buswire_MessageOrRefusal_ok) buswire_drop_Message(&ours.ok);
    else copy[at] = 10;
  }
  return demarshal(changed, supplied);
}

static bool is_inside(buswire_Bytes part, buswire_Bytes message) {
  uintptr_t start = (uintptr_t)part.data - (uintptr_t)message.data;
  return start <= message.size && part.size <= message.size - start;
}

static bool is_c_string_inside(buswire_Bytes text, buswire_Bytes message) {
  return is_inside((buswire_Bytes){text.data, text.size + 1}, message)
    && memchr(text.data, 0, text.size + 1) == text.data + text.size;
}

// No claim can say where a slice points, or what comes after it.
static void check_pointers(const buswire_Message *message, buswire_Bytes bytes) {
  const buswire_Header *header = &message->header;
  buswire_BytesOrNone texts[] = {header->path, header->interface, header->member, header->error_name,
                                 header->destination, header->sender, {true, header->signature}};
  for (size_t i = 0; i < COUNT(texts); i++) CHECK(!texts[i].is_some || is_c_string_inside(texts[i].value, bytes));

  for (size_t i = 0; i < message->values.size; i++) {
    const buswire_Value *value = &message->values.data[i];
    if (strchr("sog", letters[value->kind])) CHECK(is_c_string_inside(value->string, bytes));
    if (value->kind == buswire_Value_variant) CHECK(is_c_string_inside(value->variant.signature, bytes));
    if (value->kind == buswire_Value_bytes) CHECK(is_inside(value->bytes, bytes));
  }
}

static bool is_refused_for(buswire_MessageOrRefusal result, buswire_Reason reason) {
  return result.kind == buswire_MessageOrRefusal_failed && result.failed.reason == reason;
}

// A daemon treats these two reasons unlike the rest, and no claim says when they're given.
static void check_reasons(buswire_MessageOrRefusal ours, buswire_Bytes bytes, uint32_t supplied) {
  buswire_IntOrRefusal size = buswire_message_size(bytes);
  bool is_whole = size.kind == buswire_IntOrRefusal_ok && (size_t)size.ok == bytes.size;
  CHECK(is_refused_for(ours, buswire_Reason_unknown_kind) == (is_whole && bytes.data[1] > 4));

  CHECK(!is_refused_for(ours, buswire_Reason_too_many_values));
  if (ours.kind == buswire_MessageOrRefusal_ok && ours.ok.values.size > 0) {
    uint32_t too_few = (uint32_t)(random() % ours.ok.values.size);
    CHECK(is_refused_for(buswire_decode(bytes, supplied, too_few), buswire_Reason_too_many_values));
  }
}

// Returns whether this library accepted the bytes, which came with `supplied` descriptors.
static bool compare(buswire_Bytes bytes, uint32_t supplied) {
  DBusMessage *theirs = demarshal(bytes, supplied);
  buswire_MessageOrRefusal ours = buswire_decode(bytes, supplied, UINT32_MAX);
  check_reasons(ours, bytes, supplied);

  bool is_accepted = ours.kind == buswire_MessageOrRefusal_ok, agree;
  if (is_accepted) {
    check_pointers(&ours.ok, bytes);
    DBusMessageIter body;
    if (!theirs) theirs = demarshal_without_field_10(bytes, supplied);
    if (theirs) dbus_message_iter_init(theirs, &body);
    agree = theirs && same_header(&ours.ok.header, theirs)
      && same_values(ours.ok.values.data, ours.ok.values.size, &body);
    buswire_drop_Message(&ours.ok);
  } else {
    agree = !theirs || is_stricter_on_purpose(ours.failed, bytes, theirs);
  }

  if (!agree) {
    fprintf(stderr, "accepted by buswire: %d, and by libdbus: %d\n", is_accepted, theirs != NULL);
    if (!is_accepted) fprintf(stderr, "its reason is number %d\n", ours.failed.reason);
    for (size_t i = 0; i < bytes.size; i++) fprintf(stderr, "%02x%s", bytes.data[i], i % 8 == 7 ? " " : "");
    fputc('\n', stderr);
  }
  CHECK(agree);
  if (theirs) dbus_message_unref(theirs);
  return is_accepted;
}

static uint8_t damaged(uint8_t byte) {
  static const char likely[] = "ybnqiuxtdhsogva(){}./:-";
  switch (random() % 4) {
    case 0: return (uint8_t)(byte + random() % 17 - 8);
    case 1: return (uint8_t)(random() % 10);
    case 2: return (uint8_t)likely[random() % sizeof likely];
    default: return (uint8_t)random();
  }
}

// Changes up to three bytes, and returns how many.
static int damage(uint8_t *bytes, size_t size) {
  int changes = random() % 4;
  for (int i = 0; i < changes; i++) {
    size_t at = random() % size;
    bytes[at] = damaged(bytes[at]);
  }
  return changes;
}

static void compare_damaged_copies(buswire_Bytes signature, const buswire_Value *values, size_t count) {
  enum { ROUNDS = 250000 };
  buswire_Header header = {
    .serial = 1,
    .path = {true, TEXT("/a/b")},
    .interface = {true, TEXT("a.bc")},
    .member = {true, TEXT("Do")},
    .error_name = {true, TEXT("a.E")},
    .reply_serial = {true, 2},
    .destination = {true, TEXT("a.b-c")},
    .sender = {true, TEXT(":1.2")},
    .signature = signature,
  };

  int accepted = 0;
  for (int round = 0; round < ROUNDS; round++) {
    header.order = random() % 2;
    header.kind = random() % 4;
    buswire_U8List original = must_encode(header, values, count);
    uint8_t copy[original.size];
    memcpy(copy, original.data, sizeof copy);
    buswire_drop_U8List(&original);

    int changes = damage(copy, sizeof copy);
    bool is_accepted = compare((buswire_Bytes){copy, sizeof copy}, 0);
    CHECK(is_accepted || changes > 0);
    accepted += is_accepted;
  }
  printf("libdbus agrees on %d copies of \"%s\", of which %d are valid\n", ROUNDS, signature.data, accepted);
}

static void compare_random_messages(void) {
  enum { ROUNDS = 1000000 };
  int accepted = 0;
  for (int round = 0; round < ROUNDS; round++) {
    write_random_message(&draft);
    int changes = damage(draft.bytes, draft.size);
    uint32_t supplied = one_in(8) ? random() % (MOST_DRAFT_DESCRIPTORS + 1) : draft.descriptors;
    draft.has_its_descriptors = changes == 0 && supplied >= draft.descriptors;
    accepted += compare((buswire_Bytes){draft.bytes, draft.size}, supplied);
  }
  printf("libdbus agrees on %d random messages, of which %d are valid\n", ROUNDS, accepted);
  CHECK(accepted > ROUNDS / 8);
}

int main(void) {
  compare_damaged_copies(TEXT("ybnqiuxtdsog"), NODES(
    VALUE(byte, 1), VALUE(boolean, true), VALUE(int16, -2), VALUE(uint16, 3), VALUE(int32, -4), VALUE(uint32, 5),
    VALUE(int64, -6), VALUE(uint64, 7), VALUE(float64, 8.5),
    VALUE(string, TEXT("é€🔋")), VALUE(object_path, TEXT("/a/b")), VALUE(signature, TEXT("a{s(ai)}"))));

  compare_damaged_copies(TEXT("a{sv}"), NODES(
    VALUE(array, 10),
      VALUE(dict_entry, 3), VALUE(string, TEXT("a")), VALUE(variant, {TEXT("ay"), 1}), VALUE(bytes, TEXT("xyz")),
      VALUE(dict_entry, 5), VALUE(string, TEXT("")), VALUE(variant, {TEXT("v"), 3}),
        VALUE(variant, {TEXT("ab"), 2}), VALUE(array, 1), VALUE(boolean, false)));

  compare_damaged_copies(TEXT("aaxa(yq)"), NODES(
    VALUE(array, 3), VALUE(array, 0), VALUE(array, 1), VALUE(int64, 0),
    VALUE(array, 3), VALUE(structure, 2), VALUE(byte, 0), VALUE(uint16, 0)));

  // Zeros fit many types, so a damaged signature often still describes this body.
  compare_damaged_copies(TEXT("a(ii)a{yay}au"), NODES(VALUE(array, 0), VALUE(array, 0), VALUE(array, 0)));

  open_files();
  compare_random_messages();
}
