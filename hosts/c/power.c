// A small power service, org.example.Power, on the bus whose socket is its argument. It shows how a
// daemon uses the library: it describes its object, decodes and routes each call, and answers its
// tasks. A real service would also ask its access policy about each call's sender, at the top of
// `carry_out`.
//
// The headers beside this file have what any daemon needs, and know nothing of this one. They hold
// their own code and state, so include them in just one file.
#define _GNU_SOURCE
#include <fcntl.h>
#include <stdlib.h>
#include <string.h>
#include <sys/stat.h>
#include "bus.h"
#include "buswire.h"
#include "descriptors.h"
#include "log.h"
#include "shorthand.h"
#include "waits.h"

// ---- The description ----

enum { GET_SETTINGS, CONFIGURE, MEASURE_FIRMWARE };
static buswire_Method methods[] = {
  [GET_SETTINGS] = {.name = TEXT("GetSettings"), .results = TEXT("a{sv}")},
  [CONFIGURE] = {.name = TEXT("Configure"), .arguments = TEXT("a{sv}"),
                 .help = TEXT("Sets ChargeLimit, SavesPower or both.")},
  [MEASURE_FIRMWARE] = {.name = TEXT("MeasureFirmware"), .arguments = TEXT("h"), .results = TEXT("x")},
};

enum { CHARGE_LIMIT, SAVES_POWER, MODEL };
static buswire_Property properties[] = {
  [CHARGE_LIMIT] = {.name = TEXT("ChargeLimit"), .signature = TEXT("u"), .is_writable = true,
                    .help = TEXT("The percentage at which charging stops, from 0 to 100.")},
  [SAVES_POWER] = {.name = TEXT("SavesPower"), .signature = TEXT("b"), .is_writable = true},
  [MODEL] = {.name = TEXT("Model"), .signature = TEXT("s")},
};

// There's one object with one interface, so a task's `member` is enough to say what it's about.
static buswire_Interface interfaces[] = {
  {.name = TEXT("org.example.Power"), .methods = LIST(methods), .properties = LIST(properties)}};
static buswire_Object objects[] = {{.path = TEXT("/org/example/Power"), .interfaces = LIST(interfaces)}};
static const buswire_InterfacePosition power = {.object = 0, .interface = 0};

static buswire_Service service;

static void describe_service(void) {
  buswire_ServiceOrFlaw checked = buswire_new_service((buswire_ObjectSlice)LIST(objects));
  if (checked.kind == buswire_ServiceOrFlaw_failed) {
    buswire_Text why = buswire_Flaw_describe(&checked.failed);
    QUIT(1, "%.*s", (int)why.size, why.data);
  }
  service = checked.ok;
}

// ---- Replies ----

#define NEXT_ENVELOPE (&(buswire_Envelope){.serial = next_serial()})

// A reply that couldn't be built is logged even if the caller wants none, so that the fault shows.
static void reply(const buswire_Header *call, buswire_U8ListOrRefusal message) {
  if (message.kind == buswire_U8ListOrRefusal_failed) log_refusal(message.failed);
  else if (buswire_expects_reply(call)) send_message(message);
  else buswire_drop_U8List(&message.ok);
}

static void reply_result(const buswire_Header *call, int method, buswire_ValueSlice values) {
  buswire_MemberPosition position = {power.object, power.interface, method};
  reply(call, buswire_encode_result(&service, call, &position, NEXT_ENVELOPE, values));
}

static void reply_error(const buswire_Header *call, const char *name, const char *why) {
  buswire_Reply error = {.serial = next_serial(), .error_name = some(name), .signature = text("s")};
  reply(call, buswire_encode_reply(call, &error, VALUES(VALUE(string, text(why)))));
}

static void refuse_setting(const buswire_Header *call) {
  reply_error(call, "org.freedesktop.DBus.Error.InvalidArgs", "That setting isn't possible.");
}

// ---- The properties ----

enum { MAX_CHARGE_LIMIT = 100 };

typedef struct { uint32_t charge_limit; bool saves_power; } Settings;
static Settings settings = {.charge_limit = 100};

static buswire_Value value_of(int64_t property) {
  switch (property) {
    case CHARGE_LIMIT: return VALUE(uint32, settings.charge_limit);
    case SAVES_POWER: return VALUE(boolean, settings.saves_power);
    default: return VALUE(string, text("Example 13"));
  }
}

// Returns false if the settings aren't possible. The signal goes out before the reply, so that a
// caller who caches the properties has the new values once its call returns.
static bool change_settings(Settings wanted) {
  if (wanted.charge_limit > MAX_CHARGE_LIMIT) return false;

  int64_t changed[2];
  size_t count = 0;
  if (wanted.charge_limit != settings.charge_limit) changed[count++] = CHARGE_LIMIT;
  if (wanted.saves_power != settings.saves_power) changed[count++] = SAVES_POWER;
  if (count == 0) return true;
  settings = wanted;

  buswire_Value values[COUNT(changed)];
  for (size_t i = 0; i < count; i++) values[i] = value_of(changed[i]);
  send_message(buswire_encode_changes(&service, buswire_ByteOrder_little, &power, (buswire_IntSlice){changed, count},
                                      NEXT_ENVELOPE, (buswire_ValueSlice){values, count}));
  return true;
}

// The library has checked that the property is writable, and that the value has its type.
static void set_property(const buswire_Header *call, const buswire_Assignment *set) {
  Settings wanted = settings;
  switch (set->property.member) {
    case CHARGE_LIMIT: wanted.charge_limit = set->value.data[0].uint32; break;
    case SAVES_POWER: wanted.saves_power = set->value.data[0].boolean; break;
  }

  if (change_settings(wanted)) reply(call, buswire_encode_reply(call, &(buswire_Reply){.serial = next_serial()}, NO_VALUES));
  else refuse_setting(call);
}

// ---- The methods ----

// GetSettings() -> a{sv}
static void get_settings(const buswire_Header *call) {
  reply_result(call, GET_SETTINGS, VALUES(
    VALUE(array, 8),
      VALUE(dict_entry, 3), VALUE(string, text("ChargeLimit")),
        VALUE(variant, {text("u"), 1}), VALUE(uint32, settings.charge_limit),
      VALUE(dict_entry, 3), VALUE(string, text("SavesPower")),
        VALUE(variant, {text("b"), 1}), VALUE(boolean, settings.saves_power)));
}

// Configure(a{sv}), which passes over settings that it doesn't know, however deep they are.
static void configure(const buswire_Header *call, buswire_ValueList values) {
  Settings wanted = settings;
  bool is_valid = true;
  for (size_t entry = 1; is_valid && entry < values.size; entry += 1 + buswire_Value_descendants(&values.data[entry])) {
    buswire_Bytes name = values.data[entry + 1].string;
    const buswire_Value *value = &values.data[entry + 3];  // This is inside the variant.
    if (equals(name, "ChargeLimit")) {
      // A key may be repeated, and `change_settings` only sees its last value, so each is checked here.
      is_valid = value->kind == buswire_Value_uint32 && value->uint32 <= MAX_CHARGE_LIMIT;
      if (is_valid) wanted.charge_limit = value->uint32;
    } else if (equals(name, "SavesPower")) {
      is_valid = value->kind == buswire_Value_boolean;
      if (is_valid) wanted.saves_power = value->boolean;
    }
  }

  if (is_valid && change_settings(wanted)) reply_result(call, CONFIGURE, NO_VALUES);
  else refuse_setting(call);
}

// MeasureFirmware(h) -> x. It takes the size that the kernel has, since fstat would wait for the
// file's server, which may be the caller.
static void measure_firmware(const buswire_Header *call, int file) {
  struct statx status;
  bool is_measured = statx(file, "", AT_EMPTY_PATH | AT_STATX_DONT_SYNC, STATX_SIZE, &status) == 0;
  if (is_measured) reply_result(call, MEASURE_FIRMWARE, VALUES(VALUE(int64, (int64_t)status.stx_size)));
  else reply_error(call, "org.freedesktop.DBus.Error.IOError", "That file can't be measured.");
}

// ---- Calls ----

// The library has matched the signature, so the tree has that shape, and a descriptor is in range.
static void run_method(const buswire_Header *call, int64_t method, buswire_ValueList values,
                       const Descriptors *descriptors) {
  switch (method) {
    case GET_SETTINGS: get_settings(call); break;
    case CONFIGURE: configure(call, values); break;
    case MEASURE_FIRMWARE: measure_firmware(call, descriptors->items[values.data[0].descriptor]); break;
  }
}

static void carry_out(const buswire_Task *task, const buswire_Message *message, const Descriptors *descriptors) {
  const buswire_Header *call = &message->header;
  switch (task->kind) {
    case buswire_Task_run: run_method(call, task->run.member, message->values, descriptors); break;
    case buswire_Task_set: set_property(call, &task->set); break;
    case buswire_Task_get:
      reply(call, buswire_encode_property(&service, call, &task->get, NEXT_ENVELOPE, VALUES(value_of(task->get.member))));
      break;
    case buswire_Task_get_all:
      reply(call, buswire_encode_properties(&service, call, &task->get_all, NEXT_ENVELOPE,
                                            VALUES(value_of(CHARGE_LIMIT), value_of(SAVES_POWER), value_of(MODEL))));
      break;
  }
}

static void answer(const buswire_Message *call, const Descriptors *descriptors) {
  buswire_RouteOrRefusal route = buswire_route(&service, call, next_serial());
  if (route.kind == buswire_RouteOrRefusal_failed) {
    log_refusal(route.failed);
    return;
  }

  if (route.ok.kind == buswire_Route_task) carry_out(&route.ok.task, call, descriptors);
  else if (buswire_expects_reply(&call->header)) send_bytes(route.ok.reply.data, route.ok.reply.size);
  buswire_drop_Route(&route.ok);
}

// ---- Messages ----

enum { MAX_VALUES = 1024 };

// Without an answer, the caller would wait until it timed out.
static void refuse(buswire_Bytes bytes, uint32_t descriptor_count, buswire_Reason reason) {
  buswire_HeaderOrRefusal call = buswire_decode_header(bytes, descriptor_count, MAX_VALUES);
  if (call.kind == buswire_HeaderOrRefusal_failed) return;
  if (reason == buswire_Reason_too_many_values) {
    reply_error(&call.ok, "org.freedesktop.DBus.Error.LimitsExceeded", "That call has too many values.");
  } else {
    reply_error(&call.ok, "org.freedesktop.DBus.Error.InvalidArgs", "That call is malformed.");
  }
}

static void take_message(buswire_Bytes prefix, size_t size, Descriptors *descriptors) {
  uint8_t *bytes = malloc(size);
  if (!bytes) QUIT(1, "malloc: %m");
  memcpy(bytes, prefix.data, prefix.size);
  receive_rest(bytes + prefix.size, size - prefix.size, descriptors);

  buswire_MessageOrRefusal message = buswire_decode((buswire_Bytes){bytes, size}, descriptors->count, MAX_VALUES);
  if (message.kind == buswire_MessageOrRefusal_ok) {
    if (message.ok.header.kind == buswire_Kind_method_call) answer(&message.ok, descriptors);
    else if (answers_name_request(&message.ok.header)) require_name(&message.ok);
    buswire_drop_Message(&message.ok);
  } else {
    log_refusal(message.failed);
    refuse((buswire_Bytes){bytes, size}, descriptors->count, message.failed.reason);
  }

  free(bytes);  // The message pointed into these until now.
}

// Any client can have the bus pass on a message that's too long, so that mustn't end the service.
static void skip_message(buswire_Bytes prefix, Descriptors *descriptors) {
  buswire_IntOrRefusal declared = buswire_declared_size(prefix);
  if (declared.kind == buswire_IntOrRefusal_failed) QUIT(1, "the next message can't be found");

  uint8_t ignored[1 << 16];
  for (uint64_t left = (uint64_t)declared.ok - prefix.size; left > 0;) {
    size_t size = left < sizeof ignored ? left : sizeof ignored;
    receive_rest(ignored, size, descriptors);
    left -= size;
  }
}

// Handles one message, or returns false if the bus has gone.
static bool serve(void) {
  Descriptors descriptors = {0};
  uint8_t start[buswire_prefix_size];
  if (!receive(start, sizeof start, &descriptors)) return false;

  buswire_Bytes prefix = {start, sizeof start};
  buswire_IntOrRefusal measured = buswire_message_size(prefix);
  if (measured.kind == buswire_IntOrRefusal_ok) {
    take_message(prefix, (size_t)measured.ok, &descriptors);
  } else {
    log_refusal(measured.failed);
    skip_message(prefix, &descriptors);
  }

  close_descriptors(&descriptors);
  return true;
}

int main(int argc, char **argv) {
  allow_interruptions();
  prepare_log();
  prepare_closers();
  if (argc != 2) QUIT(2, "usage: power BUS_SOCKET");
  describe_service();
  join_bus(argv[1], "org.example.Power");
  while (serve()) {}
}
