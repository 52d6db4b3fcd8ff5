// A small power service, org.example.Power, on the bus whose socket is its argument. It keeps the
// socket and the descriptors, and leaves every message's bytes to the library. A real service would
// also ask its access policy about each call's sender, at the top of `carry_out`.
#define _GNU_SOURCE
#include <errno.h>
#include <fcntl.h>
#include <poll.h>
#include <pthread.h>
#include <semaphore.h>
#include <signal.h>
#include <stdarg.h>
#include <stdio.h>
#include <stdlib.h>
#include <string.h>
#include <sys/socket.h>
#include <sys/stat.h>
#include <sys/un.h>
#include <time.h>
#include <unistd.h>
#include "buswire.h"

// Linux passes at most 253 descriptors at a time.
enum { MAX_VALUES = 1024, MAX_DESCRIPTORS = 253 };
enum { MAX_CHARGE_LIMIT = 100 };

#define VALUE(type, ...) ((buswire_Value){.kind = buswire_Value_##type, .type = __VA_ARGS__})
#define VALUES(...) \
  ((buswire_ValueSlice){(buswire_Value[]){__VA_ARGS__}, sizeof((buswire_Value[]){__VA_ARGS__}) / sizeof(buswire_Value)})
#define NO_VALUES ((buswire_ValueSlice){NULL, 0})
#define NEXT_ENVELOPE (&(buswire_Envelope){.serial = next_serial()})

typedef struct { uint32_t charge_limit; bool saves_power; } Settings;
typedef struct { int items[MAX_DESCRIPTORS]; uint32_t count; } Descriptors;

static int bus;
static uint32_t last_serial, name_request_serial;
static Settings settings = {.charge_limit = 100};

static buswire_Bytes text(const char *string) { return (buswire_Bytes){(const uint8_t *)string, strlen(string)}; }
static buswire_BytesOrNone some(const char *string) { return (buswire_BytesOrNone){true, text(string)}; }

static bool equals(buswire_Bytes bytes, const char *string) {
  return bytes.size == strlen(string) && (bytes.size == 0 || memcmp(bytes.data, string, bytes.size) == 0);
}

static uint32_t next_serial(void) { return last_serial = last_serial % UINT32_MAX + 1; }

// ---- Waits ----

// While it waits for one client's sake, it answers no other.
enum { LONGEST_WAIT_NS = 1000000 };

static void do_nothing(int signal_number) { (void)signal_number; }

static void allow_interruptions(void) {
  sigaction(SIGRTMIN, &(struct sigaction){.sa_handler = do_nothing}, NULL);
  sigset_t signals;
  sigemptyset(&signals);
  sigaddset(&signals, SIGRTMIN);
  pthread_sigmask(SIG_UNBLOCK, &signals, NULL);
}

// Cuts this thread's waits short until the timer is deleted. Returns false if there's no timer to be had.
static bool start_interrupting(timer_t *timer) {
  struct sigevent event = {.sigev_notify = SIGEV_THREAD_ID, .sigev_signo = SIGRTMIN, ._sigev_un._tid = gettid()};
  if (timer_create(CLOCK_MONOTONIC, &event, timer) < 0) return false;
  struct timespec period = {.tv_nsec = LONGEST_WAIT_NS};
  timer_settime(*timer, 0, &(struct itimerspec){period, period}, NULL);
  return true;
}

// ---- The log ----

// Any client can cause a line in the log, so a log that can't be written mustn't stop the service.
static void prepare_log(void) {
  signal(SIGPIPE, SIG_IGN);
  signal(SIGXFSZ, SIG_IGN);
  signal(SIGTTOU, SIG_IGN);

  // Otherwise the bus's socket or a caller's descriptor could take the log's number.
  for (int standard = STDIN_FILENO; standard <= STDERR_FILENO; standard++) {
    if (fcntl(standard, F_GETFD) < 0 && open("/dev/null", O_RDWR) < 0) exit(1);
  }
}

// Drops the line if the log has no room. O_NONBLOCK would change the log for all who share it.
__attribute__((format(printf, 1, 2))) static void log_line(const char *format, ...) {
  char line[256];
  va_list arguments;
  va_start(arguments, format);
  vsnprintf(line, sizeof line, format, arguments);
  va_end(arguments);

  // poll calls a log full before it is, so it's only asked after a failure, or if a write can't be cut short.
  static bool has_failed;
  timer_t timer;
  bool has_timer = start_interrupting(&timer);
  if ((has_timer && !has_failed) || poll(&(struct pollfd){.fd = STDERR_FILENO, .events = POLLOUT}, 1, 0) > 0) {
    has_failed = dprintf(STDERR_FILENO, "%s: %s\n", program_invocation_short_name, line) < 0;
  }
  if (has_timer) timer_delete(timer);
}

#define QUIT(code, ...) (log_line(__VA_ARGS__), exit(code))

static void log_refusal(buswire_Refusal refusal) {
  buswire_Text why = buswire_Refusal_describe(&refusal);
  log_line("refused: %.*s", (int)why.size, why.data);
  buswire_drop_Text(&why);
}

// ---- Descriptors ----

static pthread_attr_t closer_settings;
static sem_t closed;

static void prepare_closers(void) {
  pthread_attr_init(&closer_settings);
  pthread_attr_setdetachstate(&closer_settings, PTHREAD_CREATE_DETACHED);
  pthread_attr_setstacksize(&closer_settings, 1 << 17);
  sem_init(&closed, 0, 0);
}

// A descriptor's sender decides how long closing it takes. It may be a socket that lingers, one with
// such a socket in its queue, a pipe that the sender keeps locked, or a file of its own file system.
static void *close_descriptor(void *number) {
  int descriptor = (int)(intptr_t)number;
  timer_t timer;
  bool has_timer = start_interrupting(&timer);

  // The last close may be the bus's, and nobody is answered while that waits.
  setsockopt(descriptor, SOL_SOCKET, SO_LINGER, &(struct linger){0}, sizeof(struct linger));
  close(descriptor);
  if (has_timer) timer_delete(timer);
  sem_post(&closed);
  return NULL;
}

// Not every close can be interrupted, so each gets a thread, which is left behind if it's slow.
static void close_descriptors(const Descriptors *descriptors) {
  if (descriptors->count == 0) return;
  struct timespec deadline;
  clock_gettime(CLOCK_MONOTONIC, &deadline);
  deadline.tv_sec += (deadline.tv_nsec + LONGEST_WAIT_NS) / 1000000000;
  deadline.tv_nsec = (deadline.tv_nsec + LONGEST_WAIT_NS) % 1000000000;

  while (sem_trywait(&closed) == 0) {}  // Those were left behind earlier.
  for (uint32_t i = 0; i < descriptors->count; i++) {
    void *number = (void *)(intptr_t)descriptors->items[i];
    pthread_t closer;
    if (pthread_create(&closer, &closer_settings, close_descriptor, number) != 0) close_descriptor(number);
    sem_clockwait(&closed, CLOCK_MONOTONIC, &deadline);
  }
}

// ---- The description ----

#define COUNT(array) (sizeof(array) / sizeof *(array))
#define LIST(array) {.data = array, .size = COUNT(array)}
#define TEXT(literal) {.data = (uint8_t *)(literal), .size = sizeof(literal) - 1}

enum { GET_SETTINGS, CONFIGURE, MEASURE_FIRMWARE };
static buswire_Method methods[] = {
  [GET_SETTINGS] = {.name = TEXT("GetSettings"), .results = TEXT("a{sv}")},
  [CONFIGURE] = {.name = TEXT("Configure"), .arguments = TEXT("a{sv}"),
                 .help = TEXT("Sets ChargeLimit, SavesPower or both.")},
  [MEASURE_FIRMWARE] = {.name = TEXT("MeasureFirmware"), .arguments = TEXT("h"), .results = TEXT("x")},
};

enum { CHARGE_LIMIT, SAVES_POWER, MODEL };
static buswire_Property properties[] = {
  [CHARGE_LIMIT] = {.name = TEXT("ChargeLimit"), .signature = TEXT("u"), .is_writable = true,
                    .help = TEXT("The percentage at which charging stops, from 0 to 100.")},
  [SAVES_POWER] = {.name = TEXT("SavesPower"), .signature = TEXT("b"), .is_writable = true},
  [MODEL] = {.name = TEXT("Model"), .signature = TEXT("s")},
};

// There's one object with one interface, so a task's `member` is enough to say what it's about.
static buswire_Interface interfaces[] = {
  {.name = TEXT("org.example.Power"), .methods = LIST(methods), .properties = LIST(properties)}};
static buswire_Object objects[] = {{.path = TEXT("/org/example/Power"), .interfaces = LIST(interfaces)}};
static const buswire_InterfacePosition power = {.object = 0, .interface = 0};

static buswire_Service service;

static void describe_service(void) {
  buswire_ServiceOrFlaw checked = buswire_new_service((buswire_ObjectSlice)LIST(objects));
  if (checked.kind == buswire_ServiceOrFlaw_failed) {
    buswire_Text why = buswire_Flaw_describe(&checked.failed);
    QUIT(1, "%.*s", (int)why.size, why.data);
  }
  service = checked.ok;
}

// ---- The socket ----

static void send_bytes(const uint8_t *data, size_t size) {
  while (size > 0) {
    ssize_t sent = send(bus, data, size, MSG_NOSIGNAL);
    if (sent < 0) QUIT(1, "send: %m");
    data += sent;
    size -= (size_t)sent;
  }
}

static void send_message(buswire_U8ListOrRefusal message) {
  if (message.kind == buswire_U8ListOrRefusal_failed) {
    log_refusal(message.failed);
    return;
  }
  send_bytes(message.ok.data, message.ok.size);
  buswire_drop_U8List(&message.ok);
}

// Reads exactly `size` bytes, so that the descriptors which come with them are never a later
// message's. Returns false if the bus has gone.
static bool receive(uint8_t *into, size_t size, Descriptors *descriptors) {
  while (size > 0) {
    union { struct cmsghdr aligned; char bytes[CMSG_SPACE(sizeof descriptors->items)]; } control;
    struct msghdr packet = {.msg_iov = &(struct iovec){into, size}, .msg_iovlen = 1,
                            .msg_control = &control, .msg_controllen = sizeof control};
    ssize_t received = recvmsg(bus, &packet, MSG_CMSG_CLOEXEC);
    if (received < 0) QUIT(1, "recvmsg: %m");
    if (received == 0) return false;

    struct cmsghdr *rights = CMSG_FIRSTHDR(&packet);
    if (rights && rights->cmsg_level == SOL_SOCKET && rights->cmsg_type == SCM_RIGHTS) {
      size_t count = (rights->cmsg_len - CMSG_LEN(0)) / sizeof(int);
      if (count > MAX_DESCRIPTORS - descriptors->count) QUIT(1, "the bus sent too many descriptors");
      memcpy(descriptors->items + descriptors->count, CMSG_DATA(rights), count * sizeof(int));
      descriptors->count += (uint32_t)count;
    }
    into += received;
    size -= (size_t)received;
  }
  return true;
}

static void receive_rest(uint8_t *into, size_t size, Descriptors *descriptors) {
  if (!receive(into, size, descriptors)) QUIT(1, "the bus left partway through a message");
}

static void call_bus(const char *member, const char *signature, buswire_ValueSlice values) {
  buswire_Header header = {
    .kind = buswire_Kind_method_call,
    .serial = next_serial(),
    .destination = some("org.freedesktop.DBus"),
    .path = some("/org/freedesktop/DBus"),
    .interface = some("org.freedesktop.DBus"),
    .member = some(member),
    .signature = text(signature),
  };
  send_message(buswire_encode(&header, values));
}

static void await_line(const char *start) {
  Descriptors none = {0};
  for (uint8_t letter = 0; letter != '\n';) {
    if (!receive(&letter, 1, &none) || (*start && letter != *start++)) QUIT(1, "the bus refused the connection");
  }
}

static void join_bus(const char *path) {
  struct sockaddr_un address = {.sun_family = AF_UNIX};
  if (strlen(path) >= sizeof address.sun_path) QUIT(1, "the socket's path is too long");
  strcpy(address.sun_path, path);
  bus = socket(AF_UNIX, SOCK_STREAM | SOCK_CLOEXEC, 0);
  if (bus < 0 || connect(bus, (struct sockaddr *)&address, sizeof address) < 0) QUIT(1, "%s: %m", path);

  static const uint8_t greeting[] = "\0AUTH EXTERNAL\r\nDATA\r\nNEGOTIATE_UNIX_FD\r\nBEGIN\r\n";
  send_bytes(greeting, sizeof greeting - 1);
  await_line("DATA");
  await_line("OK");
  await_line("AGREE_UNIX_FD");
  call_bus("Hello", "", NO_VALUES);
  enum { DO_NOT_QUEUE = 4 };
  call_bus("RequestName", "su", VALUES(VALUE(string, text("org.example.Power")), VALUE(uint32, DO_NOT_QUEUE)));
  name_request_serial = last_serial;
}

// Any client can send a reply with the right serial, but only the bus has this name.
static bool answers_name_request(const buswire_Header *header) {
  return (header->kind == buswire_Kind_method_return || header->kind == buswire_Kind_error)
    && header->reply_serial.value == name_request_serial
    && header->sender.is_some && equals(header->sender.value, "org.freedesktop.DBus");
}

static void require_name(const buswire_Message *answer) {
  enum { PRIMARY_OWNER = 1 };
  bool is_granted = answer->header.kind == buswire_Kind_method_return && equals(answer->header.signature, "u")
    && answer->values.data[0].uint32 == PRIMARY_OWNER;
  if (!is_granted) QUIT(1, "the bus didn't grant the name org.example.Power");
  name_request_serial = 0;  // No reply has this. The request's own comes round again when the serials wrap.
}

// ---- Replies ----

static void reply(const buswire_Header *call, buswire_U8ListOrRefusal message) {
  if (buswire_expects_reply(call) || message.kind == buswire_U8ListOrRefusal_failed) send_message(message);
  else buswire_drop_U8List(&message.ok);
}

static void reply_result(const buswire_Header *call, int method, buswire_ValueSlice values) {
  buswire_MemberPosition position = {power.object, power.interface, method};
  reply(call, buswire_encode_result(&service, call, &position, NEXT_ENVELOPE, values));
}

static void reply_error(const buswire_Header *call, const char *name, const char *why) {
  buswire_Reply error = {.serial = next_serial(), .error_name = some(name), .signature = text("s")};
  reply(call, buswire_encode_reply(call, &error, VALUES(VALUE(string, text(why)))));
}

static void refuse_setting(const buswire_Header *call) {
  reply_error(call, "org.freedesktop.DBus.Error.InvalidArgs", "That setting isn't possible.");
}

// ---- The properties ----

static buswire_Value value_of(int64_t property) {
  switch (property) {
    case CHARGE_LIMIT: return VALUE(uint32, settings.charge_limit);
    case SAVES_POWER: return VALUE(boolean, settings.saves_power);
    default: return VALUE(string, text("Example 13"));
  }
}

// Returns false if the settings aren't possible. The signal goes out before the reply, so that a
// caller who caches the properties has the new values once its call returns.
static bool change_settings(Settings wanted) {
  if (wanted.charge_limit > MAX_CHARGE_LIMIT) return false;

  int64_t changed[2];
  size_t count = 0;
  if (wanted.charge_limit != settings.charge_limit) changed[count++] = CHARGE_LIMIT;
  if (wanted.saves_power != settings.saves_power) changed[count++] = SAVES_POWER;
  if (count == 0) return true;
  settings = wanted;

  buswire_Value values[COUNT(changed)];
  for (size_t i = 0; i < count; i++) values[i] = value_of(changed[i]);
  send_message(buswire_encode_changes(&service, buswire_ByteOrder_little, &power, (buswire_IntSlice){changed, count},
                                      NEXT_ENVELOPE, (buswire_ValueSlice){values, count}));
  return true;
}

// The library has checked that the property is writable, and that the value has its type.
static void set_property(const buswire_Header *call, const buswire_Assignment *set) {
  Settings wanted = settings;
  switch (set->property.member) {
    case CHARGE_LIMIT: wanted.charge_limit = set->value.data[0].uint32; break;
    case SAVES_POWER: wanted.saves_power = set->value.data[0].boolean; break;
  }

  if (change_settings(wanted)) reply(call, buswire_encode_reply(call, &(buswire_Reply){.serial = next_serial()}, NO_VALUES));
  else refuse_setting(call);
}

// ---- The methods ----

// GetSettings() -> a{sv}
static void get_settings(const buswire_Header *call) {
  reply_result(call, GET_SETTINGS, VALUES(
    VALUE(array, 8),
      VALUE(dict_entry, 3), VALUE(string, text("ChargeLimit")),
        VALUE(variant, {text("u"), 1}), VALUE(uint32, settings.charge_limit),
      VALUE(dict_entry, 3), VALUE(string, text("SavesPower")),
        VALUE(variant, {text("b"), 1}), VALUE(boolean, settings.saves_power)));
}

// Configure(a{sv}), which passes over settings that it doesn't know, however deep they are.
static void configure(const buswire_Header *call, buswire_ValueList values) {
  Settings wanted = settings;
  bool is_valid = true;
  for (size_t entry = 1; is_valid && entry < values.size; entry += 1 + buswire_Value_descendants(&values.data[entry])) {
    buswire_Bytes name = values.data[entry + 1].string;
    const buswire_Value *value = &values.data[entry + 3];  // This is inside the variant.
    if (equals(name, "ChargeLimit")) {
      is_valid = value->kind == buswire_Value_uint32 && value->uint32 <= MAX_CHARGE_LIMIT;
      if (is_valid) wanted.charge_limit = value->uint32;
    } else if (equals(name, "SavesPower")) {
      is_valid = value->kind == buswire_Value_boolean;
      if (is_valid) wanted.saves_power = value->boolean;
    }
  }

  if (is_valid && change_settings(wanted)) reply_result(call, CONFIGURE, NO_VALUES);
  else refuse_setting(call);
}

// MeasureFirmware(h) -> x. It takes the size that the kernel has, since fstat would wait for the
// file's server, which may be the caller.
static void measure_firmware(const buswire_Header *call, int file) {
  struct statx status;
  bool is_measured = statx(file, "", AT_EMPTY_PATH | AT_STATX_DONT_SYNC, STATX_SIZE, &status) == 0;
  if (is_measured) reply_result(call, MEASURE_FIRMWARE, VALUES(VALUE(int64, (int64_t)status.stx_size)));
  else reply_error(call, "org.freedesktop.DBus.Error.IOError", "That file can't be measured.");
}

// ---- Calls ----

// The library has matched the signature, so the tree has that shape, and a descriptor is in range.
static void run_method(const buswire_Header *call, int64_t method, buswire_ValueList values,
                       const Descriptors *descriptors) {
  switch (method) {
    case GET_SETTINGS: get_settings(call); break;
    case CONFIGURE: configure(call, values); break;
    case MEASURE_FIRMWARE: measure_firmware(call, descriptors->items[values.data[0].descriptor]); break;
  }
}

static void carry_out(const buswire_Task *task, const buswire_Message *message, const Descriptors *descriptors) {
  const buswire_Header *call = &message->header;
  switch (task->kind) {
    case buswire_Task_run: run_method(call, task->run.member, message->values, descriptors); break;
    case buswire_Task_set: set_property(call, &task->set); break;
    case buswire_Task_get:
      reply(call, buswire_encode_property(&service, call, &task->get, NEXT_ENVELOPE, VALUES(value_of(task->get.member))));
      break;
    case buswire_Task_get_all:
      reply(call, buswire_encode_properties(&service, call, &task->get_all, NEXT_ENVELOPE,
                                            VALUES(value_of(CHARGE_LIMIT), value_of(SAVES_POWER), value_of(MODEL))));
      break;
  }
}

static void answer(const buswire_Message *call, const Descriptors *descriptors) {
  buswire_RouteOrRefusal route = buswire_route(&service, call, next_serial());
  if (route.kind == buswire_RouteOrRefusal_failed) {
    log_refusal(route.failed);
    return;
  }

  if (route.ok.kind == buswire_Route_task) carry_out(&route.ok.task, call, descriptors);
  else if (buswire_expects_reply(&call->header)) send_bytes(route.ok.reply.data, route.ok.reply.size);
  buswire_drop_Route(&route.ok);
}

// Without an answer, the caller would wait until it timed out.
static void refuse(buswire_Bytes bytes, uint32_t descriptor_count, buswire_Reason reason) {
  buswire_HeaderOrRefusal call = buswire_decode_header(bytes, descriptor_count, MAX_VALUES);
  if (call.kind == buswire_HeaderOrRefusal_failed) return;
  if (reason == buswire_Reason_too_many_values) {
    reply_error(&call.ok, "org.freedesktop.DBus.Error.LimitsExceeded", "That call has too many values.");
  } else {
    reply_error(&call.ok, "org.freedesktop.DBus.Error.InvalidArgs", "That call is malformed.");
  }
}

static void take_message(buswire_Bytes prefix, size_t size, Descriptors *descriptors) {
  uint8_t *bytes = malloc(size);
  if (!bytes) QUIT(1, "malloc: %m");
  memcpy(bytes, prefix.data, prefix.size);
  receive_rest(bytes + prefix.size, size - prefix.size, descriptors);

  buswire_MessageOrRefusal message = buswire_decode((buswire_Bytes){bytes, size}, descriptors->count, MAX_VALUES);
  if (message.kind == buswire_MessageOrRefusal_ok) {
    if (message.ok.header.kind == buswire_Kind_method_call) answer(&message.ok, descriptors);
    else if (answers_name_request(&message.ok.header)) require_name(&message.ok);
    buswire_drop_Message(&message.ok);
  } else {
    log_refusal(message.failed);
    refuse((buswire_Bytes){bytes, size}, descriptors->count, message.failed.reason);
  }

  free(bytes);  // The message pointed into these until now.
}

// Any client can have the bus pass on a message that's too long, so that mustn't end the service.
static void skip_message(buswire_Bytes prefix, Descriptors *descriptors) {
  buswire_IntOrRefusal declared = buswire_declared_size(prefix);
  if (declared.kind == buswire_IntOrRefusal_failed) QUIT(1, "the next message can't be found");

  uint8_t ignored[1 << 16];
  for (uint64_t left = (uint64_t)declared.ok - prefix.size; left > 0;) {
    size_t size = left < sizeof ignored ? left : sizeof ignored;
    receive_rest(ignored, size, descriptors);
    left -= size;
  }
}

// Handles one message, or returns false if the bus has gone.
static bool serve(void) {
  Descriptors descriptors = {0};
  uint8_t start[buswire_prefix_size];
  if (!receive(start, sizeof start, &descriptors)) return false;

  buswire_Bytes prefix = {start, sizeof start};
  buswire_IntOrRefusal measured = buswire_message_size(prefix);
  if (measured.kind == buswire_IntOrRefusal_ok) {
    take_message(prefix, (size_t)measured.ok, &descriptors);
  } else {
    log_refusal(measured.failed);
    skip_message(prefix, &descriptors);
  }

  close_descriptors(&descriptors);
  return true;
}

int main(int argc, char **argv) {
  allow_interruptions();
  prepare_log();
  prepare_closers();
  if (argc != 2) QUIT(2, "usage: power BUS_SOCKET");
  describe_service();
  join_bus(argv[1]);
  while (serve()) {}
}
