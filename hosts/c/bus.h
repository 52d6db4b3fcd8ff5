// The daemon's connection to its bus: the socket, the serials and the daemon's name.
#pragma once
#include <sys/socket.h>
#include <sys/un.h>
#include "buswire.h"
#include "descriptors.h"
#include "log.h"
#include "shorthand.h"

static int bus;
static uint32_t last_serial;

static uint32_t next_serial(void) { return last_serial = last_serial % UINT32_MAX + 1; }

// ---- Sending and receiving ----

static void send_bytes(const uint8_t *data, size_t size) {
  while (size > 0) {
    ssize_t sent = send(bus, data, size, MSG_NOSIGNAL);
    if (sent < 0) QUIT(1, "send: %m");
    data += sent;
    size -= (size_t)sent;
  }
}

static void send_message(buswire_U8ListOrRefusal message) {
  if (message.kind == buswire_U8ListOrRefusal_failed) {
    log_refusal(message.failed);
    return;
  }
  send_bytes(message.ok.data, message.ok.size);
  buswire_drop_U8List(&message.ok);
}

// Reads exactly `size` bytes, so that the descriptors which come with them are never a later
// message's. Returns false if the bus has gone.
static bool receive(uint8_t *into, size_t size, Descriptors *descriptors) {
  while (size > 0) {
    union { struct cmsghdr aligned; char bytes[CMSG_SPACE(sizeof descriptors->items)]; } control;
    struct msghdr packet = {.msg_iov = &(struct iovec){into, size}, .msg_iovlen = 1,
                            .msg_control = &control, .msg_controllen = sizeof control};
    ssize_t received = recvmsg(bus, &packet, MSG_CMSG_CLOEXEC);
    if (received < 0) QUIT(1, "recvmsg: %m");
    if (received == 0) return false;

    struct cmsghdr *rights = CMSG_FIRSTHDR(&packet);
    if (rights && rights->cmsg_level == SOL_SOCKET && rights->cmsg_type == SCM_RIGHTS) {
      size_t count = (rights->cmsg_len - CMSG_LEN(0)) / sizeof(int);
      if (count > MAX_DESCRIPTORS - descriptors->count) QUIT(1, "the bus sent too many descriptors");
      memcpy(descriptors->items + descriptors->count, CMSG_DATA(rights), count * sizeof(int));
      descriptors->count += (uint32_t)count;
    }
    into += received;
    size -= (size_t)received;
  }
  return true;
}

static void receive_rest(uint8_t *into, size_t size, Descriptors *descriptors) {
  if (!receive(into, size, descriptors)) QUIT(1, "the bus left partway through a message");
}

// ---- Joining, and asking for a name ----

static const char *requested_name;
static uint32_t name_request_serial;

static void call_bus(const char *member, const char *signature, buswire_ValueSlice values) {
  buswire_Header header = {
    .kind = buswire_Kind_method_call,
    .serial = next_serial(),
    .destination = some("org.freedesktop.DBus"),
    .path = some("/org/freedesktop/DBus"),
    .interface = some("org.freedesktop.DBus"),
    .member = some(member),
    .signature = text(signature),
  };
  send_message(buswire_encode(&header, values));
}

static void await_line(const char *start) {
  Descriptors none = {0};
  for (uint8_t letter = 0; letter != '\n';) {
    if (!receive(&letter, 1, &none) || (*start && letter != *start++)) QUIT(1, "the bus refused the connection");
  }
}

// The answer about the name comes later, among the other messages. Pass it to `require_name`.
static void join_bus(const char *path, const char *name) {
  struct sockaddr_un address = {.sun_family = AF_UNIX};
  if (strlen(path) >= sizeof address.sun_path) QUIT(1, "the socket's path is too long");
  strcpy(address.sun_path, path);
  bus = socket(AF_UNIX, SOCK_STREAM | SOCK_CLOEXEC, 0);
  if (bus < 0 || connect(bus, (struct sockaddr *)&address, sizeof address) < 0) QUIT(1, "%s: %m", path);

  static const uint8_t greeting[] = "\0AUTH EXTERNAL\r\nDATA\r\nNEGOTIATE_UNIX_FD\r\nBEGIN\r\n";
  send_bytes(greeting, sizeof greeting - 1);
  await_line("DATA");
  await_line("OK");
  await_line("AGREE_UNIX_FD");
  call_bus("Hello", "", NO_VALUES);
  enum { DO_NOT_QUEUE = 4 };
  call_bus("RequestName", "su", VALUES(VALUE(string, text(name)), VALUE(uint32, DO_NOT_QUEUE)));
  requested_name = name;
  name_request_serial = last_serial;
}

// Any client can send a reply with the right serial, but only the bus has this name.
static bool answers_name_request(const buswire_Header *header) {
  return (header->kind == buswire_Kind_method_return || header->kind == buswire_Kind_error)
    && header->reply_serial.value == name_request_serial
    && header->sender.is_some && equals(header->sender.value, "org.freedesktop.DBus");
}

static void require_name(const buswire_Message *answer) {
  enum { PRIMARY_OWNER = 1 };
  bool is_granted = answer->header.kind == buswire_Kind_method_return && equals(answer->header.signature, "u")
    && answer->values.data[0].uint32 == PRIMARY_OWNER;
  if (!is_granted) QUIT(1, "the bus didn't grant the name %s", requested_name);
  name_request_serial = 0;  // No reply has this. The request's own comes round again when the serials wrap.
}
