// What the C tests share.
#pragma once
#include <stdio.h>
#include <stdlib.h>
#include <string.h>
#include <time.h>
#include <unistd.h>
#include "buswire.h"

#define TEXT(literal) ((buswire_Bytes){(const uint8_t *)(literal), sizeof(literal) - 1})
#define NAME(literal) ((buswire_U8List){(uint8_t *)(literal), sizeof(literal) - 1, 0})
#define VALUE(type, ...) ((buswire_Value){.kind = buswire_Value_##type, .type = __VA_ARGS__})
#define COUNT(array) (sizeof(array) / sizeof *(array))

// A tree, as two arguments: its nodes and their number.
#define NODES(...) (buswire_Value[]){__VA_ARGS__}, COUNT(((buswire_Value[]){__VA_ARGS__}))

#define CHECK(condition) check(condition, #condition, __FILE__, __LINE__)

// Waits for up to ten seconds.
#define CHECK_SOON(condition) \
  do { \
    for (double end = now() + 10; !(condition) && now() < end;) usleep(1000); \
    CHECK(condition); \
  } while (0)

static inline void check(bool holds, const char *condition, const char *file, int line) {
  if (holds) return;
  fprintf(stderr, "%s:%d: failed: %s\n", file, line, condition);
  exit(1);
}

static inline double now(void) {
  struct timespec time;
  clock_gettime(CLOCK_MONOTONIC, &time);
  return (double)time.tv_sec + (double)time.tv_nsec / 1e9;
}

static inline bool same_bytes(buswire_Bytes a, buswire_Bytes b) {
  return a.size == b.size && (a.size == 0 || memcmp(a.data, b.data, a.size) == 0);
}

static inline buswire_Bytes bytes_of(buswire_U8List list) { return (buswire_Bytes){list.data, list.size}; }

// Each call has a new serial, since a bus needs that, and so that a reply to another call shows.
static inline buswire_Header call_of(buswire_Bytes path, buswire_Bytes member, buswire_Bytes signature) {
  static _Thread_local uint32_t last_serial;
  return (buswire_Header){.kind = buswire_Kind_method_call, .serial = ++last_serial, .path = {true, path},
                          .member = {true, member}, .signature = signature};
}

static inline buswire_Header method_return(buswire_Bytes signature) {
  return (buswire_Header){
    .kind = buswire_Kind_method_return, .serial = 2, .reply_serial = {true, 1}, .signature = signature};
}

static inline buswire_U8List must_encode(buswire_Header header, const buswire_Value *values, size_t count) {
  buswire_U8ListOrRefusal result = buswire_encode(&header, (buswire_ValueSlice){values, count});
  CHECK(result.kind == buswire_U8ListOrRefusal_ok);
  return result.ok;
}

static inline buswire_Message must_decode(buswire_U8List bytes) {
  buswire_MessageOrRefusal result = buswire_decode(bytes_of(bytes), 0, UINT32_MAX);
  CHECK(result.kind == buswire_MessageOrRefusal_ok);
  return result.ok;
}
