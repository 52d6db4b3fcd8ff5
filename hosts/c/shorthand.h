// Short ways to write the library's texts, lists and values.
#pragma once
#include <string.h>
#include "buswire.h"

// These are for a description.
#define COUNT(array) (sizeof(array) / sizeof *(array))
#define LIST(array) {.data = array, .size = COUNT(array)}
#define TEXT(literal) {.data = (uint8_t *)(literal), .size = sizeof(literal) - 1}

// These are for a tree, as in VALUES(VALUE(string, text("stop")), VALUE(uint32, 80)).
#define VALUE(type, ...) ((buswire_Value){.kind = buswire_Value_##type, .type = __VA_ARGS__})
#define VALUES(...) \
  ((buswire_ValueSlice){(buswire_Value[]){__VA_ARGS__}, sizeof((buswire_Value[]){__VA_ARGS__}) / sizeof(buswire_Value)})
#define NO_VALUES ((buswire_ValueSlice){NULL, 0})

static buswire_Bytes text(const char *string) { return (buswire_Bytes){(const uint8_t *)string, strlen(string)}; }
static buswire_BytesOrNone some(const char *string) { return (buswire_BytesOrNone){true, text(string)}; }

static bool equals(buswire_Bytes bytes, const char *string) {
  return bytes.size == strlen(string) && (bytes.size == 0 || memcmp(bytes.data, string, bytes.size) == 0);
}
