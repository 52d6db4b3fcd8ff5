// Tests what only the built library shows of a service: its memory, its threads and its largest inputs.
#include <pthread.h>
#include "../check.h"

static const buswire_Envelope envelope = {.serial = 2};
static const buswire_InterfacePosition first_interface = {0, 0};
static const buswire_MemberPosition first_member = {0, 0, 0};

static buswire_Service must_describe(const buswire_Object *objects, size_t count) {
  buswire_ServiceOrFlaw result = buswire_new_service((buswire_ObjectSlice){objects, count});
  CHECK(result.kind == buswire_ServiceOrFlaw_ok);
  return result.ok;
}

// The object "/" has one interface, a.b, with these properties.
static buswire_Service with_properties(buswire_Property *properties, size_t count) {
  buswire_Interface interface = {.name = NAME("a.b"), .properties = {properties, count, 0}};
  return must_describe(&(buswire_Object){NAME("/"), {&interface, 1, 0}}, 1);
}

static buswire_Message bare_call(buswire_Bytes path, buswire_Bytes member) {
  return (buswire_Message){.header = call_of(path, member, TEXT(""))};
}

static buswire_Route must_route(const buswire_Service *service, buswire_Message call) {
  buswire_RouteOrRefusal result = buswire_route(service, &call, 2);
  CHECK(result.kind == buswire_RouteOrRefusal_ok);
  return result.ok;
}

static size_t size_of(buswire_U8ListOrRefusal built) {
  CHECK(built.kind == buswire_U8ListOrRefusal_ok);
  size_t size = built.ok.size;
  buswire_drop_U8List(&built.ok);
  return size;
}

static bool is_refused(buswire_U8ListOrRefusal built, buswire_Reason reason) {
  return built.kind == buswire_U8ListOrRefusal_failed && built.failed.reason == reason;
}

static void bad_text_is_refused_without_stopping(void) {
  buswire_ServiceOrFlaw result = buswire_new_service((buswire_ObjectSlice){&(buswire_Object){.path = NAME("/\xff")}, 1});
  CHECK(result.kind == buswire_ServiceOrFlaw_failed && result.failed.reason == buswire_Reason_bad_object_path);
}

static void *route_many_calls(void *service) {
  for (int round = 0; round < 100000; round++) {
    buswire_Route route = must_route(service, bare_call(TEXT("/a"), TEXT("Stop")));
    CHECK(route.kind == buswire_Route_task && route.task.kind == buswire_Task_run);
    route = must_route(service, bare_call(TEXT("/"), TEXT("Introspect")));
    CHECK(route.kind == buswire_Route_reply);
    buswire_drop_Route(&route);
  }
  return NULL;
}

static void threads_share_a_service_that_outlives_its_description(void) {
  char name[] = "Stop";
  buswire_Method method = {.name = NAME(name)};
  buswire_Interface interface = {.name = NAME("a.b"), .methods = {&method, 1, 0}};
  buswire_Service service = must_describe(&(buswire_Object){NAME("/a"), {&interface, 1, 0}}, 1);
  name[0] = '"';
  interface.methods.size = 0;

  pthread_t threads[4];
  for (int i = 0; i < 4; i++) CHECK(pthread_create(&threads[i], NULL, route_many_calls, &service) == 0);
  for (int i = 0; i < 4; i++) CHECK(pthread_join(threads[i], NULL) == 0);
  buswire_drop_Service(&service);
}

enum { MANY = 200000 };

// These last until the next call.
static buswire_U8List *numbered_names(const char *start) {
  static char letters[MANY][16];
  static buswire_U8List names[MANY];
  for (int i = 0; i < MANY; i++) {
    names[i] = (buswire_U8List){(uint8_t *)letters[i], sprintf(letters[i], "%s%d", start, i), 0};
  }
  return names;
}

static double time_route(const buswire_Service *service, buswire_Message call, size_t least_size) {
  double start = now();
  buswire_Route route = must_route(service, call);
  CHECK(route.kind == buswire_Route_reply && route.reply.size >= least_size);
  buswire_drop_Route(&route);
  return (now() - start) * 1e3;
}

// Work that grew with the square of a description's size would take minutes here.
static void many_objects(void) {
  static buswire_Object objects[MANY];
  buswire_U8List *paths = numbered_names("/a/");
  for (int i = 0; i < MANY; i++) objects[i].path = paths[i];
  double start = now();
  buswire_Service service = must_describe(objects, MANY);
  printf("%d objects: checked in %.0f ms", MANY, (now() - start) * 1e3);
  printf(", listed in %.0f ms", time_route(&service, bare_call(TEXT("/a"), TEXT("Introspect")), MANY * 20));

  buswire_Bytes longest = {malloc(buswire_max_array_size - 100), buswire_max_array_size - 100};
  CHECK(longest.data);
  memcpy(memset((uint8_t *)longest.data, '1', longest.size), "/a/", 3);
  printf(", searched for the longest path in %.1f ms\n", time_route(&service, bare_call(longest, TEXT("Ping")), 0));
  free((uint8_t *)longest.data);
  buswire_drop_Service(&service);
}

static void many_properties(void) {
  static buswire_Property properties[MANY];
  static buswire_Value values[MANY];
  static int64_t chosen[MANY];
  buswire_U8List *names = numbered_names("P");
  for (int i = 0; i < MANY; i++) {
    properties[i] = (buswire_Property){.name = names[i], .signature = NAME("u")};
    values[i] = VALUE(uint32, i);
    chosen[i] = MANY - 1 - i;
  }

  double start = now();
  buswire_Service service = with_properties(properties, MANY);
  buswire_Message call = bare_call(TEXT("/"), TEXT("Introspect"));
  buswire_ValueSlice all = {values, MANY};
  time_route(&service, call, MANY * 50);
  CHECK(size_of(buswire_encode_properties(&service, &call.header, &first_interface, &envelope, all)) > MANY * 16);
  CHECK(size_of(buswire_encode_changes(&service, buswire_ByteOrder_big, &first_interface, (buswire_IntSlice){chosen, MANY},
                                       &envelope, all)) > MANY * 16);
  printf("%d properties: checked, listed, read and signaled in %.0f ms\n", MANY, (now() - start) * 1e3);
  buswire_drop_Service(&service);
}

static void the_most_help(void) {
  enum { FITTING = 120000 };
  static buswire_Property properties[MANY];
  static uint8_t help[1024];
  memset(help, 'a', sizeof help);
  buswire_U8List *names = numbered_names("P");
  for (int i = 0; i < MANY; i++) {
    properties[i] = (buswire_Property){.name = names[i], .signature = NAME("u"), .help = {help, sizeof help, 0}};
  }

  double start = now();
  buswire_Service service = with_properties(properties, FITTING);
  printf("%d of the longest help texts: checked in %.0f ms", FITTING, (now() - start) * 1e3);
  buswire_Message call = bare_call(TEXT("/"), TEXT("Introspect"));
  printf(", listed in %.0f ms\n", time_route(&service, call, FITTING * (sizeof help + 50)));
  buswire_drop_Service(&service);

  // This XML doesn't fit in a message.
  service = with_properties(properties, MANY);
  buswire_RouteOrRefusal result = buswire_route(&service, &call, 2);
  CHECK(result.kind == buswire_RouteOrRefusal_failed && result.failed.reason == buswire_Reason_message_too_long);
  buswire_drop_Service(&service);
}

static void the_limits_on_size_are_for_the_finished_message(void) {
  enum { COUNT = buswire_max_array_size / 8 };
  buswire_Value *values = malloc((1 + COUNT) * sizeof *values);
  CHECK(values);
  for (size_t i = 1; i <= COUNT; i++) values[i] = VALUE(uint64, i);
  buswire_Service service = with_properties(&(buswire_Property){.name = NAME("P"), .signature = NAME("at")}, 1);
  buswire_Header call = call_of(TEXT("/"), TEXT("Get"), TEXT("ss"));

  double start = now();
  values[0] = VALUE(array, COUNT);
  buswire_ValueSlice value = {values, 1 + COUNT};
  CHECK(size_of(buswire_encode_property(&service, &call, &first_member, &envelope, value)) > buswire_max_array_size);
  printf("a property of %d values: answered in %.0f ms\n", COUNT, (now() - start) * 1e3);

  // The entry's name, its signature and the value's length take 16 bytes of the dictionary.
  values[0] = VALUE(array, COUNT - 1);
  value.size = COUNT;
  CHECK(is_refused(buswire_encode_properties(&service, &call, &first_interface, &envelope, value),
                   buswire_Reason_array_too_long));
  values[0] = VALUE(array, COUNT - 2);
  value.size = COUNT - 1;
  CHECK(size_of(buswire_encode_properties(&service, &call, &first_interface, &envelope, value)) > buswire_max_array_size);
  buswire_drop_Service(&service);
  free(values);
}

static uint8_t zeros[buswire_max_array_size];

// Sends a Set through `encode` and `decode`. Returns true for the task, and false for LimitsExceeded.
static bool is_set(const buswire_Service *service, buswire_ByteOrder order, buswire_Bytes path, buswire_Bytes name,
                   buswire_Bytes signature, buswire_ValueSlice value) {
  buswire_Header header = call_of(path, TEXT("Set"), TEXT("ssv"));
  header.order = order;
  buswire_Value *values = malloc((3 + value.size) * sizeof *values);
  CHECK(values);
  values[0] = VALUE(string, TEXT(""));
  values[1] = VALUE(string, name);
  values[2] = VALUE(variant, {signature, (uint32_t)value.size});
  memcpy(values + 3, value.data, value.size * sizeof *values);
  buswire_U8List bytes = must_encode(header, values, 3 + value.size);
  free(values);

  buswire_Message call = must_decode(bytes);
  buswire_Route route = must_route(service, call);
  bool is_task = route.kind == buswire_Route_task;
  if (is_task) {
    CHECK(route.task.kind == buswire_Task_set && route.task.set.value.size == value.size);
  } else {
    buswire_HeaderOrRefusal error = buswire_decode_header(bytes_of(route.reply), 0, 1);
    CHECK(error.kind == buswire_HeaderOrRefusal_ok);
    CHECK(same_bytes(error.ok.error_name.value, TEXT("org.freedesktop.DBus.Error.LimitsExceeded")));
  }
  buswire_drop_Route(&route);
  buswire_drop_Message(&call);
  buswire_drop_U8List(&bytes);
  return is_task;
}

static buswire_U8ListOrRefusal get_all(const buswire_Service *service, buswire_ValueSlice values) {
  buswire_Header call = call_of(TEXT("/"), TEXT("GetAll"), TEXT("s"));
  return buswire_encode_properties(service, &call, &first_interface, &envelope, values);
}

static buswire_U8ListOrRefusal first_changed(const buswire_Service *service, buswire_ValueSlice value) {
  return buswire_encode_changes(service, buswire_ByteOrder_little, &first_interface, (buswire_IntSlice){(int64_t[]){0}, 1},
                                &envelope, value);
}

#define ZEROS(count) ((buswire_ValueSlice){&VALUE(bytes, {zeros, count}), 1})

static void set_takes_the_most_bytes_that_get_all_can_carry_alone(void) {
  buswire_Property properties[] = {{.name = NAME("Y"), .signature = NAME("ay"), .is_writable = true},
                                   {.name = NAME("Z"), .signature = NAME("ay"), .is_writable = true}};
  buswire_Service service = with_properties(properties, 1);
  buswire_ByteOrder orders[] = {buswire_ByteOrder_little, buswire_ByteOrder_big};
  for (size_t i = 0; i < COUNT(orders); i++) {
    CHECK(is_set(&service, orders[i], TEXT("/"), TEXT("Y"), TEXT("ay"), ZEROS(67108848)));
    CHECK(!is_set(&service, orders[i], TEXT("/"), TEXT("Y"), TEXT("ay"), ZEROS(67108849)));
  }
  CHECK(size_of(get_all(&service, ZEROS(67108848))) && size_of(first_changed(&service, ZEROS(67108848))));
  buswire_drop_Service(&service);

  service = with_properties(properties, 2);
  buswire_Value both[] = {VALUE(bytes, {zeros, 40 << 20}), VALUE(bytes, {zeros, 40 << 20})};
  CHECK(is_set(&service, orders[0], TEXT("/"), TEXT("Y"), TEXT("ay"), ZEROS(40 << 20)));
  CHECK(is_set(&service, orders[0], TEXT("/"), TEXT("Z"), TEXT("ay"), ZEROS(40 << 20)));
  CHECK(is_refused(get_all(&service, (buswire_ValueSlice){both, 2}), buswire_Reason_array_too_long));
  buswire_drop_Service(&service);
}

// The Set fits in a message, but PropertiesChanged has the same path and more beside it.
static void set_allows_for_the_path_in_the_signal(void) {
  buswire_U8List path = {malloc(buswire_max_array_size), buswire_max_array_size - 104, 0};
  CHECK(path.data);
  memcpy(memset(path.data, 'a', path.size), "/", 1);
  buswire_Property property = {.name = NAME("Y"), .signature = NAME("ay"), .is_writable = true};
  buswire_Interface interface = {.name = NAME("a.b"), .properties = {&property, 1, 0}};
  buswire_Service service = must_describe(&(buswire_Object){path, {&interface, 1, 0}}, 1);
  enum { MOST = buswire_max_array_size - 52 };
  CHECK(is_set(&service, buswire_ByteOrder_little, bytes_of(path), TEXT("Y"), TEXT("ay"), ZEROS(MOST)));
  CHECK(size_of(first_changed(&service, ZEROS(MOST))) == buswire_max_message_size);
  CHECK(!is_set(&service, buswire_ByteOrder_little, bytes_of(path), TEXT("Y"), TEXT("ay"), ZEROS(MOST + 1)));
  buswire_drop_Service(&service);
  free(path.data);
}

int main(void) {
  bad_text_is_refused_without_stopping();
  threads_share_a_service_that_outlives_its_description();
  many_objects();
  many_properties();
  the_most_help();
  the_limits_on_size_are_for_the_finished_message();
  set_takes_the_most_bytes_that_get_all_can_carry_alone();
  set_allows_for_the_path_in_the_signal();
}
