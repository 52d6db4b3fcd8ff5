// Checks that a help text is accepted just when expat, a conforming XML parser, reads it as one
// comment, and that expat then reads Introspect's XML too.
#include "../check.h"

// The part of expat that's used here, so that its headers needn't be installed.
typedef struct Parser Parser;
Parser *XML_ParserCreate(const char *encoding);
void XML_ParserFree(Parser *);
void XML_UseParserAsHandlerArg(Parser *);
void XML_SetCommentHandler(Parser *, void (*)(void *parser, const char *text));
int XML_Parse(Parser *, const void *bytes, int size, int is_last);
int XML_GetCurrentByteCount(Parser *);

static size_t comment_count, comment_size, accepted, refused;

static void note_comment(void *parser, const char *text) {
  (void)text;  // Its line breaks have been normalized, so its size is taken from the document.
  comment_count++;
  comment_size = (size_t)XML_GetCurrentByteCount(parser);
}

// Whether the document is well formed, and has one comment, which holds a whole text of this size.
static bool has_one_comment(buswire_Bytes xml, size_t help_size) {
  Parser *parser = XML_ParserCreate("UTF-8");
  CHECK(parser);
  XML_UseParserAsHandlerArg(parser);
  XML_SetCommentHandler(parser, note_comment);
  comment_count = 0;
  bool is_well_formed = XML_Parse(parser, xml.data, (int)xml.size, true) == 1;
  XML_ParserFree(parser);
  return is_well_formed && comment_count == 1 && comment_size == help_size + strlen("<!--  -->");
}

static void check_introspection(const buswire_Service *service, size_t help_size) {
  buswire_Message call = {.header = call_of(TEXT("/"), TEXT("Introspect"), TEXT(""))};
  buswire_RouteOrRefusal route = buswire_route(service, &call, 2);
  CHECK(route.kind == buswire_RouteOrRefusal_ok && route.ok.kind == buswire_Route_reply);
  buswire_Message reply = must_decode(route.ok.reply);
  CHECK(has_one_comment(reply.values.data[0].string, help_size));
  buswire_drop_Message(&reply);
  buswire_drop_Route(&route.ok);
}

static void compare(uint8_t *help, size_t size) {
  char xml[64];
  int xml_size = sprintf(xml, "<node><!-- %.*s --></node>", (int)size, help);
  bool fits = has_one_comment((buswire_Bytes){(uint8_t *)xml, (size_t)xml_size}, size);

  buswire_Interface interface = {.name = NAME("a.b"), .help = {help, size, 0}};
  buswire_Object object = {NAME("/"), {&interface, 1, 0}};
  buswire_ServiceOrFlaw service = buswire_new_service((buswire_ObjectSlice){&object, 1});
  CHECK(fits == (service.kind == buswire_ServiceOrFlaw_ok));
  if (fits) {
    // The million characters of four bytes would take 20 s, so a 64th of them stand for the rest.
    if (help[0] < 0xf0 || help[3] == 0xbf) check_introspection(&service.ok, size);
    buswire_drop_Service(&service.ok);
    accepted++;
  } else {
    refused++;
  }
}

// These include the surrogates, which aren't UTF-8.
static void every_code_point(void) {
  static const uint8_t leads[] = {0, 0, 0xc0, 0xe0, 0xf0};
  for (uint32_t point = 1; point <= 0x10ffff; point++) {
    size_t size = point < 0x80 ? 1 : point < 0x800 ? 2 : point < 0x10000 ? 3 : 4;
    uint8_t help[4];
    uint32_t rest = point;
    for (size_t i = size - 1; i > 0; i--, rest >>= 6) help[i] = 0x80 | (rest & 0x3f);
    help[0] = leads[size] | rest;
    compare(help, size);
  }
}

enum { MAX_MARKUP_SIZE = 6 };

static void all_markup_that_starts_with(uint8_t *help, size_t size) {
  if (size > 0) compare(help, size);
  if (size == MAX_MARKUP_SIZE) return;
  for (const char *letter = "-<>!&\n"; *letter; letter++) {
    help[size] = (uint8_t)*letter;
    all_markup_that_starts_with(help, size + 1);
  }
}

int main(void) {
  every_code_point();
  all_markup_that_starts_with((uint8_t[MAX_MARKUP_SIZE]){0}, 0);
  CHECK(accepted > 0 && refused > 0);
  printf("expat agrees on %zu help texts that are accepted, and %zu that are refused\n", accepted, refused);
}
