import ./description { Object }
import ./description_helpers { interface, method, object, property, signal }
import ./service { Service }

fn introspect(objects: [Object], path: Str) -> Text? {
  service = Service(objects)
  xml_of(try paths.offers_at(service, path), paths.children_of(service, path)).into_text()
}

const start = """
  <!DOCTYPE node PUBLIC "-//freedesktop//DTD D-BUS Object Introspection 1.0//EN"
   "http://www.freedesktop.org/standards/dbus/1.0/introspect.dtd">
  <node>
    <interface name="org.freedesktop.DBus.Peer">
      <method name="Ping">
      </method>
    </interface>
    <interface name="org.freedesktop.DBus.Introspectable">
      <method name="Introspect">
        <arg type="s" direction="out"/>
      </method>
    </interface>
  """

test "with no objects, the root has two interfaces and no children" {
  expect introspect([], "/") == "{start}\n</node>\n"
}

test "an ancestor lists its children after its interfaces" {
  expect introspect([object("/a/bc"), object("/a/b/c"), object("/a/b/d")], "/a") == """
    {start}
      <node name="bc"/>
      <node name="b"/>
    </node>

    """
}

test "an object lists its members, with one argument for each complete type" {
  own = interface(
    "a.b",
    [method("Tune", `sa{sv}`, "(ii)")],
    [signal("Low", `aay(a{s(y)}u)v`)],
    [property("Level", "u", is_writable: true), property("Cells", "a(su)")],
  )

  expect introspect([object("/a", [own]), object("/a/b")], "/a") == """
    {start}
      <interface name="org.freedesktop.DBus.Properties">
        <method name="Get">
          <arg type="s" direction="in"/>
          <arg type="s" direction="in"/>
          <arg type="v" direction="out"/>
        </method>
        <method name="Set">
          <arg type="s" direction="in"/>
          <arg type="s" direction="in"/>
          <arg type="v" direction="in"/>
        </method>
        <method name="GetAll">
          <arg type="s" direction="in"/>
          <arg type="a\{sv}" direction="out"/>
        </method>
        <signal name="PropertiesChanged">
          <arg type="s"/>
          <arg type="a\{sv}"/>
          <arg type="as"/>
        </signal>
      </interface>
      <interface name="a.b">
        <method name="Tune">
          <arg type="s" direction="in"/>
          <arg type="a\{sv}" direction="in"/>
          <arg type="(ii)" direction="out"/>
        </method>
        <signal name="Low">
          <arg type="aay"/>
          <arg type="(a\{s(y)}u)"/>
          <arg type="v"/>
        </signal>
        <property name="Level" type="u" access="readwrite"/>
        <property name="Cells" type="a(su)" access="read"/>
      </interface>
      <node name="b"/>
    </node>

    """
}

// What comes after the standard interfaces in an object's XML.
fn own_part(objects: [Object], path: Str) -> Text? {
  standard = (try introspect([object("/")], "/")).trim_suffix("</node>\n")
  (try (try introspect(objects, path)).strip_prefix(standard)).trim_suffix("\n</node>\n")
}

test "each help text comes just before its own element" {
  fan = interface(
    "a.Fan",
    [method("Level", help: "Reads it.")],
    [signal("Level", help: "It changed.")],
    [property("Level", "u", help: "From 0 to 7.")],
    help: "A fan.",
  )

  expect own_part([object("/a", [fan])], "/a") == """
      <!-- A fan. -->
      <interface name="a.Fan">
        <!-- Reads it. -->
        <method name="Level">
        </method>
        <!-- It changed. -->
        <signal name="Level">
        </signal>
        <!-- From 0 to 7. -->
        <property name="Level" type="u" access="read"/>
      </interface>
    """
  expect introspect([object("/a", [fan])], "/") == "{start}\n  <node name=\"a\"/>\n</node>\n"
}

fn expect_shown(help: Str, lines: Str) {
  own = interface("a.b", properties: [property("P", "u", help: help)])
  expect own_part([object("/a", [own])], "/a") == """
      <interface name="a.b">
    {lines}    <property name="P" type="u" access="read"/>
      </interface>
    """
}

test "a help text is shown word for word" {
  expect_shown(
    "Below 20 % & unplugged, it's \"low\".\nTempérature < 45 °C.",
    "    <!-- Below 20 % & unplugged, it's \"low\".\nTempérature < 45 °C. -->\n",
  )

  expect_shown(" ", "    <!--   -->\n")
  expect_shown("\ta\r\n", "    <!-- \ta\r\n -->\n")
  expect_shown("é".repeat(512), "    <!-- " + "é".repeat(512) + " -->\n")
}

test "an empty help text gives no comment" { expect_shown("", "") }

test "an interface's help is only shown for the object that gives it" {
  objects = [object("/a", [interface("a.Fan", help: "Left.")]), object("/b", [interface("a.Fan")])]
  element = "  <interface name=\"a.Fan\">\n  </interface>"
  expect own_part(objects, "/a") == "  <!-- Left. -->\n{element}"
  expect own_part(objects, "/b") == element
}
