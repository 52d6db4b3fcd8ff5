import ./description { Object }
import ./descriptions { interface, method, object, property, signal }
import ./service { Service }

fn introspect(objects: [Object], path: Str) -> Text? {
  service = Service(objects)
  xml_of(try paths.offers_at(service, path), paths.children_of(service, path)).into_text()
}

const start = """
  <!DOCTYPE node PUBLIC "-//freedesktop//DTD D-BUS Object Introspection 1.0//EN"
   "http://www.freedesktop.org/standards/dbus/1.0/introspect.dtd">
  <node>
    <interface name="org.freedesktop.DBus.Peer">
      <method name="Ping">
      </method>
    </interface>
    <interface name="org.freedesktop.DBus.Introspectable">
      <method name="Introspect">
        <arg type="s" direction="out"/>
      </method>
    </interface>
  """

test "with no objects, the root has two interfaces and no children" {
  expect introspect([], "/") == "{start}\n</node>\n"
}

test "an ancestor lists its children after its interfaces" {
  expect introspect([object("/a/bc"), object("/a/b/c"), object("/a/b/d")], "/a") == """
    {start}
      <node name="bc"/>
      <node name="b"/>
    </node>

    """
}

test "an object lists its members, with one argument for each complete type" {
  own = interface(
    "a.b",
    [method("Tune", `sa{sv}`, "(ii)")],
    [signal("Low", `aay(a{s(y)}u)v`)],
    [property("Level", "u", is_writable: true), property("Cells", "a(su)")],
  )

  expect introspect([object("/a", [own]), object("/a/b")], "/a") == """
    {start}
      <interface name="org.freedesktop.DBus.Properties">
        <method name="Get">
          <arg type="s" direction="in"/>
          <arg type="s" direction="in"/>
          <arg type="v" direction="out"/>
        </method>
        <method name="Set">
          <arg type="s" direction="in"/>
          <arg type="s" direction="in"/>
          <arg type="v" direction="in"/>
        </method>
        <method name="GetAll">
          <arg type="s" direction="in"/>
          <arg type="a\{sv}" direction="out"/>
        </method>
        <signal name="PropertiesChanged">
          <arg type="s"/>
          <arg type="a\{sv}"/>
          <arg type="as"/>
        </signal>
      </interface>
      <interface name="a.b">
        <method name="Tune">
          <arg type="s" direction="in"/>
          <arg type="a\{sv}" direction="in"/>
          <arg type="(ii)" direction="out"/>
        </method>
        <signal name="Low">
          <arg type="aay"/>
          <arg type="(a\{s(y)}u)"/>
          <arg type="v"/>
        </signal>
        <property name="Level" type="u" access="readwrite"/>
        <property name="Cells" type="a(su)" access="read"/>
      </interface>
      <node name="b"/>
    </node>

    """
}
