// What a service has at a path. Routing and introspection both go by this, so that they agree.

must not panic

import ./description { Interface, InterfacePosition, standard_interfaces }
import ./service { Service }

// One of a path's interfaces. A standard one has no position, since it isn't in the description.
pub data Offer { interface: read Interface, position: InterfacePosition? }

// The path's standard interfaces and then its own, or none if it doesn't exist.
pub fn offers_at(service: Service, path: [u8]) -> List<Offer>? {
  from service

  if service.objects.find_where(object => object.path == path) is some(object) {
    var offers = standard_offers(3)
    for index, interface in service.objects[object].interfaces {
      offers.push(Offer { interface, position: InterfacePosition { object, interface: index } })
    }

    return offers
  }

  if path == "/" or service.objects.any(object => child_toward(object.path, path) is not none) {
    standard_offers(2)
  } else {
    none
  }
}

// The first few of Peer, Introspectable and Properties.
pub fn standard_offers(count: Size) -> List<Offer> {
  require count <= 3

  var offers = List<Offer>()
  for interface in standard_interfaces[..count] { offers.push(Offer { interface, position: none }) }
  offers
}

// The names of the path's direct children, each once, in the order declared.
pub fn children_of(service: Service, path: [u8]) -> List<[u8]> {
  from service

  var children = Set<[u8]>()
  for object in service.objects {
    if child_toward(object.path, path) is some(child) { children.add(child) }
  }

  children.keys()
}

// The next name on the way from `ancestor` to `path`, or none if `path` isn't below it.
fn child_toward(path: [u8], ancestor: [u8]) -> [u8]? {
  from path

  rest = if ancestor == "/" { path } else { try path.strip_prefix(ancestor) }
  below = try rest.strip_prefix("/")
  if below.is_empty() { none } else { below[..below.find_or_end('/')] }
}
