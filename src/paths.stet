// What a service has at a path. Routing and introspection both go by this, so that they agree.

must not panic

import ./description {
  Interface, InterfacePosition, Object, introspectable, peer, standard_interfaces,
}
import ./service { Service }

// A path that isn't a declared object's has only some of the standard interfaces.
pub const at_any_path: List<Interface> = [peer]
const at_an_ancestor: List<Interface> = [peer, introspectable]

// One of a path's interfaces. A standard one has no position, since it isn't in the description.
pub data Offer { interface: read Interface, position: InterfacePosition? }

pub spec fn Offer.is_at(self, path: [u8], objects: [Object]) -> Bool {
  at = @position else return standard_interfaces.has(@interface)
  objects.get(at.object) is some(object)
    and object.path == path
    and object.interfaces.get(at.interface) == @interface
}

pub spec fn are_distinct(offers: [Offer]) -> Bool {
  every j, offer in offers {
    every i in 0..j { offers[i].interface.name != offer.interface.name }
  }
}

// Whether these are the standard interfaces, and then all of this object's.
pub spec fn are_all_offers_of(offers: [Offer], object: Object, position: Int) -> Bool {
  offers.size == 3 + object.interfaces.size and every i, offer in offers {
    if i < 3 {
      offer.interface == standard_interfaces[i] and offer.position is none
    } else {
      offer.interface == object.interfaces[i - 3]
        and offer.position is some(at)
        and at.object == position
        and at.interface == i - 3
    }
  }
}

// The path's standard interfaces and then its own, or none if it doesn't exist.
pub fn offers_at(service: Service, path: [u8]) -> List<Offer>? {
  from service
  claim if result is some(offers) { are_distinct(offers) }
  claim if result is some(offers) {
    every offer in offers { offer.is_at(path, service.objects) }
  }

  claim every index, object in service.objects {
    if object.path == path {
      result is some(offers) and are_all_offers_of(offers, object, index)
    }
  }

  if service.objects.find_where(object => object.path == path) is some(object) {
    var offers = standard_offers(standard_interfaces)
    for index, interface in service.objects[object].interfaces {
      offers.push(Offer { interface, position: InterfacePosition { object, interface: index } })
    }

    return offers
  }

  if path == "/" or service.objects.any(object => child_toward(object.path, path) is not none) {
    standard_offers(at_an_ancestor)
  } else {
    none
  }
}

pub fn standard_offers(interfaces: [Interface]) -> List<Offer> {
  from interfaces
  claim result.size == interfaces.size
  claim every i, offer in result { offer.interface == interfaces[i] and offer.position is none }

  var offers = List<Offer>()
  for interface in interfaces { offers.push(Offer { interface, position: none }) }
  offers
}

// The names of the path's direct children, each once, in the order declared.
pub fn children_of(service: Service, path: [u8]) -> List<[u8]> {
  from service

  var children = Set<[u8]>()
  for object in service.objects {
    if child_toward(object.path, path) is some(child) { children.add(child) }
  }

  children.keys()
}

// The next name on the way from `ancestor` to `path`, or none if `path` isn't below it.
fn child_toward(path: [u8], ancestor: [u8]) -> [u8]? {
  from path

  rest = if ancestor == "/" { path } else { try path.strip_prefix(ancestor) }
  below = try rest.strip_prefix("/")
  if below.is_empty() { none } else { below[..below.find_or_end('/')] }
}
