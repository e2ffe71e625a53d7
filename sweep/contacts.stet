// Names the contacts that stop a turn, in the caller's own labels, numbers and coordinates.

import ../exact/grid { Point }
import ../exact/surd { Surd }
import ../free { Body, Contact }
import ../geometry/meeting { Direction, Wedge }
import ../geometry/outline { Spot }
import ./events { Event, Mark, Scene }

// The shape has to be free at the mark.
pub fn blocking(scene: Scene, mark: Mark, direction: Direction) -> List<Contact> {
  proved require scene.has_all(mark)

  // Every touch that blocks the turn is named in every way that it can be, and no other is.
  claim every event in mark {
    not event.meeting.blocks(direction) or is_named(event, result, scene)
  }

  claim every contact in result {
    any event in mark {
      event.meeting.blocks(direction) and names(contact, event, scene)
    }
  }

  var contacts = List<Contact>()
  for i, event in mark {
    invariant every done in mark[..i] {
      not done.meeting.blocks(direction) or is_named(done, contacts, scene)
    }

    if event.meeting.blocks(direction) {
      contacts += named(scene, event, :shape) + named(scene, event, :obstacle)
    }
  }

  contacts.sorted_by(
    contact => (contact.obstacle, Int(contact.corner_of), contact.corner, contact.edge)
  )
}

// Returns the event's contacts whose corner is the given body's.
fn named(scene: Scene, event: Event, corner_of: Body) -> List<Contact> {
  proved require scene.has(event)

  claim every contact in result { names(contact, event, scene) }
  claim is_corner_named(event, corner_of, result, scene)

  pair = scene.pair(event.obstacle)
  (own, spot, other, wedge) = match corner_of {
    :shape => (pair.shape, event.touch.shape, pair.obstacle, event.meeting.obstacle)
    :obstacle => (pair.obstacle, event.touch.obstacle, pair.shape, event.meeting.shape)
  }

  :corner(corner) = spot else return []
  first = Contact {
    obstacle: event.obstacle,
    label: scene.labels[event.obstacle],
    corner_of,
    corner: own.edges[corner].start.corner,
    edge: other.edges[wedge.first.edge].start.edge,
    point: point_of(scene, event),
  }

  if wedge.first.edge == wedge.last.edge { return [first] }
  [first, Contact { ..first, edge: other.edges[wedge.last.edge].start.edge }]
}

fn point_of(scene: Scene, event: Event) -> Point {
  proved require scene.has(event)

  at = scene.pair(event.obstacle).location(event.touch)
  pivot = scene.grid.pivot
  x = Surd {
    whole: at.whole.x.add(pivot.x.mul(at.divisor)),
    factor: at.factor.x,
    radicand: at.radicand,
  }

  y = Surd {
    whole: at.whole.y.add(pivot.y.mul(at.divisor)),
    factor: at.factor.y,
    radicand: at.radicand,
  }

  divisor = at.divisor.mul(scene.grid.units_in_one)
  Point { x: x.divide_to_float(divisor), y: y.divide_to_float(divisor) }
}

// The claims' own terms.

// The contact has a corner that's at the touch, and an edge of the other body that runs from there.
spec fn names(contact: Contact, event: Event, scene: Scene) -> Bool {
  Wedge { first, last } = opposing(event, contact.corner_of)
  is_on_edge(contact, event, first.edge, scene) or is_on_edge(contact, event, last.edge, scene)
}

spec fn is_named(event: Event, contacts: [Contact], scene: Scene) -> Bool {
  is_corner_named(event, :shape, contacts, scene)
    and is_corner_named(event, :obstacle, contacts, scene)
}

// If the body has a corner at the touch, it's listed with each of the other's edges there.
spec fn is_corner_named(event: Event, body: Body, contacts: [Contact], scene: Scene) -> Bool {
  Wedge { first, last } = opposing(event, body)
  spot_of(event, body) is :edge(_, _)
    or ((any one in contacts {
      one.corner_of == body and is_on_edge(one, event, first.edge, scene)
    })
      and (any one in contacts {
        one.corner_of == body and is_on_edge(one, event, last.edge, scene)
      }))
}

spec fn is_on_edge(contact: Contact, event: Event, edge: Size, scene: Scene) -> Bool {
  if event.obstacle >= scene.obstacles.size { return false }
  obstacle = scene.obstacles[event.obstacle]
  (own, other) = if contact.corner_of is :shape {
    (scene.shape, obstacle)
  } else {
    (obstacle, scene.shape)
  }

  contact.obstacle == event.obstacle
    and contact.label == scene.labels[event.obstacle]
    and spot_of(event, contact.corner_of) is :corner(corner)
    and corner < own.edges.size
    and edge < other.edges.size
    and contact.corner == own.edges[corner].start.corner
    and contact.edge == other.edges[edge].start.edge
}

spec fn spot_of(event: Event, body: Body) -> Spot {
  if body is :shape { event.touch.shape } else { event.touch.obstacle }
}

spec fn opposing(event: Event, body: Body) -> Wedge {
  if body is :shape { event.meeting.obstacle } else { event.meeting.shape }
}
