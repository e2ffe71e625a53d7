// Names the contacts that stop a turn, in the caller's own labels, numbers and coordinates.

import ../free { Body, Contact }
import ../geometry/approach { Approach }
import ../geometry/meeting { Direction }
import ./events { Event, Mark, Scene }

// The shape has to be free at the mark.
pub fn blocking(scene: Scene, mark: Mark, direction: Direction) -> List<Contact> {
  proved require scene.has_all(mark)

  // Every event that blocks the turn is named in every way that it can be, and no other is.
  claim every event in mark {
    not event.blocks(direction) or is_named(event, result, scene)
  }

  claim every contact in result {
    any event in mark { event.blocks(direction) and names(contact, event, scene) }
  }

  var contacts = List<Contact>()
  for i, event in mark {
    invariant every done in mark[..i] {
      not done.blocks(direction) or is_named(done, contacts, scene)
    }

    if event.blocks(direction) {
      contacts += named(scene, event, :shape) + named(scene, event, :obstacle)
    }
  }

  contacts.sorted_by(
    contact => (contact.obstacle, Int(contact.corner_of), contact.corner, contact.edge)
  )
}

// Returns the event's contacts whose corner is the given body's.
fn named(scene: Scene, event: Event, corner_of: Body) -> List<Contact> {
  proved require scene.has(event)

  claim every contact in result { names(contact, event, scene) }
  claim is_corner_named(event, corner_of, result, scene)

  if event.kind is :approach(near) and near.corner_of == corner_of {
    return [named_approach(scene, event.obstacle, near)]
  }

  :touch(at, met) = event.kind else return []
  pair = scene.pair(event.obstacle)
  (own, spot, other, wedge) = match corner_of {
    :shape => (pair.shape, at.shape, pair.obstacle, met.obstacle)
    :obstacle => (pair.obstacle, at.obstacle, pair.shape, met.shape)
  }

  :corner(corner) = spot else return []
  first = Contact {
    obstacle: event.obstacle,
    label: scene.labels[event.obstacle],
    corner_of,
    corner: own.edges[corner].start.corner,
    edge: other.edges[wedge.first.edge].start.edge,
    point: pair.location(at).point(scene.grid),
  }

  if wedge.first.edge == wedge.last.edge { return [first] }
  [first, Contact { ..first, edge: other.edges[wedge.last.edge].start.edge }]
}

fn named_approach(scene: Scene, obstacle: Size, near: Approach) -> Contact {
  proved require obstacle < scene.obstacles.size and scene.spacing(obstacle).has(near)

  spacing = scene.spacing(obstacle)
  (own, other) = spacing.outlines(near.corner_of)
  (on_obstacle, on_shape) = spacing.ends(near)
  Contact {
    obstacle,
    label: scene.labels[obstacle],
    corner_of: near.corner_of,
    corner: own.edges[near.corner].start.corner,
    edge: other.edges[near.edge].start.edge,
    point: on_obstacle.point(scene.grid),
    across_gap: on_shape.point(scene.grid),
  }
}

// The claims' own terms.

// The contact has a corner that's at the event, and an edge of the other body that it's on or near.
spec fn names(contact: Contact, event: Event, scene: Scene) -> Bool {
  (_, first, last) = parts(event, contact.corner_of) else return false
  is_on_edge(contact, event, first, scene) or is_on_edge(contact, event, last, scene)
}

spec fn is_named(event: Event, contacts: [Contact], scene: Scene) -> Bool {
  is_corner_named(event, :shape, contacts, scene)
    and is_corner_named(event, :obstacle, contacts, scene)
}

// If the body has a corner at the event, it's listed with each of the other's edges there.
spec fn is_corner_named(event: Event, body: Body, contacts: [Contact], scene: Scene) -> Bool {
  (_, first, last) = parts(event, body) else return true
  (any one in contacts {
    one.corner_of == body and is_on_edge(one, event, first, scene)
  })
    and (any one in contacts {
      one.corner_of == body and is_on_edge(one, event, last, scene)
    })
}

spec fn is_on_edge(contact: Contact, event: Event, edge: Size, scene: Scene) -> Bool {
  if event.obstacle >= scene.obstacles.size { return false }
  obstacle = scene.obstacles[event.obstacle]
  (own, other) = if contact.corner_of is :shape {
    (scene.shape, obstacle)
  } else {
    (obstacle, scene.shape)
  }

  contact.obstacle == event.obstacle
    and contact.label == scene.labels[event.obstacle]
    and parts(event, contact.corner_of) is some((corner, _, _))
    and corner < own.edges.size
    and edge < other.edges.size
    and contact.corner == own.edges[corner].start.corner
    and contact.edge == other.edges[edge].start.edge
    and (contact.across_gap is none) == (event.kind is :touch(_, _))
}

// The body's corner at an event, if it has one, and the other's two edges, which may be the same.
spec fn parts(event: Event, body: Body) -> (Size, Size, Size)? {
  match event.kind {
    :touch(at, met) => {
      (spot, wedge) = if body is :shape {
        (at.shape, met.obstacle)
      } else {
        (at.obstacle, met.shape)
      }

      :corner(corner) = spot else return none
      (corner, wedge.first.edge, wedge.last.edge)
    }
    :approach(near) => if near.corner_of == body {
      (near.corner, near.edge, near.edge)
    } else {
      none
    }
    :always_near => none
  }
}
