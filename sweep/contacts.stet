// Names the contacts that stop a turn, in the caller's own labels, numbers and coordinates.

import ../exact/grid { Point }
import ../exact/surd { Surd }
import ../free { Body, Contact }
import ../geometry/meeting { Direction, Wedge }
import ../geometry/outline { Outline, Spot }
import ../geometry/touch { is_on }
import ./events { Event, Mark, Scene }

// The shape has to be free at the mark.
pub fn blocking(scene: Scene, mark: Mark, direction: Direction) -> List<Contact> {
  proved require scene.has_all(mark)

  mark
    .filter(event => event.meeting.blocks(direction))
    .flat_map(event => named(scene, event, :shape) + named(scene, event, :obstacle))
    .sorted_by(contact => (contact.obstacle, Int(contact.corner_of), contact.corner, contact.edge))
}

// Returns the event's contacts whose corner is the given body's.
fn named(scene: Scene, event: Event, corner_of: Body) -> List<Contact> {
  proved require scene.has(event)

  pair = scene.pair(event.obstacle)
  numbers = match corner_of {
    :shape => corner_and_edges(pair.shape, event.touch.shape, pair.obstacle, event.meeting.obstacle)
    :obstacle =>
      corner_and_edges(pair.obstacle, event.touch.obstacle, pair.shape, event.meeting.shape)
  }

  numbers.map(((corner, edge)) => Contact {
    obstacle: event.obstacle,
    label: scene.labels[event.obstacle],
    corner_of,
    corner,
    edge,
    point: point_of(scene, event),
  })
}

// If the spot is a corner, pairs it with each edge of the other outline's wedge.
fn corner_and_edges(own: Outline, spot: Spot, other: Outline, wedge: Wedge) -> List<(Size, Size)> {
  proved require is_on(wedge, other) and if spot is :corner(corner) { corner < own.edges.size }

  :corner(corner) = spot else return []
  var edges: List<Size> = [wedge.first.edge]
  edges.push_unique(wedge.last.edge)
  edges.map(edge => (own.edges[corner].start.corner, other.edges[edge].start.edge))
}

fn point_of(scene: Scene, event: Event) -> Point {
  proved require scene.has(event)

  at = scene.pair(event.obstacle).location(event.touch)
  pivot = scene.grid.pivot
  x = Surd {
    whole: at.whole.x.add(pivot.x.mul(at.divisor)),
    factor: at.factor.x,
    radicand: at.radicand,
  }

  y = Surd {
    whole: at.whole.y.add(pivot.y.mul(at.divisor)),
    factor: at.factor.y,
    radicand: at.radicand,
  }

  divisor = at.divisor.mul(scene.grid.units_in_one)
  Point { x: x.divide_to_float(divisor), y: y.divide_to_float(divisor) }
}
