// What handout_labels.stet and page_labels.stet share: the positions that a name may have around
// its subject, and what each of them costs.
import markup
import ./footprints { tile_for_names }
import ./geometry { Point, Rect, Segment }
import ./lettering { Anchor, Block, Font }
import ./scene { Scene }
import ./station { LinkId, PlaceId }

// If it names a link, `link` says which.
pub data Label { block: Block, area: Rect, anchor: Anchor, link: LinkId? = none }

pub fn Label.draw(self) -> Html {
  x = match @anchor {
    :start => @area.left
    :middle => @area.center().x
    :end => @area.right
  }

  @block.draw(Point { x, y: @area.top }, @anchor)
}

// Something that needs a label. The label stands clear of its `area`. That's its `footprint`, by
// which it's known among the obstacles, unless there's a large number on it.
pub data Subject { text: Text, font: Font, footprint: Rect, area: Rect, link: LinkId? = none }

pub fn Subject.of_place(scene: Scene, id: PlaceId) -> Subject {
  footprint = tile_for_names(scene.places[id])
  Subject { text: scene.station.places[id].name, font: :place, footprint, area: footprint }
}

// It's none if the link has no name.
pub fn Subject.of_link(scene: Scene, id: LinkId, footprint: Rect) -> Subject? {
  text = try scene.station.links[id].name
  Subject { text, font: :equipment, footprint, area: footprint, link: id }
}

// A way from a subject to its label, in halves of the distance at which the two are clear.
pub data Side { right: Int, down: Int }

// Straight above, below or beside is best, and a corner is worst.
pub fn Side.cost(self) -> Int { 60 * min(@right.abs(), @down.abs()) + 10 * @right.abs() }

pub fn all_sides() -> List<Side> {
  square = List.filled_by(25, at => Side { right: at % 5 - 2, down: at / 5 - 2 })
  square.filter(side => side.right.abs() == 2 or side.down.abs() == 2)
}

pub fn Subject.label(self, block: Block, side: Side, gap: Int) -> Label {
  clear_x = (@area.width() + block.width()) / 2 + gap
  clear_y = (@area.height() + block.height()) / 2 + gap
  center = @area.center().moved(side.right * clear_x / 2, side.down * clear_y / 2)
  anchor: Anchor = if side.right == 2 { :start } else if side.right == -2 { :end } else { :middle }
  Label { block, area: Rect.around(center, block.width(), block.height()), anchor, link: @link }
}

pub data Obstacles { areas: List<Rect>, lines: List<Segment> = [] }

// Hiding even a corner of something is worse than lying across several lines.
pub fn hiding_cost(label: Rect, other: Rect) -> Int {
  hidden = label.shared_area(other)
  if hidden == 0 { 0 } else { 4000 + 10 * hidden }
}

// A label that's merely close to something else could be taken for its name, so that costs too.
pub fn Obstacles.cost(self, label: Rect, subject: Rect) -> Int {
  close_by = @areas.sum(area => if area == subject { 0 } else { label.grown(14).shared_area(area) })
  crossed = @lines.count(line => line.meets(label.grown(6)))
  @areas.sum(area => hiding_cost(label, area)) + close_by / 2 + 400 * crossed
}
