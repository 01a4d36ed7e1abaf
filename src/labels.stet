// What handout_labels.stet and page_labels.stet share: the positions that a name may have around
// its subject, and what each of them costs.
import markup
import ./footprints { sign_for_names, tile_for_names }
import ./geometry { Point, Rect, Segment, Side }
import ./lettering { Anchor, Block, Font, Medium }
import ./scene { Scene }
import ./sign { Sign }
import ./station { LinkId, PlaceId }
import ./usual_signs

// If it names a link, `link` says which.
pub data Label { block: Block, area: Rect, anchor: Anchor, link: LinkId? = none }

pub fn Label.draw(self) -> Html {
  x = match @anchor {
    :start => @area.left
    :middle => @area.center().x
    :end => @area.right
  }

  @block.draw(Point { x, y: @area.top }, @anchor)
}

// Something that needs a label. The label stands clear of its `area`. That's its `footprint`, by
// which it's known among the obstacles, unless there's a large number on it.
pub data Subject { text: Text, font: Font, footprint: Rect, area: Rect, link: LinkId? = none }

pub fn Subject.of_place(scene: Scene, id: PlaceId) -> Subject {
  footprint = tile_for_names(scene.places[id])
  Subject { text: scene.station.places[id].name, font: :place, footprint, area: footprint }
}

// It's none if the link has no name.
pub fn Subject.of_link(scene: Scene, id: LinkId, footprint: Rect) -> Subject? {
  text = try scene.station.links[id].name
  Subject { text, font: :equipment, footprint, area: footprint, link: id }
}

// Only an elevator has several signs that its name could go by, one at each landing. A handout's
// name stays with the landing where it was first put. A page's goes by the one that's painted last,
// which is one that the route passes if there's any.
pub type Landing = usual | painted_last

// Of one map's signs, this is the one that a link's name belongs to.
pub fn named_sign(scene: Scene, id: LinkId, signs: [Sign], landing: Landing) -> Sign? {
  home = try usual_signs.of_link(scene, id).first()
  alike = signs.filter(sign => sign.link == id and sign.symbol == home.symbol)
  match landing {
    :usual => alike.min_by(sign => sign.at.distance_to(home.at))
    :painted_last => alike.last()
  }
}

// The ways to wrap a name, from the widest to the narrowest.
pub fn Subject.wrappings(self, medium: Medium) -> List<Block> {
  widths_in_ems.map(ems => Block(@text, @font, ems * medium.size_for(@font.size), medium))
}

const widths_in_ems: List<Int> = [10, 7, 5]

pub fn Subject.is_whole_in(self, block: Block) -> Bool { block.lines.join(" ") == @text }

// A name this close to its subject needs no line to lead to it.
pub const near_gaps = [3, 8]

// A name that comes this close to a sign is taken for that sign's. It's the wider of those gaps,
// and a little for rounding. So a name follows a sign that has gone further, and a "Closed" sign
// keeps further than this from any open link's name.
pub const name_reach = near_gaps[1] + 2

// `side` is in halves of the distance at which the label is `gap` from its subject.
pub fn Subject.label(self, block: Block, side: Side, gap: Int) -> Label {
  clear_x = (@area.width() + block.width()) / 2 + gap
  clear_y = (@area.height() + block.height()) / 2 + gap
  center = @area.center().moved(side.right * clear_x / 2, side.down * clear_y / 2)
  anchor: Anchor = if side.right == 2 { :start } else if side.right == -2 { :end } else { :middle }
  Label { block, area: Rect.around(center, block.width(), block.height()), anchor, link: @link }
}

// A position for a name. Only on a page can it be so far off that it needs a `leader`.
pub data Choice { label: Label, cost: Int, leader: Segment? = none }

// A name is best close by and in few lines. Straight above, below or beside is best, and a corner
// is worst.
pub fn Subject.choice(
  self,
  take label: Label,
  side: Side,
  gap: Int,
  obstacles: Obstacles,
) -> Choice {
  side_cost = 60 * min(side.right.abs(), side.down.abs()) + 10 * side.right.abs()
  cost = side_cost + 20 * gap + 40 * label.block.lines.size + obstacles.cost(label.area, @footprint)
  Choice { label, cost }
}

pub data Obstacles { areas: List<Rect>, lines: List<Segment> }

// The places with these centers, these signs, and every link.
pub fn Obstacles.new(scene: Scene, places: [Point], signs: [Sign]) -> Obstacles {
  Obstacles {
    areas: places.map(tile_for_names) + signs.map(sign => sign_for_names(sign.at)),
    lines: List.filled_by(scene.arms.size, id => scene.lines(id)).join([]),
  }
}

// Hiding even a corner of something is worse than lying across several lines.
pub fn hiding_cost(label: Rect, other: Rect) -> Int {
  hidden = label.shared_area(other)
  if hidden == 0 { 0 } else { 4000 + 10 * hidden }
}

// A label that's merely close to something else could be taken for its name, so that costs too.
pub fn Obstacles.cost(self, label: Rect, subject: Rect) -> Int {
  close_by = @areas.sum(area => if area == subject { 0 } else { label.grown(14).shared_area(area) })
  crossed = @lines.count(line => line.meets(label.grown(6)))
  @areas.sum(area => hiding_cost(label, area)) + close_by / 2 + 400 * crossed
}
