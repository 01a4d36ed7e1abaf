// Puts the names of floors, places and equipment where they hide the least.
import markup
import ./closed_signs
import ./footprints { sign_for_names, tile_for_names }
import ./geometry { Point, Rect, Segment }
import ./lettering { Anchor, Block, Font, Medium }
import ./scene { Scene }
import ./sign { Sign, Signage }
import ./station { Floor, LinkId, PlaceId }
import ./trace { Trace }
import ./usual_signs

// If it names a link, `link` says which.
pub data Label { block: Block, area: Rect, anchor: Anchor, link: LinkId? = none }

pub fn Label.draw(self) -> Html {
  x = match @anchor {
    :start => @area.left
    :middle => @area.center().x
    :end => @area.right
  }

  @block.draw(Point { x, y: @area.top }, @anchor)
}

// The first round places each label in turn. Later ones let it make way for those placed after it.
const rounds = 3

pub fn place_all(scene: Scene) -> List<Label> {
  obstacles = Obstacles.of(scene)
  all_choices = subjects(scene).map(subject => subject.choices(obstacles))
  var labels = List<Label?>.filled(all_choices.size, none)
  for _ in 0..rounds {
    for index, choices in all_choices {
      labels[index] = none
      best = choices.min_by(choice => choice.cost + crowding(choice.label.area, labels))
      labels[index] = best?.label
    }
  }

  placed = labels.filter_map(label => label)
  var left_edge = -12
  for label in placed { left_edge = min(left_edge, label.area.left - 12) }
  floor_labels(scene, left_edge) + placed
}

// A handout's names are placed once for all its maps. Where one map has moved a step's sign or a
// "Closed" sign away from its name, the name follows if it can do so without hiding anything.
pub fn following(scene: Scene, placed: [Label], signs: Signage, trace: Trace) -> List<Label> {
  var labels = copy placed
  (all, line) =
    (signs.all(), trace.lines.join([]) + signs.in_front.filter_map(sign => sign.leader()))
  closed = all.filter(sign => sign.symbol is :closed)
  for index, label in placed {
    id = label.link else continue
    sign = named_sign(scene, id, all) else continue
    if not signs.in_front.has(sign) or label.area.meets(sign_for_names(sign.at).grown(10)) {
      continue
    }

    obstacles = Obstacles {
      ..Obstacles.of(scene),
      areas: scene.places.map(tile_for_names) + all.map(each => sign_for_names(each.at)),
    }

    subject = Subject.of_link(scene, id, sign_for_names(sign.at)) else panic("it has a label")
    taken = obstacles.areas + (labels[..index] + labels[index + 1..]).map(other => other.area)
    clear = subject.choices(obstacles).filter(choice => {
      not taken.any(area => area.meets(choice.label.area))
        and not line.any(part => part.meets(choice.label.area.grown(3)))
        and not closed.any(other => closed_signs.misleads(scene, other, choice.label))
    })

    if clear.min_by(choice => choice.cost) is some(best) { labels[index] = best.label }
  }

  labels
}

// Of one map's signs, this is the one that a link's name was put beside.
fn named_sign(scene: Scene, id: LinkId, signs: [Sign]) -> Sign? {
  home = try usual_signs.of_link(scene, id).first()
  signs
    .filter(sign => sign.link == id and sign.symbol == home.symbol)
    .min_by(sign => sign.at.distance_to(home.at))
}

// These are level with each plate's back edge, and end at `right`.
pub fn floor_labels(scene: Scene, right: Int, medium: Medium = :screen) -> List<Label> {
  var labels = List<Label>()
  for id, floor in scene.station.floors {
    var top = scene.view.grid_corner(0, 0, id).y
    for block in floor_blocks(floor, scene.view.floor_pitch() - 12, medium) {
      area = Rect { left: right - block.width(), top, right, bottom: top + block.height() }
      labels.push(Label { block, area, anchor: :end })
      top = area.bottom + if medium is :screen { 0 } else { 3 }  // Large letters would just touch.
    }
  }

  labels
}

// A floor's name and caption, in lines that are made longer until both fit in `max_height`.
fn floor_blocks(floor: Floor, max_height: Int, medium: Medium) -> List<Block> {
  // On paper, the name still has to stand out from the caption.
  larger: Medium = if medium is :paper(size) { :paper(size * 4 / 3) } else { medium }
  name_width = max(200, room_for_words(floor.name, :heading, larger))
  caption_width = max(140, room_for_words(floor.caption, :place, medium))
  var extra = 0
  loop {
    name = Block(floor.name, :heading, name_width + extra, larger)
    caption = Block(floor.caption, :place, caption_width + extra, medium)
    if name.height() + caption.height() <= max_height { return [name, caption] }
    extra += 20 + extra / 4
  }
}

// Lines are made long enough for the longest word, up to a limit. On a handout, that's ample for 16
// of the widest letters, with their accents and punctuation.
fn room_for_words(text: Str, font: Font, medium: Medium) -> Int {
  em = medium.size_for(font.size)
  limit = em * if medium is :screen { 24 } else { 12 }
  max(7 * em, text.words().map(word => Block(word, font, limit, medium).width()).max() else 0)
}

// Something that needs a label. The label stands clear of its `area`. That's its `footprint`, by
// which it's known among the obstacles, unless there's a large number on it.
pub data Subject { text: Text, font: Font, footprint: Rect, area: Rect, link: LinkId? = none }

pub fn Subject.of_place(scene: Scene, id: PlaceId) -> Subject {
  footprint = tile_for_names(scene.places[id])
  Subject { text: scene.station.places[id].name, font: :place, footprint, area: footprint }
}

// It's none if the link has no name.
pub fn Subject.of_link(scene: Scene, id: LinkId, footprint: Rect) -> Subject? {
  text = try scene.station.links[id].name
  Subject { text, font: :equipment, footprint, area: footprint, link: id }
}

// The name of a passage that has no sign goes by its middle, and clears its painted width.
const bare_middle_size = 14

fn subjects(scene: Scene) -> List<Subject> {
  var all = List.filled_by(scene.places.size, id => Subject.of_place(scene, id))
  for id, arms in scene.arms {
    footprint = usual_signs.of_link(scene, id).first().map(sign => sign_for_names(sign.at))
      else Rect.around(arms[0].end(), bare_middle_size, bare_middle_size)
    if Subject.of_link(scene, id, footprint) is some(subject) { all.push(subject) }
  }

  all
}

type Choice { label: Label, cost: Int }

// A way from a subject to its label, in halves of the distance at which the two are clear.
pub data Side { right: Int, down: Int }

// Straight above, below or beside is best, and a corner is worst.
pub fn Side.cost(self) -> Int { 60 * min(@right.abs(), @down.abs()) + 10 * @right.abs() }

pub fn all_sides() -> List<Side> {
  square = List.filled_by(25, at => Side { right: at % 5 - 2, down: at / 5 - 2 })
  square.filter(side => side.right.abs() == 2 or side.down.abs() == 2)
}

pub fn Subject.label(self, block: Block, side: Side, gap: Int) -> Label {
  clear_x = (@area.width() + block.width()) / 2 + gap
  clear_y = (@area.height() + block.height()) / 2 + gap
  center = @area.center().moved(side.right * clear_x / 2, side.down * clear_y / 2)
  anchor: Anchor = if side.right == 2 { :start } else if side.right == -2 { :end } else { :middle }
  Label { block, area: Rect.around(center, block.width(), block.height()), anchor, link: @link }
}

fn Subject.choices(self, obstacles: Obstacles) -> List<Choice> {
  var choices = List<Choice>()
  for width_in_ems in [10, 7, 5] {
    block = Block(@text, @font, width_in_ems * @font.size)
    splits_a_word = block.lines.join(" ") != @text
    if splits_a_word and not choices.is_empty() { continue }
    for gap in [3, 8] {
      for side in all_sides() {
        label = @label(block, side, gap)
        cost =
          side.cost() + 20 * gap + 40 * block.lines.size + obstacles.cost(label.area, @footprint)
        choices.push(Choice { label, cost })
      }
    }
  }

  choices
}

pub data Obstacles { areas: List<Rect>, lines: List<Segment> = [] }

fn Obstacles.of(scene: Scene) -> Obstacles {
  var obstacles = Obstacles { areas: scene.places.map(tile_for_names) }
  for id in 0..scene.arms.size {
    obstacles.areas += usual_signs.of_link(scene, id).map(sign => sign_for_names(sign.at))
    obstacles.lines += scene.lines(id)
  }

  obstacles
}

// Hiding even a corner of something is worse than lying across several lines.
fn hiding_cost(label: Rect, other: Rect) -> Int {
  hidden = label.shared_area(other)
  if hidden == 0 { 0 } else { 4000 + 10 * hidden }
}

// A label that's merely close to something else could be taken for its name, so that costs too.
pub fn Obstacles.cost(self, label: Rect, subject: Rect) -> Int {
  close_by = @areas.sum(area => if area == subject { 0 } else { label.grown(14).shared_area(area) })
  crossed = @lines.count(line => line.meets(label.grown(6)))
  @areas.sum(area => hiding_cost(label, area)) + close_by / 2 + 400 * crossed
}

fn crowding(area: Rect, others: [Label?]) -> Int {
  others.sum(other => other.map(label => hiding_cost(area.grown(2), label.area)) else 0)
}
