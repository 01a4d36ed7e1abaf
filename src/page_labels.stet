// Puts the names on one page's map. A page has just one route, and its names are large for its
// map, so no name is ever put on another, on that route or on a "Closed" sign.
import ./closed_signs
import ./floor_names { FloorName }
import ./footprints { numbered_tile, sign_for_names }
import ./geometry { Point, Rect, Segment, Side }
import ./labels { Choice, Label, Obstacles, Subject, named_sign, near_gaps }
import ./lettering { Block, Font, Medium }
import ./scene { Scene }
import ./sign { Signage }
import ./station { LinkId, PlaceId }
import ./symbols { symbol_size }
import ./trace { Trace }
import ./view { plate_thickness }

// A name this far from its subject has a thin line that leads to it.
const far_gaps = [24, 48, 80]

// A name goes this far off to keep its line from "Closed" signs, which may be all round its
// subject.
const max_detour = 260

// This clears the route's arrowheads.
const line_clearance = 9

// The name of a passage that has no sign goes by its middle. That gets nearly a sign's room,
// which is more than on a handout, since a page's names are larger for their map.
const bare_middle_size = 20

pub data PageLabels {
  labels: List<Label> = [],
  leaders: List<Segment> = [],
  area: Rect,  // of the whole map, with its labels
}

// Places names on a map whose route and signs are settled. That takes two stages, since a page
// tries many maps with just the names that are `needed`, and adds the others to the one that it
// draws.
pub type Placer {
  scene: read Scene,
  trace: read Trace,
  signs: read Signage,
  medium: Medium,
  line: List<Segment>,
  obstacles: Obstacles,
  in_view: List<Rect>,  // the route's places and signs, and the signs of what's closed
  placed: PageLabels,
}

pub fn Placer.new(scene: Scene, trace: Trace, signs: Signage, medium: Medium) -> Placer {
  all_signs = signs.all()
  var obstacles = Obstacles(scene, scene.shown_places().map(id => scene.places[id]), all_signs)
  obstacles.lines += front_edges(scene)

  var area = scene.plates_area().grown(symbol_size / 2 + 1)
  for sign in all_signs { area = area.including(sign_for_names(sign.at)) }

  in_view = trace.numbers.map(center => numbered_tile(center, trace.number_radius))
    + signs.in_front.map(sign => sign_for_names(sign.at))
  Placer {
    scene,
    trace,
    signs,
    medium,
    line: trace.line(),
    obstacles,
    in_view,
    placed: PageLabels { area },
  }
}

// The labels that have to show. `notes` has a block, which may be empty, for each gap between two
// plates.
pub fn Placer.needed(take self, floors: [FloorName], notes: [Block]) -> PageLabels {
  for floor in floors { @add_floor_name(floor) }
  for above, note in notes {
    if not note.lines.is_empty() { @add_note(note, above) }
  }

  places = @route_places().map(id => @place_subject(id))
  for subject in places + @trace.legs.filter_map(leg => @link_subject(leg.link)) {
    @add_needed(subject)
  }

  @placed
}

// Names whatever else has room beside it, without making the map any larger.
pub fn Placer.with_others(take self, needed: PageLabels) -> PageLabels {
  @placed = needed
  var subjects =
    @scene.shown_places().filter(id => not @route_places().has(id)).map(id => @place_subject(id))
  for id in 0..@scene.arms.size {
    if @trace.legs.any(leg => leg.link == id) { continue }
    if @link_subject(id) is some(subject) { subjects.push(subject) }
  }

  for subject in subjects {
    choices = @choices(subject, near_gaps).filter(choice => @has_room(choice.label.area))
    if choices.min_by(choice => choice.cost) is some(best) { @add(best.label) }
  }

  @placed
}

// A name is hard to read across one of these.
fn front_edges(scene: Scene) -> List<Segment> {
  view = scene.view
  List.filled_by(scene.station.floors.size, floor => Segment {
    from: view.grid_corner(0, view.rows, floor).moved(0, plate_thickness / 2),
    to: view.grid_corner(view.columns, view.rows, floor).moved(0, plate_thickness / 2),
  })
}

fn Placer.route_places(self) -> List<PlaceId> {
  [@trace.legs[0].from] + @trace.legs.map(leg => leg.to)
}

fn Placer.place_subject(self, id: PlaceId) -> Subject {
  subject = Subject.of_place(@scene, id)
  if not @route_places().has(id) { return subject }
  Subject { ..subject, area: numbered_tile(@scene.places[id], @trace.number_radius) }
}

// It's none if the link has no name, or the crop leaves out the spot that its name goes by.
fn Placer.link_subject(self, id: LinkId) -> Subject? {
  if @scene.station.links[id].name is none { return none }

  arm = @scene.arms[id][0]
  sign = named_sign(@scene, id, @signs.all(), :painted_last)
  if sign is none and not @scene.shows(arm.end(), arm.stop) { return none }

  footprint = sign.map(each => sign_for_names(each.at))
    else Rect.around(arm.end(), bare_middle_size, bare_middle_size)
  Subject.of_link(@scene, id, footprint)
}

fn Placer.add(edit self, take label: Label) {
  @placed.area = @placed.area.including(label.area.grown(2))
  @placed.labels.push(label)
}

fn Placer.is_clear(self, area: Rect) -> Bool {
  not @line.any(part => part.meets(area.grown(line_clearance)))
    and not @placed.leaders.any(leader => leader.meets(area))
    and not @signs.in_front.any(sign => sign.leader() is some(leader) and leader.meets(area))
    and not @in_view.any(other => other.meets(area))
    and not @placed.labels.any(other => other.area.meets(area.grown(3)))
}

fn Placer.has_room(self, area: Rect) -> Bool {
  @placed.area.including(area.grown(2)) == @placed.area
    and not @obstacles.areas.any(other => other.meets(area))
}

// Making the map larger makes it print smaller.
fn Placer.growth_cost(self, area: Rect) -> Int {
  grown = @placed.area.including(area)
  8 * (grown.width() - @placed.area.width() + grown.height() - @placed.area.height())
}

// Width is what a map runs out of first, so a floor's name and caption move into the corner that
// the slant leaves beside their plate, as far as there's room.
fn Placer.add_floor_name(edit self, usual: FloorName) {
  view = @scene.view
  var area = usual.name.area.including(usual.caption.area)
  while view.on_plan(Point { x: area.right + 28, y: area.bottom }, usual.floor).x < 0 {
    next = area.moved(8, 0)
    if not @is_clear(next) or @obstacles.lines.any(line => line.meets(next.grown(20))) { break }
    if @obstacles.areas.any(other => other.meets(next)) { break }
    area = next
  }

  for label in usual.labels() {
    @add(Label { ..label, area: label.area.moved(area.right - label.area.right, 0) })
  }
}

// It goes in the gap under a plate, toward the left.
fn Placer.add_note(edit self, note: Block, above: Size) {
  view = @scene.view
  middle = view.grid_corner(0, view.rows, above).y + (plate_thickness + view.gap) / 2
  var spots = List<Rect>()
  for x in -note.width()..@placed.area.right + note.width() by 8 {
    spots.push(Rect.around(Point { x, y: middle }, note.width(), note.height()))
  }

  area = spots
      .filter(spot => @is_clear(spot))
      .min_by(spot => spot.left.abs() + @growth_cost(spot) + @obstacles.cost(spot, spot))
    else panic("there's always room beyond the plates")
  @add(Label { block: note, area, anchor: :start })
}

// It looks further and further off until it finds room.
fn Placer.add_needed(edit self, subject: Subject) {
  var gaps: List<Int> = near_gaps[..] + far_gaps[..]
  loop {
    if @choices(subject, gaps).min_by(choice => choice.cost) is some(best) {
      if best.leader is some(leader) { @placed.leaders.push(leader) }
      return @add(best.label)
    }

    gaps = gaps.map(gap => 2 * gap + 100)
  }
}

// The clear positions that are one of these gaps away from a subject.
fn Placer.choices(self, subject: Subject, gaps: [Int]) -> List<Choice> {
  var choices = List<Choice>()
  for block in shapes(subject, @medium) {
    for gap in gaps {
      for side in geometry.all_sides() {
        label = subject.label(block, side, gap)
        if not @is_clear(label.area) { continue }
        choice = @choice(subject, label, side, gap)
        if not @seems_closed(choice, gap) { choices.push(choice) }
      }
    }
  }

  choices
}

fn Placer.choice(self, subject: Subject, take label: Label, side: Side, gap: Int) -> Choice {
  var choice = subject.choice(label, side, gap, @obstacles)
  choice.cost += @growth_cost(choice.label.area)
  if near_gaps.has(gap) { return choice }

  to = choice.label.area.nearest_to(subject.area.center())
  leader = Segment { from: subject.area.grown(-3).nearest_to(to), to }
  crossed = @placed.labels.count(other => leader.meets(other.area))
    + @obstacles.areas.count(other => leader.meets(other) and not other.meets(subject.area))
  choice.leader = leader
  choice.cost += 800 + 4000 * crossed
  choice
}

// Whether a name, or its thin line, would be taken with a "Closed" sign that isn't its own.
fn Placer.seems_closed(self, choice: Choice, gap: Int) -> Bool {
  @signs.in_front.filter(sign => sign.symbol is :closed).any(sign => {
    closed_signs.misleads(@scene, sign, choice.label)
      or (gap <= max_detour
        and choice.leader is some(leader)
        and leader.meets(sign_for_names(sign.at)))
  })
}

// A very long text is set wider, so that it doesn't make a tall column.
pub fn widest_block(text: Str, font: Font, medium: Medium) -> Block {
  Block(text, font, max(16, text.char_count().isqrt()) * medium.size_for(font.size), medium)
}

// A page has a wider wrapping than a handout to fall back on, so it can refuse any of the others.
fn shapes(subject: Subject, medium: Medium) -> List<Block> {
  var all: List<Block> = [widest_block(subject.text, subject.font, medium)]
  all += subject.wrappings(medium)
    .filter(block => block.lines.size <= 4 and subject.is_whole_in(block))
  all.dedup()
  all
}
