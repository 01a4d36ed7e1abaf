// Sets each floor's name and caption to the left of its plate, for handouts and pages alike.
import ./geometry { Rect }
import ./labels { Label }
import ./lettering { Block, Font, Medium }
import ./scene { Scene }
import ./station { Floor, FloorId }

pub data FloorName { floor: FloorId, name: Label, caption: Label }

pub fn FloorName.labels(self) -> List<Label> { [@name, @caption] }

// Each is level with its plate's back edge, and ends at `right`.
pub fn ending_at(scene: Scene, right: Int, medium: Medium = :screen) -> List<FloorName> {
  gap = if medium is :screen { 0 } else { 3 }  // Large letters would just touch.
  List.filled_by(scene.station.floors.size, floor => {
    blocks = floor_blocks(scene.station.floors[floor], scene.view.floor_pitch() - 12, medium)
    name = right_aligned(blocks.0, right, top: scene.view.grid_corner(0, 0, floor).y)
    caption = right_aligned(blocks.1, right, top: name.area.bottom + gap)
    FloorName { floor, name, caption }
  })
}

fn right_aligned(block: Block, right: Int, top: Int) -> Label {
  area = Rect { left: right - block.width(), top, right, bottom: top + block.height() }
  Label { block, area, anchor: :end }
}

// A floor's name and caption, in lines that are made longer until both fit in `max_height`.
fn floor_blocks(floor: Floor, max_height: Int, medium: Medium) -> (Block, Block) {
  // On paper, the name still has to stand out from the caption.
  larger: Medium = if medium is :paper(size) { :paper(size * 4 / 3) } else { medium }
  name_width = max(200, room_for_words(floor.name, :heading, larger))
  caption_width = max(140, room_for_words(floor.caption, :place, medium))
  var extra = 0
  loop {
    name = Block(floor.name, :heading, name_width + extra, larger)
    caption = Block(floor.caption, :place, caption_width + extra, medium)
    if name.height() + caption.height() <= max_height { return (name, caption) }
    extra += 20 + extra / 4
  }
}

// Lines are made long enough for the longest word, up to a limit. On a handout, that's ample for 16
// of the widest letters, with their accents and punctuation.
fn room_for_words(text: Str, font: Font, medium: Medium) -> Int {
  em = medium.size_for(font.size)
  limit = em * if medium is :screen { 24 } else { 12 }
  max(7 * em, text.words().map(word => Block(word, font, limit, medium).width()).max() else 0)
}
