// Chooses how much of the station a page's map shows, and how large.
import markup
import ./drawing
import ./excerpt { Excerpt }
import ./floor_names
import ./geometry { Point, Rect }
import ./lettering { Block, Font, Medium }
import ./page_labels { PageLabels, Placer }
import ./paging { Stretch }
import ./paper { min_map_percent }
import ./scene { Scene }
import ./sign { Signage }
import ./signage
import ./station { Floor }
import ./trace { Trace }
import ./view { plate_gap, plate_thickness }

// A larger map is better than one that shows more cells around the steps.
const percents = [90, 80, 70, 62, min_map_percent]
const borders: List<Size> = [3, 2, 1, 0]

// Its pixels are `percent` of the size of the page's.
pub type PageMap {
  pub readonly scene: Scene,  // an excerpt of the whole station's
  pub readonly trace: Trace,
  signs: Signage,
  needed_labels: PageLabels,
  percent: Int,
  steps_before: Size,
}

pub fn smallest(whole: Scene, steps: Stretch) -> PageMap {
  draft(whole, steps, min_map_percent, border: 0).finished()
}

pub fn best_within(whole: Scene, steps: Stretch, width: Int, height: Int) -> PageMap? {
  claim if result is some(map) { map.percent >= min_map_percent and map.fits(width, height) }

  for percent in percents {
    for border in borders {
      plates = draft(whole, steps, percent, border)
      area = plates.excerpt.scene.plates_area()
      if scaled(area.width(), percent) > width or scaled(area.height(), percent) > height {
        continue
      }

      map = plates.finished()
      if map.fits(width, height) { return map }
    }
  }

  none
}

fn scaled(length: Int, percent: Int) -> Int { (length * percent).ceil_div(100) }

// However small a map is drawn, its text prints no smaller than the page's notes.
fn medium_at(percent: Int) -> Medium {
  claim if percent > 0 { result.size_for(0) * percent >= 100 * Font.note.size }

  :paper((100 * Font.note.size).ceil_div(percent))
}

// A map that has no signs or labels yet.
type Draft { excerpt: Excerpt, notes: List<Block>, percent: Int, steps_before: Size }

fn draft(whole: Scene, steps: Stretch, percent: Int, border: Size) -> Draft {
  notes = excerpt.skipped_floors(whole.station, steps.legs)
    .map(floors => note(floors, medium_at(percent)))
  var gap = plate_gap
  for each in notes { gap = max(gap, each.height() + plate_thickness + 12) }

  Draft {
    excerpt: Excerpt(whole, steps.legs, border, gap),
    notes,
    percent,
    steps_before: steps.steps_before,
  }
}

fn note(skipped: [Floor], medium: Medium) -> Block {
  text = if skipped.is_empty() {
    ""
  } else {
    "Not shown: {skipped.map(floor => floor.name).join(", ")}"
  }

  page_labels.widest_block(text, :note, medium)
}

// Floors' names start out this far left of the plates.
const floor_name_gap = 20

// The signs keep off the floors' names, and all other names then keep off the signs.
fn Draft.finished(take self) -> PageMap {
  Draft { excerpt: Excerpt { scene, route }, notes, percent, steps_before } = take self
  medium = medium_at(percent)
  trace = Trace(scene, route, medium, steps_before)
  floors = floor_names.ending_at(scene, -floor_name_gap, medium)
  signs = signage.for_route(scene, trace, floors.flat_map(floor => floor.labels()))
  needed_labels = Placer(scene, trace, signs, medium).needed(floors, notes)
  PageMap { scene, trace, signs, needed_labels, percent, steps_before }
}

// What it covers, in its own pixels.
pub fn PageMap.area(self) -> Rect { @needed_labels.area }

pub fn PageMap.all_labels(self) -> PageLabels {
  Placer(@scene, @trace, @signs, medium_at(@percent)).with_others(@needed_labels)
}

pub fn PageMap.width(self) -> Int { scaled(@area().width(), @percent) }

pub fn PageMap.height(self) -> Int { scaled(@area().height(), @percent) }

pub fn PageMap.fits(self, width: Int, height: Int) -> Bool {
  @width() <= width and @height() <= height
}

pub fn PageMap.draw(self, top_left: Point) -> Html {
  all = @all_labels()
  names = all.leaders.map(drawing.leader) + all.labels.map(label => label.draw())
  map = drawing.draw(@scene, @trace.legs, @signs, names, @steps_before, medium_at(@percent))
  position = "translate({top_left.x} {top_left.y}) scale({F64(@percent) / 100.0}) "
    + "translate({-all.area.left} {-all.area.top})"
  "<g class='map' transform='{position}'>\n{map}</g>\n"
}
