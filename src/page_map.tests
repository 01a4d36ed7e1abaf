import ./paging
import ./picture
import ./samples { rough_scene }

// For page_labels.tests, which chooses its own crop and notes.
pub fn at_smallest_size(excerpt: Excerpt, notes: List<Block>) -> PageMap {
  Draft { excerpt, notes, percent: min_map_percent, steps_before: 0 }.finished()
}

fn first_page_of_transfer() -> (Scene, Stretch) {
  station = samples.junction()
  whole = rough_scene(station)
  (whole, paging.booklet(station, station.journeys[0], :step_free).pages[0])
}

test "a map is drawn larger in more room, and not at all in too little" {
  (whole, steps) = first_page_of_transfer()
  least = smallest(whole, steps)
  expect best_within(whole, steps, 3000, 3000)?.percent == 90
  expect best_within(whole, steps, least.width(), least.height())?.percent == min_map_percent
  expect best_within(whole, steps, least.width() / 2, 3000) is none
}

test "a page's map names its floors, and those that it skips" {
  (whole, steps) = first_page_of_transfer()
  map = picture.open(smallest(whole, steps).draw(Point { x: 0, y: 0 }).text())
  expect map.parts(["heading"]).map(label => label.words()) == ["B1", "B3", "B4"]
  expect map.parts(["note"]).map(label => label.words()) == ["Not shown: B2"]
}
