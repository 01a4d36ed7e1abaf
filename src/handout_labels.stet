// Puts the names on a handout's map, where they hide the least. They're placed once for all of a
// station's maps, whatever the route, and in a crowded station they may overlap.
import ./closed_signs
import ./floor_names
import ./footprints { sign_for_names }
import ./geometry { Rect }
import ./labels {
  Choice, Label, Obstacles, Subject, hiding_cost, name_reach, named_sign, near_gaps,
}
import ./scene { Scene }
import ./sign { Signage }
import ./trace { Trace }
import ./usual_signs

// The first round places each label in turn. Later ones let it make way for those placed after it.
const rounds = 3

pub fn place_all(scene: Scene) -> List<Label> {
  obstacles = Obstacles(scene, scene.places, usual_signs.of_all_links(scene))
  all_choices = subjects(scene).map(subject => choices_for(subject, obstacles))
  var labels = List<Label?>.filled(all_choices.size, none)
  for _ in 0..rounds {
    for index, choices in all_choices {
      labels[index] = none
      best = choices.min_by(choice => choice.cost + crowding(choice.label.area, labels))
      labels[index] = best?.label
    }
  }

  placed = labels.filter_map(label => label)
  var left_edge = -12
  for label in placed { left_edge = min(left_edge, label.area.left - 12) }
  floor_names.ending_at(scene, left_edge).flat_map(floor => floor.labels()) + placed
}

// Where one map has moved a step's sign or a "Closed" sign away from its name, the name follows if
// it can do so without hiding anything.
pub fn following(scene: Scene, placed: [Label], signs: Signage, trace: Trace) -> List<Label> {
  var labels = copy placed
  (all, line) = (signs.all(), trace.line() + signs.in_front.filter_map(sign => sign.leader()))
  closed = all.filter(sign => sign.symbol is :closed)
  for index, label in placed {
    id = label.link else continue
    sign = named_sign(scene, id, all, :usual) else continue
    if not signs.in_front.has(sign) or label.area.meets(sign_for_names(sign.at).grown(name_reach)) {
      continue
    }

    obstacles = Obstacles(scene, scene.places, all)
    subject = Subject.of_link(scene, id, sign_for_names(sign.at)) else panic("it has a label")
    taken = obstacles.areas + (labels[..index] + labels[index + 1..]).map(other => other.area)
    clear = choices_for(subject, obstacles).filter(choice => {
      not taken.any(area => area.meets(choice.label.area))
        and not line.any(part => part.meets(choice.label.area.grown(3)))
        and not closed.any(other => closed_signs.misleads(scene, other, choice.label))
    })

    if clear.min_by(choice => choice.cost) is some(best) { labels[index] = best.label }
  }

  labels
}

// The name of a passage that has no sign goes by its middle, and clears its painted width.
const bare_middle_size = 14

fn subjects(scene: Scene) -> List<Subject> {
  var all = List.filled_by(scene.places.size, id => Subject.of_place(scene, id))
  for id, arms in scene.arms {
    footprint = usual_signs.of_link(scene, id).first().map(sign => sign_for_names(sign.at))
      else Rect.around(arms[0].end(), bare_middle_size, bare_middle_size)
    if Subject.of_link(scene, id, footprint) is some(subject) { all.push(subject) }
  }

  all
}

// Only the widest wrapping may split a word, so that there's always one to choose.
fn choices_for(subject: Subject, obstacles: Obstacles) -> List<Choice> {
  var choices = List<Choice>()
  for block in subject.wrappings(:screen) {
    if not choices.is_empty() and not subject.is_whole_in(block) { continue }
    for gap in near_gaps {
      for side in geometry.all_sides() {
        choices.push(subject.choice(subject.label(block, side, gap), side, gap, obstacles))
      }
    }
  }

  choices
}

fn crowding(area: Rect, others: [Label?]) -> Int {
  others.sum(other => other.map(label => hiding_cost(area.grown(2), label.area)) else 0)
}
