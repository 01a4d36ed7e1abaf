// Puts the names on a handout's map, where they hide the least. They're placed once for all of a
// station's maps, whatever the route, and in a crowded station they may overlap.
import ./closed_signs
import ./floor_names
import ./footprints { sign_for_names, tile_for_names }
import ./geometry { Rect }
import ./labels { Label, Obstacles, Subject, hiding_cost }
import ./lettering { Block }
import ./scene { Scene }
import ./sign { Sign, Signage }
import ./station { LinkId }
import ./trace { Trace }
import ./usual_signs

// The first round places each label in turn. Later ones let it make way for those placed after it.
const rounds = 3

pub fn place_all(scene: Scene) -> List<Label> {
  obstacles = obstacles_in(scene)
  all_choices = subjects(scene).map(subject => choices_for(subject, obstacles))
  var labels = List<Label?>.filled(all_choices.size, none)
  for _ in 0..rounds {
    for index, choices in all_choices {
      labels[index] = none
      best = choices.min_by(choice => choice.cost + crowding(choice.label.area, labels))
      labels[index] = best?.label
    }
  }

  placed = labels.filter_map(label => label)
  var left_edge = -12
  for label in placed { left_edge = min(left_edge, label.area.left - 12) }
  floor_names.ending_at(scene, left_edge).flat_map(floor => floor.labels()) + placed
}

// A handout's names are placed once for all its maps. Where one map has moved a step's sign or a
// "Closed" sign away from its name, the name follows if it can do so without hiding anything.
pub fn following(scene: Scene, placed: [Label], signs: Signage, trace: Trace) -> List<Label> {
  var labels = copy placed
  (all, line) =
    (signs.all(), trace.lines.join([]) + signs.in_front.filter_map(sign => sign.leader()))
  closed = all.filter(sign => sign.symbol is :closed)
  for index, label in placed {
    id = label.link else continue
    sign = named_sign(scene, id, all) else continue
    if not signs.in_front.has(sign) or label.area.meets(sign_for_names(sign.at).grown(10)) {
      continue
    }

    obstacles = Obstacles {
      ..obstacles_in(scene),
      areas: scene.places.map(tile_for_names) + all.map(each => sign_for_names(each.at)),
    }

    subject = Subject.of_link(scene, id, sign_for_names(sign.at)) else panic("it has a label")
    taken = obstacles.areas + (labels[..index] + labels[index + 1..]).map(other => other.area)
    clear = choices_for(subject, obstacles).filter(choice => {
      not taken.any(area => area.meets(choice.label.area))
        and not line.any(part => part.meets(choice.label.area.grown(3)))
        and not closed.any(other => closed_signs.misleads(scene, other, choice.label))
    })

    if clear.min_by(choice => choice.cost) is some(best) { labels[index] = best.label }
  }

  labels
}

// Of one map's signs, this is the one that a link's name was put beside.
fn named_sign(scene: Scene, id: LinkId, signs: [Sign]) -> Sign? {
  home = try usual_signs.of_link(scene, id).first()
  signs
    .filter(sign => sign.link == id and sign.symbol == home.symbol)
    .min_by(sign => sign.at.distance_to(home.at))
}

// The name of a passage that has no sign goes by its middle, and clears its painted width.
const bare_middle_size = 14

fn subjects(scene: Scene) -> List<Subject> {
  var all = List.filled_by(scene.places.size, id => Subject.of_place(scene, id))
  for id, arms in scene.arms {
    footprint = usual_signs.of_link(scene, id).first().map(sign => sign_for_names(sign.at))
      else Rect.around(arms[0].end(), bare_middle_size, bare_middle_size)
    if Subject.of_link(scene, id, footprint) is some(subject) { all.push(subject) }
  }

  all
}

type Choice { label: Label, cost: Int }

fn choices_for(subject: Subject, obstacles: Obstacles) -> List<Choice> {
  var choices = List<Choice>()
  for width_in_ems in [10, 7, 5] {
    block = Block(subject.text, subject.font, width_in_ems * subject.font.size)
    splits_a_word = block.lines.join(" ") != subject.text
    if splits_a_word and not choices.is_empty() { continue }
    for gap in [3, 8] {
      for side in labels.all_sides() {
        label = subject.label(block, side, gap)
        cost = side.cost()
          + 20 * gap
          + 40 * block.lines.size
          + obstacles.cost(label.area, subject.footprint)
        choices.push(Choice { label, cost })
      }
    }
  }

  choices
}

fn obstacles_in(scene: Scene) -> Obstacles {
  var obstacles = Obstacles { areas: scene.places.map(tile_for_names) }
  for id in 0..scene.arms.size {
    obstacles.areas += usual_signs.of_link(scene, id).map(sign => sign_for_names(sign.at))
    obstacles.lines += scene.lines(id)
  }

  obstacles
}

fn crowding(area: Rect, others: [Label?]) -> Int {
  others.sum(other => other.map(label => hiding_cost(area.grown(2), label.area)) else 0)
}
