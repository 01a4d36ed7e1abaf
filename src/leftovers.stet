// Finds the SVG files in the handouts' folder that this run didn't save.
import io
import ./file_names { is_svg }

// They're in the listing's order, which is by code point. A link counts as a file.
pub fn find(folder: Path, saved: [Text]) -> List<Text> {
  // No name that was just saved is called old.
  claim if succeeds {
    every name in result { not saved.has(name) }
  }

  entries = io.list(folder)

  // A disk that ignores case may list a handout as the file that it replaced was spelled.
  respelled = saved
    .filter(name => not entries.any(entry => entry.name == name))
    .filter_map(name => io.stat("{folder}/{name}"))

  entries
    .filter(entry => is_svg(entry.name) and entry.stat.kind is not :folder)
    .filter(file => not saved.has(file.name))
    .filter(file => not respelled.any(handout => handout.is_same_file(file.stat)))
    .map(file => file.name)
}
