expect Block("", :place, 100).lines == []
expect Block("West Ticket Hall", :place, 100).lines == ["West Ticket", "Hall"]
expect Block("東京駅丸の内", :place, 60).lines == ["東京駅", "丸の内"]
expect Block("<a> & b", :body, 500).draw(Point { x: 0, y: 0 }).text().contains("&lt;a&gt; &amp; b")

test "wrapping loses no letter, and keeps to the width" (word_sizes: List<u8>, font: Font) {
  words = word_sizes.map(size => "Wi".repeat(size % 20))
  block = Block(words.join(" "), font, 120)
  expect block.lines.join("").replace(" ", "") == words.join("")
  expect block.width() <= 120
}

test "on paper, a small font is enlarged, and wide letters get their room" {
  expect Block("a", :equipment, 100, :paper(20)).size() == 20
  expect Block("a", :heading, 100, :paper(20)).size() == 28

  // These are the widths in Helvetica Bold, or of an emoji, at a size of 100.
  (letter, width) =
    each(("O", 78), ("b", 62), ("r", 39), ("@", 98), ("Щ", 102), ("—", 100), ("🚉", 125))
  expect Block(letter, :body, 500, :paper(100)).width() >= width
}
