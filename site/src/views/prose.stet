// Text in which a line never breaks between a number and its unit, which is the word after it.
// Nor does it break inside a stretch's name.

pub view Prose(text: Str) {
  for i, (piece, is_whole) in pieces(text) key i {
    if is_whole { <span class="measure">{piece}</span> } else { {piece} }
  }
}

// Cuts the text into the numbers with their units, the names, and what lies between them.
fn pieces(text: Str) -> List<(Text, Bool)> {
  words = text.split(' ').list()
  var found = List<(Text, Bool)>(), between = "", at = 0
  while at < words.size {
    if at > 0 { between.add(" ") }
    if words[at].bytes.last() is some('0'..='9') and at + 1 < words.size {
      // A range may still break at its dash, or a phone's table would have no room for it.
      (low, high) = words[at].cut_text("–")
      if high is not none { between.add("{low}–") }
      found.push((replace(edit between, ""), false))
      found.push(("{high else low} {words[at + 1]}", true))
      at += 2
    } else if words[at].contains("–") and words[at].bytes.first() is some('A'..='Z') {
      found.push((replace(edit between, ""), false))
      found.push(("{words[at]}", true))
      at += 1
    } else {
      between.add(words[at])
      at += 1
    }
  }

  found.push((between, false))
  found
}
