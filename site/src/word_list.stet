// An elephant's words in a row, with dots between them.

pub view WordList(words: [Text]) {
  for place, word in words key place {
    is_last = place == words.size - 1
    <span class="entry">
      <span class="spelled">{word}</span>
      if not is_last { " " <span class="dot">"·"</span> }
    </span>
    if not is_last { " " }
  }
}
