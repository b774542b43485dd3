// An elephant's words in a row, with dots between them.

pub view WordList(words: [Text], picked_out: [Text] = []) {
  for place, word in words key place {
    is_last = place == words.size - 1
    <span class="entry">
      <span class="spelled" class.mine={picked_out.has(word)}>{word}</span>
      if not is_last { " " <span class="dot">"·"</span> }
    </span>
    if not is_last { " " }
  }
}
