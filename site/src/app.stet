import ./lexicon

view Page() {
  <main class="flow narrow">
    <h1>"How Many Legs"</h1>
    <p>"The elephant knows {lexicon.words.size.with_commas()} words."</p>
  </main>
}
