// Everything for choosing an elephant's letters.
import ./ladder { Ladder }

pub view Workshop() {
  <section class="workshop" aria-labelledby="workshop-title">
    <h2 id="workshop-title">"Make your own"</h2>
    <Ladder/>
  </section>
}
