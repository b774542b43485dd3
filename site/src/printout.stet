// What goes on paper in place of the page. The picture works there just as it does on the screen.
import ./bench
import ./picture { Picture }
import ./scene { Scene }

pub view Printout() {
  <article class="printout">
    <h1>"How many legs?"</h1>
    if bench.trick is some(trick) {
      <Picture scene={Scene.standing(trick.draft)}/>
      <ol>
        <li>"Count her legs, and read each one downward."</li>
        <li>"Cut along the dashed line."</li>
        <li>"Slide the lower strip to the right, until the tall tub is under her hind leg."</li>
        <li>"Count again. Where did that one come from?"</li>
      </ol>
    } else {
      <p>"This elephant isn't finished, so there's nothing to cut out yet."</p>
    }
  </article>
}
