// How Many Legs: a maker of vanishing tricks, in which an elephant stands on words.
import site
import widgets/toasts
import ./gallery { Gallery }
import ./printout { Printout }
import ./stage { Stage }
import ./workshop { Workshop }

const config = site.Config { base: "./" }

view Page() {
  <main>
    <header class="masthead">
      <h1>"How Many Legs"</h1>
      <p>"Stand an elephant on words. Slide her feet, and she has new words and one more leg."</p>
    </header>
    <Stage/>
    <Workshop/>
    <Gallery/>
    <toasts.ToastList/>
  </main>
  <Printout/>
}
