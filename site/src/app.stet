import ./draft { Draft }
import ./legs { Leg }
import ./picture { Picture }

const sample = Draft {
  legs: [
    Leg { top: "copy", foot: "cat" },
    Leg { top: "tom", foot: "ato" },
    Leg { top: "pot", foot: "ter" },
    Leg { top: "bet", foot: "ray" },
  ],
}

var is_slid = false

view Page() {
  <main>
    <h1>"How Many Legs"</h1>
    <Picture id="stage" draft={sample} shift={if @is_slid { 1.0 } else { 0.0 }}/>
    <button on.click={@is_slid = not @is_slid}>"Slide"</button>
  </main>
}
