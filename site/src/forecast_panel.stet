// Tells a resident how far a new post of theirs would go.
import ./ring_drawing { RingDrawing }
import ./wording

pub view ForecastPanel(rings: List<Int>) {
  <aside class="card stack">
    <h2>"How your word travels"</h2>
    if rings.first() is some(nearest) {
      <RingDrawing rings={rings} reached={1}/>
      <p>
        <strong>"It starts with the {wording.households(nearest)} nearest to you on foot."</strong>
      </p>
      if rings.size > 1 {
        <p class="muted">
          "Each time enough of the outermost ring pass it on, it gains another, until it has reached all {rings.sum()}."
        </p>
      }
      <p class="muted">"Readers see a rough distance, and never your address."</p>
    } else {
      <p>
        "No neighbor has joined yet, or no path leads to one who has. A steward can invite people and add paths."
      </p>
    }
  </aside>
}
