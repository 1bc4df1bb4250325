import widgets/dialog
import widgets/shortcuts
import ./chart_table { helm_keys }
import ./rules/contours { interval }
import ./rules/voyage { bullseye, full_points, meters_a_point, second_look_cost }

pub view Help(on.close) {
  <dialog.Dialog class="help" aria-label="How to read an island" on.close={on.close()}>
    <h2 tabindex="-1" autofocus>"How to read an island"</h2>
    <ul>
      <li>
        <strong>"Rings. "</strong>
        "Each is {interval} m above the last, so the ground is steep where they crowd together."
      </li>
      <li>
        <strong>"Order. "</strong>
        "Two summits swap places as you cross the line through them."
      </li>
      <li>
        <strong>"Height. "</strong>
        "A low summit that's near can look taller than a high one, or hide it. Hidden ground is "
        "shaded on the chart, and a hidden summit's number is hollow."
      </li>
      <li>
        <strong>"Light. "</strong>
        "It always comes from the left, so the shadows are no compass."
      </li>
      <li>
        <strong>"Score. "</strong>
        "A guess within {bullseye} m gets {full_points} points, and every {meters_a_point} m "
        "beyond that costs one. A second look costs {second_look_cost}."
      </li>
    </ul>
    <h3>"Keys for the chart"</h3>
    <shortcuts.Sheet commands={helm_keys}/>
    <div class="row"><button class="primary end" on.click={on.close()}>"Got it"</button></div>
  </dialog.Dialog>
}
