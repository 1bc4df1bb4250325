import widgets/dialog
import widgets/shortcuts
import ./chart_table { helm_keys }
import ./notebook { note_keys }
import ./rules/contours { interval }
import ./rules/note { in_line }
import ./rules/voyage { bullseye, full_points, meters_a_point, second_look_cost }

pub view Help(on.close) {
  <dialog.Dialog class="help" aria-label="How to read an island" on.close={on.close()}>
    <h2 tabindex="-1" autofocus>"How to read an island"</h2>
    <ul>
      <li>
        <strong>"Rings. "</strong>
        "Each is {interval} m above the last, so the ground is steep where they crowd together."
      </li>
      <li>
        <strong>"Order. "</strong>
        "Two summits swap places as you cross the line through them."
      </li>
      <li>
        <strong>"Height. "</strong>
        "A low summit that's near can look taller than a high one, or hide it. Hidden ground is "
        "shaded on the chart, and a hidden summit's number is hollow."
      </li>
      <li>
        <strong>"Light. "</strong>
        "It always comes from the left, so the shadows are no compass."
      </li>
      <li>
        <strong>"Steam. "</strong>
        "It marks summit 1 on the first two islands. The other three have cooled, and only steam "
        "for a second look. If that look has no steam, nearer ground hides summit 1's top."
      </li>
      <li>
        <strong>"Notes. "</strong>
        "From your first look until you anchor, you can keep four, for free. Beside “Note”, press "
        "a summit's number, then “left of” or “in front of”, and then another's. "
        "In front means nearer, and within {in_line.to_fixed(0)}°. A hidden summit counts where it "
        "stands. The chart hatches the water where a note would be false. Press a note to remove it."
      </li>
      <li>
        <strong>"Score. "</strong>
        "A guess within {bullseye} m gets {full_points} points, and every {meters_a_point} m "
        "beyond that costs one. A second look costs {second_look_cost}."
      </li>
    </ul>
    <h3>"Keys for the chart"</h3>
    <shortcuts.Sheet commands={helm_keys}/>
    <h3>"Keys for notes"</h3>
    <p>
      "A summit's key is its number, so "<kbd>"2"</kbd>" "<kbd>"L"</kbd>" "<kbd>"1"</kbd>
      " notes “2 left of 1”. To remove any note, Tab to it and press Enter."
    </p>
    <shortcuts.Sheet commands={note_keys}/>
    <div class="row"><button class="primary end" on.click={on.close()}>"Got it"</button></div>
  </dialog.Dialog>
}
