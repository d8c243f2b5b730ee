// The rules, in the order that a player needs them.
import widgets/dialog
import widgets/shortcuts
import ../keys
import ../rules/grade { Grade }
import ../rules/grid { Motif }
import ./block { Swatch }
import ./grade_badge { GradeBadge }

pub view HelpDialog(on.close) {
  <dialog.Dialog class="help" aria-label="How to play" on.close={on.close()}>
    <div class="strip">
      for i in 0..12 { <Swatch motif={Motif.all[i % 4]}/> }
    </div>
    <h2 tabindex="-1" autofocus>"How to join two quilts"</h2>
    <p>
      "Neither chart can be solved alone. Somewhere they share an identical patch, and together "
      "they have just one answer. You never need to guess."
    </p>
    <ol>
      <li>
        <strong>"Sew what each family’s rules settle. "</strong>
        "Choose a motif, and press a square. The numbers say exactly how many of a motif belong in "
        "that row of that chart. A motif with no number may appear any number of times. The pairs "
        "under a chart never share an edge in it, though corners may meet."
      </li>
      <li>
        <strong>"Cross off the overlaps that can’t be. "</strong>
        "Press one on the map, and each chart shows faintly through the other. If two motifs "
        "clash, or a family’s rule would break, press it again to cross it off. A third press "
        "reopens it."
      </li>
      <li>
        <strong>"Carry what you learn across. "</strong>
        "When one overlap is left, the charts are pinned together. A square inside the gold line "
        "belongs to both, so each family’s rules help you with the other’s chart."
      </li>
    </ol>
    <p>
      "“Cross off clashes” crosses off every open overlap where two motifs clash, given or sewn, "
      "but never the last one. Those that would only break a family’s rule are for you to find. "
      "It’s disabled while a ban or a count is marked as broken. It trusts the rest of your "
      "sewing, so a wrong square can cost you the right overlap."
    </p>
    <p>"To note that a motif can’t go on a square, use Rule out, or a right click."</p>
    <h3>"How hard is it?"</h3>
    <p>"A plain step is one of these:"</p>
    <ul class="plain-steps">
      <li>"sewing a square where only one motif fits"</li>
      <li>"sewing a motif in a row whose count needs every square that it fits"</li>
      <li>"crossing off an overlap where two motifs clash"</li>
    </ul>
    <p>
      "A motif fits a square if the motifs already beside it and its row’s counts allow it, on "
      "both charts if they’re pinned there."
    </p>
    <p>"The grade beside the couple’s names says how far plain steps will take you."</p>
    <dl class="grades">
      for grade in Grade.all {
        <dt><GradeBadge grade={grade}/></dt>
        <dd>{meaning_of(grade)}</dd>
      }
    </dl>
    <p>
      "When they run out, try each open overlap, and look for a family’s rule that it would break."
    </p>
    <p>
      "Looking further ahead isn’t a plain step. It can settle more squares, and can make a "
      "wedding easier than its grade."
    </p>
    <details>
      <summary>"Keys"</summary>
      <p>"The arrows move about a chart, and Enter sews."</p>
      <shortcuts.Sheet commands={keys.commands}/>
    </details>
    <footer><button class="primary" on.click={on.close()}>"Thread the needle"</button></footer>
  </dialog.Dialog>
}

table meaning_of(grade: Grade) -> Str {
  :gentle   => "Plain steps join the whole quilt."
  :middling => "They leave two or three overlaps open."
  :tricky   => "They leave four or more."
}
