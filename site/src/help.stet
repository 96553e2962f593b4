import widgets/dialog
import widgets/shortcuts
import ./keys
import ./rules/neighbors { reach }
import ./rules/shop { pennies_a_cross }
import ./rules/threads { Color }
import ./words

pub view Help(on.close) {
  <dialog.Dialog class="help" aria-label="How to play" on.close={on.close()}>
    <h2 tabindex="-1" autofocus>"How to play"</h2>
    <p>"Grow a basket of scraps into a cloth that can supply a peacock."</p>
    <ul>
      <li>
        <b>"Buy a pattern and place it. "</b>
        "Figures never overlap, and a finished one stays for good. Until then, you can unpick it and get everything back."
      </li>
      <li>
        <b>"Move a queued figure for free. "</b>
        "Press Move, the four arrows beside its scissors, and place it again. It keeps its crosses and its turn. Until you put it down it's stitched at its old place, and if it's finished first, it stays there."
      </li>
      <li>
        <b>"Each cross uses one length of its color. "</b>
        "When that runs out, the needle moves to the earliest queued figure that it can continue."
      </li>
      <li>
        <b>"A figure comes alive at its last stitch. "</b>
        "Sheep give wool, plants give dye, and wheels spin those into floss. Hens earn pennies, and so do goods that the basket has no room for."
      </li>
      <li>
        <b>"Small figures unlock large ones. "</b>
        "A pattern goes on sale once your cloth can supply all of its colors."
      </li>
      <li>
        <b>"Neighbors matter, within {reach} squares. "</b>
        "A green line means that one helps the other. A red one means a frightened hen."
      </li>
      <li>
        <b>"Lettering and borders are ornaments. "</b>
        "Choose one in the pattern book, in a color that your cloth can supply, for {pennies_a_cross(:red)} pennies a cross, or {pennies_a_cross(:gold)} in teal or gold. It's placed and stitched like any figure, but can't be mirrored and never comes alive."
      </li>
    </ul>
    <p>
      "With a pattern or a queued figure in hand, the arrow keys move it and Enter puts it down. Put it back while it's over a figure to read about that figure."
    </p>
    <shortcuts.Sheet commands={keys.commands}/>
    <h3>"Floss and goods"</h3>
    <ul class="recipes">
      for color in Color.all { <li>{words.how_to_spin(color)}</li> }
    </ul>
    <p>{words.shelf_rule}</p>
    <footer><button class="primary" on.click={on.close()}>"Back to the cloth"</button></footer>
  </dialog.Dialog>
}
