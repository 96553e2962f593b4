// The dialog in which an ornament is chosen. Its children are the fields for the ornament's shape.
import icons { Icon }
import widgets/dialog
import ./frame
import ./hand
import ./rules/motif { Motif }
import ./rules/ornament { Ornament, Shape }
import ./rules/room { first_room }
import ./rules/shop { missing_for_color, price_of }
import ./rules/threads { Color }
import ./session
import ./thumbnail { Thumbnail }
import ./words

// What the fields come to.
pub type Choice = shape(Shape) | refused(why: Text)

pub view Chooser(title: Str, choice: Choice, edit color: Color, children: view(), on.close) {
  live motif = if choice is :shape(shape) { Motif.ornament(Ornament(shape, @color)) } else { none }

  // Like a card, it can be picked up even if it can't be bought yet, to see where it would fit.
  fn pick_up() {
    hand.pick_up(@motif else return)
    on.close()
    frame.focus()
  }

  <dialog.Dialog class="chooser" aria-label={title} on.close={on.close()}>
    <h2>{title}</h2>
    <div class="outcome" role="status">
      if @motif is some(motif) { <Preview motif={motif}/> }
      if choice is :refused(why) { <p id="refused">{why}</p> }
    </div>
    <form on.submit={pick_up()}>
      children()
      <Colors color={edit @color}/>
      <footer>
        <button type="button" on.click={on.close()}>"Close"</button>
        <button class="primary" disabled={@motif is none}>"Pick it up"</button>
      </footer>
    </form>
  </dialog.Dialog>
}

view Preview(motif: Motif) {
  live chart = motif.chart()
  live price = price_of(session.figures, motif)
  live has_room = first_room(session.plots, motif) is not none

  <div id="preview" role="img" aria-label={words.title(motif)}><Thumbnail motif={motif}/></div>
  <ul class="facts">
    <li>"{@chart.width} × {@chart.height} squares"</li>
    for color in @chart.colors() { <li>"{@chart.lengths(color)} {color.name}"</li> }
    <li class.bad={@price > session.game.pantry.pennies}>{words.pennies(@price)}</li>
  </ul>
  <p id="room" class.bad={not @has_room}>
    if @has_room { "The cloth has room for it." } else { "The cloth has no room for it." }
  </p>
}

view Colors(edit color: Color) {
  <fieldset class="colors">
    <legend>"Color"</legend>
    for option in Color.all {
      <Swatch color={option} is_chosen={option == @color} on.choose={@color = option}/>
    }
  </fieldset>
  <p
    id="supply"
    role="status"
    class.bad={not missing_for_color(session.figures, @color).is_empty()}
  >
    {words.supply(session.figures, @color)}
  </p>
}

// A locked color can be chosen too, to find out what it waits for.
view Swatch(color: Color, is_chosen: Bool, on.choose) {
  live is_locked = not missing_for_color(session.figures, color).is_empty()

  <label class.locked={@is_locked}>
    <input
      type="radio"
      id="color-{color.name}"
      name="color"
      style.background-color={color.shade}
      checked={is_chosen}
      on.change={on.choose()}
    />
    <span>
      {color.label}
      if @is_locked {
        <Icon name={icons.lock}/>
        <span class="sr-only">", locked"</span>
      }
    </span>
  </label>
}
