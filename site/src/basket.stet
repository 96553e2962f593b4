// The work basket: a spool for each color, and the goods that are waiting for a wheel.
import ./rules/shop { missing_for_color }
import ./rules/spinning { shortfall }
import ./rules/threads { Color, Good }
import ./session
import ./words

pub view Basket() {
  <section class="panel basket" aria-label="Work basket">
    <ul class="spools" aria-label="Floss">
      for color in Color.all { <Spool color={color}/> }
    </ul>
    <ul class="goods" aria-label="Goods for the wheel">
      for good in Good.all { <Shelf good={good}/> }
    </ul>
  </section>
}

view Spool(color: Color) {
  live lengths = session.game.sampler.floss(color)
  live short = shortfall(session.game.sampler, color)
  live is_out_of_reach = @lengths == 0 and not missing_for_color(session.figures, color).is_empty()

  // The thread stands further out from the spool's core the more of it there is.
  live radius = if @lengths == 0 { 0.0 } else { 4.5 + min(F64(@lengths).sqrt(), 8.5) }

  <li id="spool-{color.name}" class.faint={@is_out_of_reach} data-tip={words.how_to_spin(color)}>
    <svg viewBox="-15 0 30 30" aria-hidden="true">
      <rect x="-3" y="2" width="6" height="26" fill="#c9a26b"/>
      <rect
        class="wound"
        x={-@radius}
        y="4"
        width={2.0 * @radius}
        height="22"
        rx="2"
        fill={color.shade}
      />
      <path class="turns" d={turns(@radius)}/>
      <path class="ends" d="M-13 2.5h26M-13 27.5h26"/>
      <circle cy="15" r="2.5" fill={color.shade} opacity={if @lengths == 0 { 1 } else { 0 }}/>
    </svg>
    <span class="label">{color.label}</span>
    <b>"{@lengths}"</b>
    if @short > 0 { <span class="short">"{@short} short"</span> }
  </li>
}

fn turns(radius: F64) -> Text {
  [8, 12, 16, 20, 24].map(y => "M{-radius} {y}l{2.0 * radius} -2").join("")
}

view Shelf(good: Good) {
  live count = session.game.pantry.count(good)

  <li id="shelf-{good.name}" class.faint={@count == 0} data-tip={words.shelf_rule}>
    <span class="swatch" style.background-color={good.shade}></span>
    <span class="label">{good.label}</span>
    <b>"{@count}"</b>
  </li>
}
