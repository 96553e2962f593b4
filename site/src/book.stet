// The pattern book, with a card for each pattern, and one for each kind of ornament.
import icons { Icon }
import ./frame
import ./guide
import ./hand
import ./rules/border { Border }
import ./rules/lettering { Lettering }
import ./rules/motif { Motif }
import ./rules/ornament { Ornament }
import ./rules/patterns { Pattern }
import ./rules/room { first_room }
import ./rules/shop { is_on_sale, price_of }
import ./session
import ./sheets { Sheet }
import ./thumbnail { Thumbnail }
import ./words

pub view Book() {
  <section class="panel" aria-label="Pattern book">
    <header>
      <h2>"Pattern book"</h2>
      <p id="purse"><span class="coin"></span>{words.pennies(session.game.pantry.pennies)}</p>
    </header>
    <div class="cards">
      for pattern in Pattern.all { <Card pattern={pattern}/> }
    </div>
    <div class="ornaments">
      <OrnamentCard label="Lettering" sheet={:lettering} sample={lettering_sample}/>
      <OrnamentCard label="Border" sheet={:border} sample={border_sample}/>
    </div>
  </section>
}

const lettering_sample = Ornament(:lettering(Lettering { line: "ABC", size: :small }), :red)

const border_sample =
  Ornament(:border(Border { design: :zigzag, length: 9, direction: :across }), :green)

view OrnamentCard(label: Str, sheet: Sheet, sample: Ornament) {
  fn choose() {
    hand.put_back()
    sheets.show(sheet)
  }

  <button class="plain ornament" aria-haspopup="dialog" on.click={choose()}>
    <span class="sample"><Thumbnail motif={:ornament(sample)}/></span>
    {label}
  </button>
}

// A card can be picked up even if it can't be bought yet, to see where it would fit.
view Card(pattern: Pattern) {
  live motif = Motif.pattern(pattern)
  live price = price_of(session.figures, @motif)
  live is_locked = not is_on_sale(session.figures, @motif)
  live has_room = first_room(session.plots, @motif) is not none
  live is_held = hand.to_buy == @motif

  fn choose() {
    if @is_held { return hand.put_back() }
    hand.pick_up(@motif)
    frame.focus()
  }

  <button
    id="card-{pattern.name}"
    class="plain pattern"
    class.locked={@is_locked or not @has_room}
    class.dear={@price > session.game.pantry.pennies}
    class.advised={guide.next_step.pattern == pattern and hand.held is none}
    aria-pressed={@is_held}
    on.click={choose()}
    on.pointerenter={hand.browse(@motif)}
    on.pointerleave={hand.browse(none)}
    on.focus={hand.browse(@motif)}
    on.blur={hand.browse(none)}
  >
    <Thumbnail motif={@motif}/>
    <span class="name">{pattern.label}</span>
    <span class="price">
      if not @has_room {
        "No room"
      } else if @is_locked {
        <Icon name={icons.lock}/>
        <span class="sr-only">"Locked"</span>
      } else {
        <span class="coin"></span>
        "{@price}"
      }
    </span>
  </button>
}
