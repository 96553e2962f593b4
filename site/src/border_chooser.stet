// Choosing a border. The choices outlast the dialog, so that they can be changed later.
import ./chooser { Choice, Chooser }
import ./rules/border { Border, Design, Direction, shortest }
import ./rules/ornament { Ornament }
import ./rules/threads { Color }
import ./thumbnail { Thumbnail }
import ./words

var design = Design.zigzag
var direction = Direction.across
var length: Int? = 25
var color = Color.green

live choice = if @length is some(length)
    and Border.of_length(length, @design, @direction) is some(border) {
  Choice.shape(:border(border))
} else {
  Choice.refused(words.length_rule(@direction))
}

pub view BorderChooser(on.close) {
  <Chooser title="Border" choice={@choice} color={edit @color} on.close={on.close()}>
    <fieldset class="designs">
      <legend>"Design"</legend>
      for option in Design.all {
        sample = Border { design: option, length: 13, direction: :across }
        <label>
          <input
            type="radio"
            name="design"
            checked={option == @design}
            on.change={@design = option}
          />
          <span class="sample">
            <Thumbnail motif={:ornament(Ornament(:border(sample), :brown))}/>
          </span>
          {option.label}
        </label>
      }
    </fieldset>
    <div class="extent">
      <label>
        "Length in squares"
        <input type="number" min={shortest} max={@direction.longest} value={edit @length}/>
      </label>
      <fieldset class="options">
        <legend>"Direction"</legend>
        for option in Direction.all {
          <label>
            <input
              type="radio"
              name="direction"
              checked={option == @direction}
              on.change={@direction = option}
            />
            {option.label}
          </label>
        }
      </fieldset>
    </div>
  </Chooser>
}
