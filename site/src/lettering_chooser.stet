// Choosing a line of lettering. The choices outlast the dialog, so that they can be changed later.
import ./chooser { Choice, Chooser }
import ./rules/alphabet { LetterSize }
import ./rules/lettering { Lettering }
import ./rules/threads { Color }
import ./words

var typed = ""
var size = LetterSize.large
var color = Color.red

fn choice_of(line: Str, letters: LetterSize) -> Choice {
  lettering = Lettering.read(line, letters) catch fault {
    return :refused(words.line_fault(fault, letters))
  }

  :shape(:lettering(lettering))
}

pub view LetteringChooser(on.close) {
  <Chooser
    title="Lettering"
    choice={choice_of(@typed, @size)}
    color={edit @color}
    on.close={on.close()}
  >
    <label>
      "Your line"
      <input autofocus autocomplete="off" spellcheck="false" value={edit @typed}/>
    </label>
    <fieldset class="options">
      <legend>"Size"</legend>
      for option in LetterSize.all {
        <label>
          <input type="radio" name="size" checked={option == @size} on.change={@size = option}/>
          {option.label}
        </label>
      }
    </fieldset>
  </Chooser>
}
