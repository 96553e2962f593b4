// The dialog in which the sampler is signed, and saved as a picture.
import browser
import storage
import unicode
import widgets/dialog
import widgets/toasts
import ./paint/keepsake { Label, paint_keepsake, picture_height, picture_width }
import ./paint/stitches { Stamps }
import ./paint/surface
import ./rules/figure { Figure }
import ./rules/shop { has_finished }
import ./session

live signature = storage.slot<Text>("signature", "")

fn label_for(figures: [Figure], name: Str) -> Label {
  signed = unicode.trim(name)
  finished = figures.count(figure => figure.is_finished()).with_noun("figure", "figures")
  crosses = figures.sum(figure => figure.stitched).with_noun("cross", "crosses")
  Label {
    title: if signed.is_empty() { "A Living Sampler" } else { "Worked by {signed}" },
    detail: "{finished} · {crosses}",
  }
}

pub view Framing(on.close) {
  // The game goes on behind the dialog. The picture follows it at last stitches, not at each cross.
  var figures = session.figures
  var stamps = Stamps()
  live label = label_for(@figures, @signature.value)
  live finished = session.figures.filter(figure => figure.is_finished())

  task catch_up {
    restart on @finished

    @figures = session.figures
  }

  task repaint {
    restart on @figures, @label, surface.restorations

    await next_draw()
    pen = document.element("canvas#keepsake").get_context("2d") else return
    paint_keepsake(pen, edit @stamps, @figures, @label)
  }

  <dialog.Dialog class="framing" aria-label="Your sampler" on.close={on.close()}>
    <h2>
      if has_finished(@figures, :peacock) {
        "Your sampler is complete"
      } else {
        "Your sampler so far"
      }
    </h2>
    <canvas
      id="keepsake"
      width={picture_width}
      height={picture_height}
      role="img"
      aria-label="{@label.title}: {@label.detail}"
    ></canvas>
    <form on.submit={await download()}>
      <label>
        "Sign your work"
        <input maxlength="40" value={@signature.value} on.input={@signature.set(value)}/>
      </label>
      <button type="button" on.click={on.close()}>"Keep stitching"</button>
      <button class="primary">"Download"</button>
    </form>
  </dialog.Dialog>
}

fn download() {
  canvas = document.element("canvas#keepsake")
  if not surface.is_wiped(canvas) and await canvas.blob("image/png") is some(picture) {
    Files.download(File([picture], "living-sampler.png", type: "image/png"))
  } else {
    toasts.show("This browser couldn't make the picture.", kind: :error)
  }
}
