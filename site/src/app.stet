// The Living Sampler. The game's rules are in rules/, and its canvas drawing is in paint/.
import widgets/dialog
import widgets/toasts
import widgets/tooltips
import ./basket { Basket }
import ./book { Book }
import ./border_chooser { BorderChooser }
import ./clock
import ./framing { Framing }
import ./hand
import ./help { Help }
import ./keys
import ./lettering_chooser { LetteringChooser }
import ./masthead { Masthead }
import ./note { Note }
import ./queue { Queue }
import ./rules/hoop { Hoop }
import ./session
import ./sheets
import ./stand { Stand }

// The hoop is made once, as the page opens. After that its game is replaced only when the player
// has said yes, or by another tab's or the spare copy, and nothing else writes over its save.
claim never uses Hoop.new except [session.hoop]
claim before Hoop.start_again(_, _) { dialog.confirm returned true }
claim before Hoop.keep_instead_of(_, _, _) { dialog.confirm returned true }
claim never uses Hoop.follow except [session.yield_to_other_tab, session.recover_figures]
claim never uses Storage.set except [session.save, session.save_with_spare, Framing]

// There's just one way to pause or resume, which asks first if that would give up a sampler.
claim never uses session.toggle_pause except [clock.pause_or_resume]

// There's just one way to buy or move a figure, which claims that it's in view.
claim never uses Hoop.buy except [hand.put_down]
claim never uses Hoop.move except [hand.put_down]

view Page() {
  <div class="app light" on.keydown={keys.press(event)} on.keyup={keys.release(event)}>
    <Masthead/>
    <main class="worktable">
      <Stand/>
      <Basket/>
    </main>
    <aside class="sidebar">
      <Book/>
      <Note/>
      <Queue/>
    </aside>
    match sheets.open {
      some(:framing) => <Framing on.close={sheets.close()}/>
      some(:help) => <Help on.close={sheets.close()}/>
      some(:lettering) => <LetteringChooser on.close={sheets.close()}/>
      some(:border) => <BorderChooser on.close={sheets.close()}/>
      none => {}
    }
    <dialog.ConfirmDialog/>
    <toasts.ToastList/>
    <tooltips.Tooltips/>
  </div>
}
