// The Living Sampler. The game's rules are in rules/, and its canvas drawing is in paint/.
import widgets/dialog
import widgets/toasts
import widgets/tooltips
import ./basket { Basket }
import ./book { Book }
import ./cloth { Cloth }
import ./framing { Framing }
import ./guide { Guide }
import ./help { Help }
import ./keys
import ./masthead { Masthead }
import ./note { Note }
import ./queue { Queue }
import ./sheets

view Page() {
  <div class="app light" on.keydown={keys.press(event)}>
    <Masthead/>
    <main class="worktable">
      <div class="stand">
        <Guide/>
        <Cloth/>
      </div>
      <Basket/>
    </main>
    <aside class="sidebar">
      <Book/>
      <Note/>
      <Queue/>
    </aside>
    match sheets.open {
      some(:framing) => <Framing on.close={sheets.close()}/>
      some(:help) => <Help on.close={sheets.close()}/>
      none => {}
    }
    <dialog.ConfirmDialog/>
    <toasts.ToastList/>
    <tooltips.Tooltips/>
  </div>
}
