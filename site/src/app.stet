import icons { Icon }
import widgets/toasts
import widgets/tooltips
import ./basket { Basket }
import ./book { Book }
import ./cloth { Cloth }
import ./framing { Framing }
import ./guide { Guide }
import ./note { Note }
import ./queue { Queue }
import ./session
import ./sheets

view Page() {
  <div class="app light">
    <header class="masthead">
      <h1>"The Living Sampler"</h1>
      <button on.click={session.toggle_pause()}>
        if session.is_paused {
          <Icon name={icons.play}/>"Resume"
        } else {
          <Icon name={icons.pause}/>"Pause"
        }
      </button>
      <button on.click={sheets.show(:framing)}><Icon name={icons.frame}/>"Save picture"</button>
    </header>
    <main class="worktable">
      <Guide/>
      <Cloth/>
      <Basket/>
    </main>
    <aside class="sidebar">
      <Book/>
      <Note/>
      <Queue/>
    </aside>
    if sheets.open == :framing { <Framing on.close={sheets.close()}/> }
    <toasts.ToastList/>
    <tooltips.Tooltips/>
  </div>
}
