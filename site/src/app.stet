import icons { Icon }
import widgets/toasts
import widgets/tooltips
import ./basket { Basket }
import ./book { Book }
import ./cloth { Cloth }
import ./guide { Guide }
import ./note { Note }
import ./queue { Queue }
import ./session

view Page() {
  <div class="app light">
    <header class="masthead">
      <h1>"The Living Sampler"</h1>
      <button on.click={session.toggle_pause()}>
        if session.is_paused {
          <Icon name={icons.play}/>"Resume"
        } else {
          <Icon name={icons.pause}/>"Pause"
        }
      </button>
    </header>
    <main class="worktable">
      <Guide/>
      <Cloth/>
      <Basket/>
    </main>
    <aside class="sidebar">
      <Book/>
      <Note/>
      <Queue/>
    </aside>
    <toasts.ToastList/>
    <tooltips.Tooltips/>
  </div>
}
