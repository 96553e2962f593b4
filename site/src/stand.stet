// The stand holds the guide above the cloth, so that the page can scroll to both at once.
import ./cloth { Cloth }
import ./guide { Guide }

pub view Stand() {
  <div id="stand" class="stand">
    <Guide/>
    <Cloth/>
  </div>
}
