// The buttons under the hillside.
import icons { Icon }
import ../playback

pub view Toolbar() {
  <footer class="toolbar" tabindex="-1">
    match playback.phase {
      :planning => <button class="primary end" on.click={playback.tip()}>
        <Icon name={icons.footprints}/>"Tip the block"
      </button>
      :rolling => {
        <BackButton/>
        <button class="end" on.click={playback.finish()}>
          <Icon name={icons.skip_forward}/>"Skip to the end"
        </button>
      }
      :ended => <BackButton/>
    }
  </footer>
}

view BackButton() {
  <button on.click={playback.plan()}><Icon name={icons.hammer}/>"Adjust"</button>
}
