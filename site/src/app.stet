import icons { Icon }
import site
import widgets/tabs
import widgets/toasts
import widgets/tooltips
import ./keyboard
import ./playback
import ./rules/hills { Hill }
import ./saved
import ./sound
import ./stage { Stage }
import ./views/help { Help }
import ./views/report { Report }
import ./views/stars { Stars }
import ./views/stone_card { StoneCard }
import ./views/toolbar { Toolbar }
import ./workshop

with sound.Speaker = sound.WebAudio {}

const config = site.Config {
  wasm: ["site/src/quick_mason", "site/src/quick_miller"],
  small_wasm: ["site/src/quick_mason"],
}

view Page() {
  <main class="game light" on.keydown={keyboard.press(event)}>
    <header>
      <h1>"Knocking Off the Corners"</h1>
      <tabs.Tabs
        id="hills"
        aria-label="Hills"
        items={Hill.all}
        selected={workshop.hill}
        on.select={playback.go_to(value)}
      >
        view label(hill) {
          {hill.title}
          <Stars count={saved.progress.best(hill).map(best => hill.stars(best.kilograms)) else 0}/>
        }
      </tabs.Tabs>
      <button
        class="ghost icon"
        aria-label={if sound.is_on { "Mute" } else { "Unmute" }}
        on.click={sound.toggle()}
      >
        <Icon name={if sound.is_on { icons.volume_2 } else { icons.volume_x }}/>
      </button>
      <Help/>
    </header>
    <tabs.Panel id="hills" class="stage" tabindex="-1">
      <div class="picture"><Stage/></div>
      <StoneCard/>
      <Report/>
    </tabs.Panel>
    <Toolbar/>
    <toasts.ToastList/>
    <tooltips.Tooltips/>
  </main>
}
