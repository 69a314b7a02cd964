// The buttons under the hillside.
import icons { Icon }
import ../commands { Command, is_possible, perform }
import ../playback
import ../workshop
import ./replay { Timeline }

pub view Toolbar() {
  <footer class="toolbar" tabindex="-1">
    match playback.phase {
      :adjusting => <Tools/>
      :rolling => {
        <Button command={:skip}><Icon name={icons.skip_forward}/></Button>
        <Button command={:adjust}><Icon name={icons.hammer}/></Button>
      }
      :ended => <AfterRoll/>
      :replaying | :paused => <ReplayControls/>
    }
  </footer>
}

view Tools() {
  <Supply command={:add_chisel} noun="Chisel" spare={workshop.layout.spare(:chisel)}/>
  if workshop.hill.ramps > 0 {
    <Supply command={:add_ramp} noun="Ramp" spare={workshop.layout.spare(:ramp)}/>
  }
  <div class="edits">
    <IconButton command={:remove}><Icon name={icons.trash_2}/></IconButton>
    <IconButton command={:undo}><Icon name={icons.undo_2}/></IconButton>
    <IconButton command={:redo}><Icon name={icons.redo_2}/></IconButton>
    <IconButton command={:clear}><Icon name={icons.eraser}/></IconButton>
    if workshop.best is not none {
      <IconButton command={:restore}><Icon name={icons.trophy}/></IconButton>
    }
  </div>
  <Button command={:tip} class="primary end"><Icon name={icons.footprints}/></Button>
}

view AfterRoll() {
  <Button command={:replay}><Icon name={icons.snail}/></Button>
  if is_possible(:next_hill) {
    <Button command={:adjust} class="end"><Icon name={icons.hammer}/></Button>
    <Button command={:next_hill} class="primary"><Icon name={icons.mountain}/></Button>
  } else if is_possible(:ask) {
    <Button command={:ask} class="end"><Icon name={icons.lightbulb}/></Button>
    <Button command={:adjust} class="primary"><Icon name={icons.hammer}/></Button>
  } else {
    <Button command={:adjust} class="primary end"><Icon name={icons.hammer}/></Button>
  }
}

view ReplayControls() {
  live is_paused = playback.phase == :paused

  <IconButton command={if @is_paused { :play } else { :pause }}>
    <Icon name={if @is_paused { icons.play } else { icons.pause }}/>
  </IconButton>
  <Timeline/>
  <IconButton command={:skip}><Icon name={icons.skip_forward}/></IconButton>
  <Button command={:adjust}><Icon name={icons.hammer}/></Button>
}

view Supply(command: Command, noun: Str, spare: Int) {
  <button
    aria-label={command.label}
    disabled={not is_possible(command)}
    on.click={perform(command)}
  >
    <Icon name={icons.plus}/>{noun}<span class="spare">"{spare} left"</span>
  </button>
}

pub view Button(command: Command, children: view(), ...button) {
  <button disabled={not is_possible(command)} on.click={perform(command)} ...>
    children(){command.label}
  </button>
}

pub view IconButton(command: Command, children: view()) {
  <button
    class="ghost icon"
    aria-label={command.label}
    data-tip={command.label}
    disabled={not is_possible(command)}
    on.click={perform(command)}
  >
    children()
  </button>
}
