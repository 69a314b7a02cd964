import icons { Icon }
import widgets/dialog
import widgets/shortcuts
import ../commands { Command }
import ../keyboard

pub view Help() {
  var is_open = false

  <button
    class="ghost icon"
    aria-label="How to play"
    data-tip="How to play"
    on.click={@is_open = true}
  >
    <Icon name={icons.circle_question_mark}/>
  </button>
  if @is_open {
    <dialog.Dialog class="help" aria-label="How to play" on.close={@is_open = false}>
      <h2 tabindex="-1" autofocus>"Let the hill do the work"</h2>
      <div class="columns">
        <Instructions/><shortcuts.Sheet commands={keyboard.shortcuts_for(Command.all)}/>
      </div>
      <footer>
        <button class="primary" on.click={@is_open = false}>"Back to the hill"</button>
      </footer>
    </dialog.Dialog>
  }
}

view Instructions() {
  <div class="stack">
    <p>
      <strong>"Get the block to the mill. "</strong>
      "Your score is what it weighs when it arrives. Deep cuts roll better, and shallow ones leave more stone."
    </p>
    <p>
      <strong>"Set chisels "</strong>
      "by clicking above the slope, and drag them about. Each chisel cuts once in a roll, and is then knocked aside. The deeper it sits under a corner’s arc, the more it takes."
    </p>
    <p>
      <strong>"The chisel button aims for you. "</strong>
      "The mason sets it where he expects it to get the stone furthest, though he can’t see the last stretch."
    </p>
    <p>
      <strong>"Lay ramps "</strong>
      "over ditches and hollows. Drag one by its middle or by either end."
    </p>
    <p>
      <strong>"Work from the top down. "</strong>
      "Each cut shifts the stone’s balance, and so every tumble after it. A chisel’s number says which cut it makes."
    </p>
    <p>
      <strong>"If it sticks, ask the miller. "</strong>
      "He sees all the way to the mill, and has a plan that will get the stone there, though seldom the best one. He shows a step at a time, and nothing changes until you choose “Do it”. Any change of your own ends his plan. A stone that he helped with scores as any other."
    </p>
    <p>
      <strong>"Changing hill forgets Undo. "</strong>
      "Each hill keeps its layout as you left it, and your best one."
    </p>
    <p>
      <strong>"For fine work, "</strong>
      "scroll or pinch to zoom. The arrow keys nudge the selected piece, ten times as far with Shift. Up and Down lengthen and shorten a ramp. With no piece selected, Tab to the hillside, and pan with the arrows or zoom with + and −."
    </p>
  </div>
}
