// The row of controls under the town.
import icons { Icon }
import ./game

pub view Toolbar() {
  <footer class="toolbar">
    <div class="segmented" role="group" aria-label="Tool">
      <button aria-pressed={game.workshop.tool == :lay} on.click={game.pick_up(:lay)}>
        <Icon name={icons.pencil}/>"Lay pipe"
      </button>
      <button aria-pressed={game.workshop.tool == :remove} on.click={game.pick_up(:remove)}>
        <Icon name={icons.eraser}/>"Remove"
      </button>
    </div>
    <div class="group">
      <IconButton
        label="Undo"
        icon={icons.undo_2}
        disabled={not game.workshop.history.can_undo()}
        on.click={game.undo()}
      />
      <IconButton
        label="Redo"
        icon={icons.redo_2}
        disabled={not game.workshop.history.can_redo()}
        on.click={game.redo()}
      />
      <IconButton label="Remove all pipes" icon={icons.trash_2} on.click={game.clear()}/>
    </div>
    <button data-tip="The keeper lays the next circuit for you" on.click={game.ask_keeper()}>
      "Ask the keeper"
    </button>
  </footer>
}

view IconButton(label: Str, icon: icons.Drawing, ...button) {
  <button class="ghost icon" aria-label={label} data-tip={label} ...><Icon name={icon}/></button>
}
