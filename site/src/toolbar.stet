// The scoreboard and the controls, under the town or beside it.
import icons { Icon }
import widgets/dialog
import ./clock { Pace }
import ./game
import ./help { Help }
import ./records { Record }
import ./records_dialog { RecordsDialog }
import ./scoreboard { Scoreboard }
import ./travel
import ./world { lowest_fire }

pub view Toolbar() {
  var shows_help = false
  var shows_records = false

  action open_record(record: Record) {
    skip if running

    if not await may_leave() { return }
    travel.open_record(record)
    @shows_records = false
  }

  <footer class="toolbar">
    <Scoreboard/>
    <Tools/>
    <Fire/>
    <Paces/>
    <button data-tip="The keeper lays the next circuit for you" on.click={game.ask_keeper()}>
      "Ask the keeper"
    </button>
    <div class="group">
      <IconButton
        label="Follow a parcel"
        icon={icons.locate_fixed}
        aria-pressed={game.world.followed is not none}
        on.click={game.toggle_following()}
      />
      <IconButton label="Records" icon={icons.trophy} on.click={@shows_records = true}/>
      <IconButton label="Next town" icon={icons.map} on.click={move_on()}/>
      <IconButton
        label="How it works"
        icon={icons.circle_question_mark}
        on.click={@shows_help = true}
      />
    </div>
  </footer>
  if @shows_records {
    <RecordsDialog on.choose={open_record(value)} on.close={@shows_records = false}/>
  }
  if @shows_help { <Help on.close={@shows_help = false}/> }
}

view Tools() {
  (tool, history) = (game.workshop.tool, game.workshop.history)

  <div class="segmented" role="group" aria-label="Tool">
    <button aria-pressed={tool == :lay} on.click={game.pick_up(:lay)}>
      <Icon name={icons.pencil}/>"Lay pipe"
    </button>
    <button aria-pressed={tool == :remove} on.click={game.pick_up(:remove)}>
      <Icon name={icons.eraser}/>"Remove"
    </button>
  </div>
  <div class="group">
    <IconButton
      label="Undo"
      icon={icons.undo_2}
      disabled={not history.can_undo()}
      on.click={game.undo()}
    />
    <IconButton
      label="Redo"
      icon={icons.redo_2}
      disabled={not history.can_redo()}
      on.click={game.redo()}
    />
    <IconButton label="Remove all pipes" icon={icons.trash_2} on.click={game.clear()}/>
  </div>
}

view Fire() {
  <label class="fire">
    <span>"Fire {game.world.fire}°"</span>
    <input
      type="range"
      aria-label="Fire"
      min={lowest_fire}
      max="100"
      value={Int(game.world.fire)}
      on.input={game.stoke(value)}
    />
  </label>
}

view Paces() {
  <div class="segmented" role="group" aria-label="Pace">
    for pace in Pace.all {
      <button
        aria-label={pace.label}
        data-tip={pace.label}
        aria-pressed={clock.pace == pace}
        on.click={clock.set_pace(pace)}
      >
        <Icon name={icon_of(pace)}/>
      </button>
    }
  </div>
}

view IconButton(label: Str, icon: icons.Drawing, ...button) {
  <button class="ghost icon" aria-label={label} data-tip={label} ...><Icon name={icon}/></button>
}

table icon_of(pace: Pace) -> icons.Drawing {
  :paused => icons.pause
  :normal => icons.play
  :fast   => icons.fast_forward
}

action move_on() {
  skip if running

  if await may_leave() { travel.next_town() }
}

// Undo can't bring a town back, so anyone who has worked on this one is asked first.
fn may_leave() -> Bool {
  has_work = game.workshop.has_work(game.world)
  not has_work or await dialog.confirm("Leave this town and its pipes?", accept: "Leave")
}
