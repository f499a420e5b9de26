// The page's state, and all that a person can do to it.
import shading { Vec2 }
import extra/gestures { Motion }
import widgets/toasts
import ./clock
import ./cupboard
import ./floors { Degrees }
import ./grid { Cell, cell }
import ./keepsake { Keepsake }
import ./lens { Lens }
import ./places
import ./records { Record }
import ./report { Report }
import ./shelf
import ./verdicts
import ./weather { WeatherChoice }
import ./workshop { Tool, Workshop }
import ./world { World }

// Figures that changed at every frame couldn't be read.
const seconds_between_reports = 0.25

// The town that an earlier visit or a record left, as it was opened. It's none once the player has
// moved on to a new one.
var reopened = cupboard.take_out()

pub var world = @reopened else World(1)
pub var workshop = Workshop()
pub var report = Report.of(@world)

pub var lens = Lens {}
pub live camera = @lens.camera(@world.town.bounds)

var has_been_sized = false

// The town as of its latest change. A handler that changed it and didn't keep it would break this.
var latest = Keepsake.of(@world)
tested claim @latest == Keepsake.of(@world)

// Where the keys last put the cursor. They go on from here when the draft has none.
var key_cursor = @world.town.furnace.middle()

// Where the pointer is on the canvas. The draft's cursor won't do, since each deed drops it, and
// the view can move under a pointer that's still.
var pointer_across: Vec2? = none

// The cell of a building that was tapped, if that was the latest touch.
var tapped: Cell? = none

// The names of the buildings that the pointer, the keys' cursor and the latest tap are on.
pub live singled_out: List<Text> = {
  by_keys = if @workshop.draft.cursor == @key_cursor { some(@key_cursor) } else { none }
  [@pointer_across.map(cell_under), by_keys, @tapped].filter_map(at => @world.town.name_at(try at))
}

var report_age = 0.0

task tell_of_damage {
  if @reopened is none and not cupboard.is_empty() {
    toasts.show("The kept town couldn't be opened.", kind: :warning)
  }
}

task read_records {
  shelf.catch_up()
  shelf.catch_up(@world.town.id())
}

// Does something that may change the pipes or the fire. A deed that changes nothing isn't kept, or
// it would undo another tab's work.
fn change_town(deed: fn()) {
  tell_if_trial_ends(() => {
    deed()
    now = Keepsake.of(@world)
    if replace(edit @latest, now) != now { cupboard.put_away(now) }
  })
}

// It's the world that decides whether a deed calls its trial off.
fn tell_if_trial_ends(deed: fn()) {
  was_on_trial = @world.trial is not none
  deed()
  if was_on_trial and @world.trial is none {
    toasts.show("The trial was called off.")
    renew_report()
  }
}

fn renew_report() { (@report, @report_age) = (Report.of(@world), 0.0) }

pub fn advance(seconds: F64) {
  clock.advance(seconds, () => step())
  @report_age += seconds
  if @report_age >= seconds_between_reports { renew_report() }
}

fn step() {
  verdict = @world.step() else return
  verdicts.announce(verdict)
  renew_report()
}

// A second press would throw away the trial that's going, so it does nothing.
pub fn face_blizzard() {
  if @world.trial is not none { return }
  cancel()
  @world.face_blizzard()
  clock.resume()
  renew_report()
}

pub fn give_up() { tell_if_trial_ends(() => @world.give_up()) }

// The first town is built again if the window turns out to be tall, unless someone has already
// begun on it. After that it's left alone, so that turning a phone doesn't lose anyone's pipes. A
// town that was kept already has its shape.
pub fn resize(width: Int, height: Int) {
  @lens.aspect = F32(max(width, 1)) / F32(max(height, 1))
  if replace(edit @has_been_sized, true) or @reopened is not none { return }
  has_begun = @workshop.has_work(@world) or @world.trial is not none

  // To the player it's still the same town, so every control stays as they've set it.
  if height > width and not has_begun { move_to(@world.reshaped(:tall)) }

  // A hidden tab gets here late, and the player may have begun in another since it was opened.
  @latest = Keepsake.of(@world)
  if not cupboard.has_another_tabs_town() { cupboard.put_away(@latest) }
}

pub fn move_view(motion: Motion, width: F64, height: F64) { @lens.follow(motion, width, height) }

pub fn magnify(scale: F64) { @lens.magnify(scale) }

pub fn next_town() {
  begin_on(World(@world.town.seed +% 1, if @lens.aspect < 1 { :tall } else { :wide }))
  @latest = Keepsake.of(@world)
  cupboard.put_away(@latest)
}

pub fn open_record(record: Record) {
  begin_on(record.town.open() else panic("a record's pipes were laid in its town"))
  (@reopened, @latest) = (@world, Keepsake.of(@world))
  cupboard.put_away(@latest)
}

fn begin_on(take next: World) {
  move_to(next)
  @workshop = Workshop()
  @lens.magnify(0)
}

fn move_to(take next: World) {
  @world = next
  @reopened = none
  @tapped = none
  @workshop.cancel()
  @key_cursor = @world.town.furnace.middle()
  shelf.catch_up(@world.town.id())
  renew_report()
}

// Begins to follow the next parcel that will leave the furnace, or stops following.
pub fn toggle_following() {
  @world.followed = if @world.followed is none { @world.works.next_waiting() else 0 } else { none }
}

pub fn stoke(degrees: Int) {
  fire = Degrees.of(degrees) else return
  change_town(() => @world.stoke(fire))
}

pub fn choose_weather(choice: WeatherChoice) {
  tell_if_trial_ends(() => @world.choose_weather(choice))
  renew_report()
}

// Here and below, `across` runs from (0, 0) to (1, 1) over the canvas.
fn cell_under(across: Vec2) -> Cell {
  places.cell_under(@lens.place_at(@world.town.bounds, across))
}

pub fn point_at(across: Vec2?) { @pointer_across = across }

pub fn press(across: Vec2) { @workshop.press(@world, cell_under(across)) }

pub fn move(across: Vec2) { @workshop.move(@world, cell_under(across)) }

// A tap on a building only asks for its name, whichever tool is in hand. So it changes no pipe if
// the finger slips on or off the building, and gets no hint, since a few of those would cover the
// town.
pub fn tap(pressed: Vec2, lifted: Vec2) {
  @tapped = [lifted, pressed].map(cell_under).first_where(at => @world.town.name_at(at) is not none)
  if @tapped is not none { cancel() }
}

pub fn forget_tap() { @tapped = none }

// `hint` is for someone who lets go without having moved.
pub fn release(hint: Str) {
  change_town(() => match @workshop.release(edit @world) {
    :done => {}
    :tapped => toasts.show(hint, duration: 2s)
    :no_way_home => toasts.show("There's no room to close that circuit.", kind: :warning)
  })
}

// Moves the cursor by whole cells, as far as the town's wall, and has the view follow it.
pub fn step_cursor(east: Int, south: Int) {
  bounds = @world.town.bounds
  if @workshop.draft.cursor is some(at) and bounds.has(at) { @key_cursor = at }
  next = cell(@key_cursor.x + east, @key_cursor.y + south)
  if bounds.has(next) { @key_cursor = next }
  @workshop.move(@world, @key_cursor)
  @lens.bring_into_view(bounds, places.center_of(@key_cursor))
}

// Puts the tool down at the cursor, or lets go if it's down already.
pub fn toggle_press() {
  step_cursor(0, 0)
  if @workshop.is_pressed {
    release("Move with the arrow keys before you let go.")
    step_cursor(0, 0)
  } else {
    @workshop.press(@world, @key_cursor)
  }
}

pub fn cancel() { @workshop.cancel() }

pub fn pick_up(tool: Tool) { @workshop.pick_up(tool) }

pub fn undo() { change_town(() => @workshop.undo(edit @world)) }

pub fn redo() { change_town(() => @workshop.redo(edit @world)) }

pub fn clear() { change_town(() => @workshop.clear(edit @world)) }

pub fn ask_keeper() {
  change_town(() => {
    if not @workshop.ask_keeper(edit @world) { toasts.show("The keeper has nothing to add.") }
  })
}
