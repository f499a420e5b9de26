// The town that's being played, and all that a player can do to it.
import widgets/toasts
import ./clock
import ./floors { Degrees }
import ./grid { Cell }
import ./keepsake { Keepsake }
import ./report { Report }
import ./stored_town
import ./verdicts
import ./weather { WeatherChoice }
import ./workshop { Tool, Workshop }
import ./world { World }

// Figures that changed at every frame couldn't be read.
const seconds_between_reports = 0.25

pub var world = stored_town.reopen() else World(1)
pub var workshop = Workshop()

pub var report = Report.of(@world)
var report_age = 0.0

// The town as of its latest change. A deed that went around `change_town` would break this.
var latest = Keepsake.of(@world)
tested claim @latest == Keepsake.of(@world)

pub fn advance(seconds: F64) {
  clock.advance(seconds, () => step())
  @report_age += seconds
  if @report_age >= seconds_between_reports { renew_report() }
}

// Undo can't bring the old town back. It's for travel.stet, which also keeps the new one.
pub fn replace_town(take next: World, take tools: Workshop) {
  (@world, @workshop) = (next, tools)
  @latest = Keepsake.of(@world)
  cancel()
  renew_report()
}

pub fn pick_up(tool: Tool) { @workshop.pick_up(tool) }

pub fn press(at: Cell) { @workshop.press(@world, at) }

pub fn move(to: Cell) { @workshop.move(@world, to) }

// `hint` is for someone who lets go without having moved.
pub fn release(hint: Str) {
  change_town(() => match @workshop.release(edit @world) {
    :done => {}
    :tapped => toasts.show(hint, duration: 2s)
    :no_way_home => toasts.show("There's no room to close that circuit.", kind: :warning)
  })
}

pub fn cancel() { @workshop.cancel() }

pub fn undo() { change_town(() => @workshop.undo(edit @world)) }

pub fn redo() { change_town(() => @workshop.redo(edit @world)) }

pub fn clear() { change_town(() => @workshop.clear(edit @world)) }

pub fn ask_keeper() {
  change_town(() => {
    if not @workshop.ask_keeper(edit @world) { toasts.show("The keeper has nothing to add.") }
  })
}

pub fn stoke(degrees: Int) {
  fire = Degrees.of(degrees) else return
  change_town(() => @world.stoke(fire))
}

pub fn choose_weather(choice: WeatherChoice) {
  tell_if_trial_ends(() => @world.choose_weather(choice))
  renew_report()
}

// Begins to follow the next parcel that will leave the furnace, or stops following.
pub fn toggle_following() {
  @world.followed = if @world.followed is none { @world.works.next_waiting() else 0 } else { none }
}

// A second press would throw away the trial that's going, so it does nothing.
pub fn face_blizzard() {
  if @world.trial is not none { return }
  cancel()
  @world.face_blizzard()
  clock.resume()
  renew_report()
}

pub fn give_up() { tell_if_trial_ends(() => @world.give_up()) }

fn step() {
  verdict = @world.step() else return
  verdicts.announce(verdict)
  renew_report()
}

// Does something that may change the pipes or the fire. A deed that changes nothing isn't kept, or
// it would undo another tab's work.
fn change_town(deed: fn()) {
  tell_if_trial_ends(() => {
    deed()
    now = Keepsake.of(@world)
    if replace(edit @latest, now) != now { stored_town.keep(now) }
  })
}

// It's the world that decides whether a deed calls its trial off.
fn tell_if_trial_ends(deed: fn()) {
  was_on_trial = @world.trial is not none
  deed()
  if was_on_trial and @world.trial is none {
    toasts.show("The trial was called off.")
    renew_report()
  }
}

fn renew_report() { (@report, @report_age) = (Report.of(@world), 0.0) }
