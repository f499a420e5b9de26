// Coming to a town: the one that the page opens on, the next one, or a record's.
import widgets/toasts
import ./game
import ./keepsake { Keepsake }
import ./keys
import ./pointer
import ./records { Record }
import ./stored_records
import ./stored_town
import ./viewport
import ./workshop { Workshop }
import ./world { World }

// Whether the page opened on the town that an earlier visit left.
var was_reopened = stored_town.held(game.world)

// A kept town and a record's come with their shape, while a new town takes the canvas's.
var came_with_shape = @was_reopened

task tell_of_damage {
  if not @was_reopened and not stored_town.is_empty() {
    toasts.show("The kept town couldn't be opened.", kind: :warning)
  }
}

task read_records {
  stored_records.read_all()
  stored_records.read_town(game.world.town.id())
}

// This is called once, just before the first frame is drawn. A new town is wide until then, so it's
// built again if the canvas turns out to be tall, unless someone has already begun on it.
pub fn settle_first_town() {
  if @came_with_shape { return }
  has_begun = game.workshop.has_work(game.world) or game.world.trial is not none

  // To the player it's still the same town, so every control stays as they've set it.
  if viewport.shape() == :tall and not has_begun {
    arrive_in(game.world.reshaped(:tall), game.workshop)
  }

  // A hidden tab gets here late, and the player may have begun in another since it was opened.
  if not stored_town.has_another_tabs_town() { stored_town.keep(Keepsake.of(game.world)) }
}

pub fn next_town() {
  start_afresh(World(game.world.town.seed +% 1, viewport.shape()))
  @came_with_shape = false
}

pub fn open_record(record: Record) {
  start_afresh(record.town.open() else panic("a record's pipes were laid in its town"))
  @came_with_shape = true
}

// The player gets a new workshop and sees the whole town, which is kept at once.
fn start_afresh(take world: World) {
  arrive_in(world, Workshop())
  viewport.show_all()
  stored_town.keep(Keepsake.of(game.world))
}

// Replaces the town, forgets what pointed into the old one, and looks up the new one's best.
fn arrive_in(take world: World, take workshop: Workshop) {
  game.replace_town(world, workshop)
  pointer.forget_tap()
  keys.reset_cursor()
  stored_records.read_town(game.world.town.id())
}
