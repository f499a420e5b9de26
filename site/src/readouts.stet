// The masthead, with the figures and the weather, and the signs on the town's buildings.
import browser
import icons { Icon }
import shading { Vec2 }
import ./floors { Kind }
import ./game
import ./keys
import ./placards { Extent, Placard }
import ./pointer
import ./report { Sign }
import ./viewport
import ./weather_picker { WeatherPicker }

pub view Masthead() {
  report = game.report
  returning = if report.returning is some(degrees) { "{degrees}°" } else { "–" }

  <header class="masthead">
    <div class="heading">
      <h1>"Warm Floors Across Town"</h1>
      <WeatherPicker/>
      <p>
        <strong>"{report.warm_count()} of {report.signs.size} floors warm"</strong>
        " · "
        <span class="weather">{report.weather}</span>
      </p>
    </div>
    <p class="advice">{report.advice}</p>
    <dl class="books">
      <Figure name="added" label="Heat added" amount={report.added.with_commas()}/>
      <Figure name="held" label="Held" amount={report.held.with_commas()}/>
      <Figure name="delivered" label="Delivered" amount={report.delivered.with_commas()}/>
      <Figure name="lost" label="Lost" amount={report.lost.with_commas()}/>
      <Figure name="unused" label="Returns at" amount={returning}/>
    </dl>
  </header>
}

view Figure(name: Literal, label: Str, amount: Str) {
  <div class={name}><dt>{label}</dt><dd>{amount}</dd></div>
}

// The sizes of the stage, and of each building's sign, as the browser last laid them out.
var stage = Extent {}
var sign_sizes = Map<Text, Extent>()

// The names of the buildings that the pointer, the keys' cursor and the latest tap are on.
live singled_out: List<Text> = [pointer.pointed_at, keys.pointed_at, pointer.tapped].filter_map(
  at => game.world.town.name_at(try at)
)

// Where each sign goes that shows its name, and whose building is in view.
live spots: Map<Text, Placard> = {
  var placed = Map<Text, Placard>()
  for sign in game.report.signs {
    (near, far) =
      (across(sign.ground.center - sign.ground.half), across(sign.ground.center + sign.ground.half))
    is_in_view = near.x < 1 and near.y < 1 and far.x > 0 and far.y > 0
    if not is_named(sign) or not is_in_view { continue }

    // It would rather hang where style.css hangs any other.
    size = @sign_sizes.get(sign.name) else continue
    left = near.x * F32(@stage.width) - F32(size.height) * 0.27
    top = near.y * F32(@stage.height) - F32(size.height) * 0.75
    wanted = Placard {
      left: left.round().to_int_clamped(),
      top: top.round().to_int_clamped(),
      size,
    }

    placed[sign.name] = wanted.fit(@stage, placed.values())
  }

  placed
}

fn is_named(sign: Sign) -> Bool { game.report.speaks_of(sign) or @singled_out.has(sign.name) }

// It runs from (0, 0) to (1, 1) over the stage.
fn across(place: Vec2) -> Vec2 { (place - viewport.camera.top_left) / viewport.camera.size }

// The stage's size is rounded down and a sign's up, so that what seems to fit does.
fn extent_of(element: Element, round: fn(F64) -> F64) -> Extent {
  box = element.get_bounding_client_rect()
  Extent { width: round(box.width).to_int_clamped(), height: round(box.height).to_int_clamped() }
}

// The list has no size of its own, since a GPU in software crawls with so large a layer on the
// canvas.
fn measure_stage(list: HTMLElement) {
  element = list.parent_element else panic("the signs are on the stage")
  ResizeObserver(_ => @stage = extent_of(element, it => it.floor())).observe(element)
}

fn measure_sign(element: HTMLElement, take name: Text) {
  ResizeObserver(_ => @sign_sizes[name] = extent_of(element, it => it.ceil())).observe(element)
}

pub view Signs() {
  <ul class="signs" on.mount={measure_stage(element)}>
    for sign in game.report.signs {
      <Signboard sign={sign}/>
    }
  </ul>
}

// A sign hangs on the northwest corner of its building, clear of the floor.
view Signboard(sign: Sign) {
  at = across(sign.ground.center - sign.ground.half) * 100
  placard = @spots.get(sign.name)

  <li
    class={sign.condition.name}
    class.failed={sign.has_failed}
    data-placed={placard is not none}
    style.left={if placard is some(it) { "{it.left}px" } else { "{at.x}%" }}
    style.top={if placard is some(it) { "{it.top}px" } else { "{at.y}%" }}
    on.mount={measure_sign(element, sign.name)}
  >
    <Icon name={icon_of(sign.kind)}/>
    <span class={if is_named(sign) { "name" } else { "sr-only" }}>
      "{sign.name}: "
    </span>
    <b>"{sign.degrees}°"</b>
    if sign.condition != :warm { <small>" of {sign.kind.need}°"</small> }
    if sign.has_failed {
      <Icon name={icons.snowflake}/><span class="sr-only">", failed"</span>
    }
  </li>
}

pub table icon_of(kind: Kind) -> icons.Drawing {
  :steam_room => icons.heater
  :warm_pool  => icons.waves_ladder
  :greenhouse => icons.sprout
}
