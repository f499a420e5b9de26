// The figures above the town, and the signs on its buildings.
import icons { Icon }
import ./floors { Kind }
import ./game
import ./report { Sign }

pub view Masthead() {
  report = game.report
  returning = if report.returning is some(degrees) { "{degrees}°" } else { "–" }

  <header class="masthead">
    <hgroup>
      <h1>"Warm Floors Across Town"</h1>
      <p>
        <strong>"{report.warm_count()} of {report.signs.size} floors warm"</strong>
        " · "
        <span class="weather">{report.weather}</span>
      </p>
    </hgroup>
    <p class="advice">{report.advice}</p>
    <dl class="books">
      <Figure name="added" label="Heat added" amount={report.added.with_commas()}/>
      <Figure name="held" label="Held" amount={report.held.with_commas()}/>
      <Figure name="delivered" label="Delivered" amount={report.delivered.with_commas()}/>
      <Figure name="lost" label="Lost" amount={report.lost.with_commas()}/>
      <Figure name="unused" label="Returns at" amount={returning}/>
    </dl>
  </header>
}

view Figure(name: Literal, label: Str, amount: Str) {
  <div class={name}><dt>{label}</dt><dd>{amount}</dd></div>
}

pub view Signs() {
  <ul class="signs">
    for sign in game.report.signs {
      <Signboard
        sign={sign}
        is_named={game.report.speaks_of(sign) or game.singled_out.has(sign.name)}
      />
    }
  </ul>
}

// A sign hangs on the northwest corner of its building, clear of the floor.
view Signboard(sign: Sign, is_named: Bool) {
  at = (sign.ground.center - sign.ground.half - game.camera.top_left) / game.camera.size * 100

  <li class={sign.condition.name} style.left="{at.x}%" style.top="{at.y}%">
    <Icon name={icon_of(sign.kind)}/>
    <span class={if is_named { "name" } else { "sr-only" }}>
      "{sign.name}: "
    </span>
    <b>"{sign.degrees}°"</b>
    if sign.condition != :warm { <small>" of {sign.kind.need}°"</small> }
  </li>
}

pub table icon_of(kind: Kind) -> icons.Drawing {
  :steam_room => icons.heater
  :warm_pool  => icons.waves_ladder
  :greenhouse => icons.sprout
}
