// The control that chooses the weather.
import icons { Icon }
import widgets/menus
import ./game
import ./weather { WeatherChoice }

// It's a menu and not a select, which would keep the page's shortcuts for itself once it had the
// focus.
pub view WeatherPicker() {
  chosen = game.world.weather_choice

  <menus.Menu class="weather-picker" aria-label="Weather" aria-describedby="chosen-weather">
    view label() {
      <small>"Weather"</small>
      <Icon name={icon_of(chosen)}/>
      <span id="chosen-weather">{chosen.label}</span>
      <Icon name={icons.chevron_down}/>
    }
    for choice in WeatherChoice.all {
      <menus.RadioItem checked={choice == chosen} on.click={game.choose_weather(choice)}>
        <Icon name={icon_of(choice)}/>{choice.label}
      </menus.RadioItem>
    }
  </menus.Menu>
}

table icon_of(choice: WeatherChoice) -> icons.Drawing {
  :as_it_comes => icons.cloud_sun
  :noon        => icons.sun
  :night       => icons.moon
  :blizzard    => icons.snowflake
}
