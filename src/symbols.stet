// The symbols for houses and refuges, on the maps and on the poster. Each is centered on 0,0.
import markup
import ./flood { river_reaches }
import ./grid { number_of }
import ./houses { Forecast, Outlook, is_true_at }
import ./lettering { size_to_fit }
import ./palette
import ./plain { Height }
import ./walking { can_walk }

// What has happened to a house, and how its symbol shows that.
pub table Plight | color: Str        | ink: Str      | label: Str {
  safe           | palette.white     | palette.ink   | "House with a dry path"
  cut_off        | "#ff9d2e"         | palette.ink   | "House with no dry path"
  floor_wet      | palette.wet_floor | palette.white | "House with a wet floor"
}

pub fn plight_of(outlook: Outlook, level: Height) -> Plight {
  if outlook.is_floor_wet(level) {
    :floor_wet
  } else if outlook.has_path(level) {
    :safe
  } else {
    :cut_off
  }
}

// A house's symbol tells the truth about the water, as the key words it.
pub proof fn plights_are_true(forecast: Forecast, outlook: Outlook, level: Height) {
  spec flood = forecast.flood
  spec cell = number_of(flood.grid, outlook.house.place)
  spec is_wet = level > outlook.house.floor
    and river_reaches(flood.grid, flood.surface, flood.river, cell, level)
  spec has_way = can_walk(flood, forecast.plain, forecast.refuges, cell, level)

  require is_true_at(outlook, forecast.plain, flood, forecast.refuges, level)

  claim match plight_of(outlook, level) {
    :floor_wet => is_wet
    :safe => not is_wet and has_way
    :cut_off => not is_wet and not has_way
  }
}

pub fn house_symbol(plight: Plight, number: Str) -> Html {
  """
    <path d="M-6 6v5M6 6v5M-8 6v-10l8 -6l8 6v10z" fill="{plight.color}" stroke="{palette.ink}" stroke-width="1.3" stroke-linejoin="round"/>
    <text y="3.5" font-size="{size_to_fit(number, 9.5, 18, is_bold: true)}" font-weight="bold" text-anchor="middle" fill="{plight.ink}">{number}</text>
    """
}

pub fn refuge_symbol() -> Html {
  "<circle r='8' fill='#1c7c3c' stroke='{palette.white}' stroke-width='1.5'/><path d='M-4.5 3.5l4.5 -8l4.5 8z' fill='{palette.white}'/>"
}

// A refuge in another color, and crossed out.
pub fn lost_refuge_symbol() -> Html {
  """
    <circle r="9" fill="{palette.lost_refuge}"/><path d="M-5.5 4l5.5 -10l5.5 10z" fill="{palette.white}"/>
    <path d="M-9 9L9 -9" stroke="{palette.lost_refuge}" stroke-width="2.2" stroke-linecap="round"/>
    """
}
