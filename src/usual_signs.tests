import ./samples { rough_scene }
import ./station_file

fn symbols_of(lines: Str) -> List<Symbol> {
  places = "floor G\noutside Street\noutside Shop\ninside Hall\nfloor B1\ninside Platform"
  station = station_file.parse("station S\n{places}\njourney Street -> Hall\n{lines}")
  of_link(rough_scene(station), 0).map(sign => sign.symbol)
}

expect symbols_of("passage Street - Shop") == []
expect symbols_of("passage Street - Hall") == [:gate]
expect symbols_of("gate Street - Hall") == [:gate]
expect symbols_of("turnstile Street - Hall") == [:turnstile]
expect symbols_of("escalator Hall -> Platform") == [:escalator]
expect symbols_of("passage P: Street - Shop\nclosed P") == [:closed]
expect symbols_of("stairs Street - Platform") == [:stairs, :gate]
expect symbols_of("stairs Street - Hall") == [:stairs, :gate]
expect symbols_of("elevator Hall - Platform") == [:elevator, :elevator]
expect symbols_of("elevator Street - Platform") == [:elevator, :elevator, :gate]
