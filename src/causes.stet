// The causes of stoppage that the terms list, and how each is excused.
import ./input { Problem }
import ./laytime { Excuse }
import ./weather { is_weather_or_holiday }

data Cause { printed_name: Text, excuse: Excuse }

// A cause is kept under its comparison key, so it's found however it's written.
pub type Causes { by_key: Map<Text, Cause> }
  claim every key, cause in @by_key {
    not (cause.excuse is :throughout and is_weather_or_holiday(key))
  }

pub fn Causes.new() -> Causes { Causes { by_key: Map() } }

// Adds each of a list such as "rain, fog".
pub fn Causes.add_list(edit self, list: Str, excuse: Excuse) {
  for written in list.split(',') {
    (key, name) = (input.comparison_key(written), input.printed_name(written))
    if name.is_empty() { fail Problem { message: "the list has an empty cause" } }
    if @by_key.has(key) { fail Problem { message: "'{name}' is listed twice" } }
    if excuse is :throughout and is_weather_or_holiday(key) {
      fail Problem {
        message: "'{name}' can only be excused in laytime: weather and holidays count on demurrage",
      }
    }

    @by_key[key] = Cause { printed_name: name, excuse }
  }
}

// Returns the cause as the terms spell it, or none if they don't list it.
pub fn Causes.printed_name(self, written: Str) -> Text? {
  @by_key.get(input.comparison_key(written))?.printed_name
}

pub spec fn Causes.lists(self, key: Text, excuse: Excuse) -> Bool {
  @by_key.get(key) is some(cause) and cause.excuse == excuse
}

pub fn Causes.excuse_for(self, written: Str) -> Excuse? {
  // The log's claims rest on this, so it must always return, with just what the terms listed.
  claim never panics
  claim terminates
  claim every excuse: Excuse {
    (result == excuse) == @lists(input.comparison_key(written), excuse)
  }

  // No cause that's recognized as weather or a holiday can stop the clock on demurrage.
  claim if result == :throughout { not is_weather_or_holiday(input.comparison_key(written)) }

  @by_key.get(input.comparison_key(written))?.excuse
}
