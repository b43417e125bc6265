// Recognizes a cause as weather or a holiday, by the common English words for them.
import ./input

const weather_and_holiday_words: List<Text> = [
  "weather", "rain", "downpour", "drizzle", "drizzling", "shower", "precipitation", "snow", "sleet",
  "hail", "blizzard", "frost", "freezing", "ice", "iced", "icing", "icy", "heatwave", "fog",
  "foggy", "mist", "visibility", "wind", "gust", "gale", "squall", "swell", "wave", "seas", "storm",
  "sandstorm", "duststorm", "thunder", "lightning", "hurricane", "typhoon", "cyclone", "tornado",
  "monsoon", "holiday", "weekend", "saturday", "sunday", "christmas", "easter",
]

const endings: List<Text> = ["", "s", "y", "ed", "ing", "fall", "falls", "storm", "storms", "bound"]
const look_alikes: List<Text> = ["winding", "swelling"]

// Takes the cause's comparison key.
pub fn is_weather_or_holiday(key: Str) -> Bool {
  // The claim on Causes calls this, and so relies on it to return.
  claim never panics
  claim terminates

  input.plain_words(key).any(word => {
    not look_alikes.has(word) and weather_and_holiday_words.any(known => {
      word.strip_prefix(known) is some(ending) and endings.has(ending)
    })
  })
}
