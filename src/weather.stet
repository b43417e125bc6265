// Recognizes a cause as weather or a holiday, by the common English words for them.
import ./input

const weather_and_holiday_words: List<Text> = [
  "weather", "rain", "downpour", "drizzle", "drizzling", "shower", "precipitation", "snow", "sleet",
  "hail", "blizzard", "frost", "freezing", "ice", "iced", "icing", "icy", "heatwave", "fog",
  "foggy", "mist", "visibility", "wind", "gust", "gale", "squall", "swell", "wave", "seas", "storm",
  "sandstorm", "duststorm", "thunder", "lightning", "hurricane", "typhoon", "cyclone", "tornado",
  "monsoon", "holiday", "weekend", "saturday", "sunday", "christmas", "easter",
]

const endings: List<Text> = ["", "s", "y", "ed", "ing", "fall", "falls", "storm", "storms", "bound"]
const look_alikes: List<Text> = ["winding", "swelling"]

pub fn is_weather_or_holiday(cause: Str) -> Bool {
  input.plain_words(input.comparison_key(cause)).any(word => {
    not look_alikes.has(word) and weather_and_holiday_words.any(known => {
      word.strip_prefix(known) is some(ending) and endings.has(ending)
    })
  })
}
