// Gives each cause as it's printed, with its excuse, in the terms' order.
pub fn all_of(causes: Causes) -> List<(Text, Excuse)> {
  causes.by_key.map((_, cause) => (cause.printed_name, cause.excuse))
}

test "a cause is found however it's written, and has the name that the terms gave it" {
  var causes = Causes.new()
  causes.add_list("Arıza, no  trucks", :not_excused)
  expect causes.printed_name(" ARİZA") == "arıza" and causes.excuse_for("ariza") == :not_excused
  expect causes.printed_name("trucks") is none and causes.excuse_for("") is none
}
