fn first_days(seed: u64, names: Str?) -> Text {
  choice = names.map(text => Choice.read(text) else panic("not a list of weathers"))
  List.filled_by(5, at => on_day(at + 1, seed, choice).name).join(" ")
}

test first_days {
  13, none                   => "calm gale fog downpour gale"
  2, none                    => "calm fog downpour gale fog"
  0, none                    => "calm downpour gale fog downpour"
  18446744073709551615, none => "calm downpour gale fog downpour"
  13, "downpour"             => "downpour downpour downpour downpour downpour"
  13, "fog,gale"             => "fog gale fog gale fog"
  13, "Fog,gale,FOG,calm"    => "fog gale fog calm fog"
}

expect on_day(Int.max_value(), u64.max_value(), none) == :fog

test "an empty or unknown name spoils the list" {
  text = each("", ",", "fog,", ",fog", "fog,,gale", "fog,hail", "fog, gale", "fog gale", "fo", "1")
  expect Choice.read(text) is none
}
