import ./clouds { Cloud }

pub fn cloud(name: Str) -> Cloud { clouds.parse(name) else panic("not a cloud's name") }

// Reads a list such as "F7 A2".
pub fn cards(names: Str) -> List<Cloud> { names.words().map(name => cloud(name)) }

pub fn names_of(list: [Cloud]) -> Text { list.map(one => "{one}").join(" ") }
