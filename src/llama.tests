fn members(text: Str) -> List<Text> {
  group = parse_group(text) else panic("not a group")
  kinds.filter(kind => group.has(kind)).map(kind => "{kind.coat} {kind.load}")
}

expect members("brown") == ["brown salt", "brown wool", "brown maize"]
expect members("salt") == ["brown salt", "white salt", "black salt"]
expect members("wool black/white") == ["white wool", "black wool"]
expect members("all").size == 9
expect parse_group(each("", "/", "pink", "all salt", "not brown")) is none

expect parse_group("black white wool")?.phrase() == "white or black llamas carrying wool"
expect whole_herd.phrase() == "llamas"

test "every group's label reads back as that group" {
  expect groups.size == 49
  for group in groups { expect parse_group(group.label()) == group }
}

test "a kind's group has that kind alone" {
  for kind in kinds {
    expect kinds.filter(other => kind.group().has(other)) == [kind]
  }
}
