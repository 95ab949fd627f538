// The kinds of llama, and the groups of them that a cord can total.

pub type Coat = brown | white | black
pub type Load = salt | wool | maize
pub data Kind { coat: Coat, load: Load }

pub const kinds: List<Kind> = Coat.all.flat_map(coat => Load.all.map(load => Kind { coat, load }))

// The llamas that have one of the chosen coats and one of the chosen loads. Each array is in the
// order of its variant's cases.
pub data Group { coats: [Bool; 3], loads: [Bool; 3] }

const any_of_three: [Bool; 3] = [true, true, true]
pub const whole_herd = Group { coats: any_of_three, loads: any_of_three }

pub fn Group.has(self, kind: Kind) -> Bool { @coats[Int(kind.coat)] and @loads[Int(kind.load)] }

fn only(position: Int) -> [Bool; 3] { [position == 0, position == 1, position == 2] }

pub fn Coat.group(self) -> Group { Group { ..whole_herd, coats: only(Int(self)) } }
pub fn Load.group(self) -> Group { Group { ..whole_herd, loads: only(Int(self)) } }
pub fn Kind.group(self) -> Group { Group { coats: only(Int(@coat)), loads: only(Int(@load)) } }

// Every group that has a llama in it.
pub const groups: List<Group> = list_groups()

fn list_groups() -> List<Group> {
  var choices = List<[Bool; 3]>()
  for bits in 1..8 {
    choices.push([(bits & 1) != 0, (bits & 2) != 0, (bits & 4) != 0])
  }

  choices.flat_map(coats => choices.map(loads => Group { coats, loads }))
}

// Reads "all", or coats and loads in any order, as in "brown salt" or "white/black wool".
pub fn parse_group(text: Str) -> Group? {
  spaced = text.replace("/", " ")
  words = spaced.words().list()
  if words is ["all"] { return whole_herd }
  if words.is_empty() { return none }

  var coats = [false; 3], loads = [false; 3]
  for word in words {
    if Coat.from_name(word) is some(coat) {
      coats[Int(coat)] = true
    } else {
      loads[Int(try Load.from_name(word))] = true
    }
  }

  Group {
    coats: if coats.has(true) { coats } else { any_of_three },
    loads: if loads.has(true) { loads } else { any_of_three },
  }
}

fn Group.coat_names(self) -> List<Text> {
  Coat.all.filter(coat => @coats[Int(coat)]).map(coat => "{coat}")
}

fn Group.load_names(self) -> List<Text> {
  Load.all.filter(load => @loads[Int(load)]).map(load => "{load}")
}

// The group as a player would type it.
pub fn Group.label(self) -> Text {
  var parts = List<Text>()
  if @coats != any_of_three { parts.push(@coat_names().join("/")) }
  if @loads != any_of_three { parts.push(@load_names().join("/")) }
  if parts.is_empty() { "all" } else { parts.join(" ") }
}

// The group as it's spoken of, as in "white or black llamas carrying wool".
pub fn Group.phrase(self) -> Text {
  coats = if @coats == any_of_three { "" } else { "{@coat_names().join(" or ")} " }
  loads = if @loads == any_of_three { "" } else { " carrying {@load_names().join(" or ")}" }
  "{coats}llamas{loads}"
}
