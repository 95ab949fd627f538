// What a player can type, and how a line is read.
import unicode
import ./game { CordName }
import ./journey { PartySize, Seed, Sort }
import ./llama { Group }
import ./road { Tally, Trail }

pub type TableName = Text where is_table_name(it)

fn is_table_name(name: Str) -> Bool {
  1 <= name.size <= 32 and name.bytes.all(byte => byte is 'a'..='z' | '0'..='9' | '-')
}

// A command that changes the game.
pub type Move =
  | cord(name: CordName, group: Group)
  | ready
  | reveal_cords(names: List<CordName>)
  | pass
  | answer(count: Size)
  | again(sort: Sort?, seed: Seed?)

pub type Command =
  | new(sort: Sort, name: TableName, counters: PartySize, seed: Seed?)
  | tables
  | join(name: TableName, station: Trail?)
  | look
  | check(wanted: Tally?)
  | recap
  | play(Move)
  | say(message: Text)
  | call(station: Trail)
  | call_from_outside(name: TableName, station: Trail)
  | leave
  | rules
  | help
  | quit

pub const time_to_answer = 60s  // how long a call gives its player

// Each form of command, in the order that `help` lists them. Its usage begins with the word that's
// typed, which two forms may share.
pub table Verb      | usage: Str                    | purpose: Str {
  new               | "new TABLE COUNTERS [SEED]"   | "start a table for 3 to 5 counters"
  audit             | "audit TABLE COUNTERS [SEED]" | "start a harder game for 3 to 5 counters"
  tables            | "tables"                      | "list the tables that have an empty station"
  join              | "join TABLE [STATION]"        | "take an empty station at a table"
  look              | "look"                        | "see the road and the cords"
  cord              | "cord NUMBER GROUP"           | "choose what one of your cords will total"
  check             | "check [TRAIL GROUP]"         | "see what the cords chosen so far would settle"
  ready             | "ready"                       | "let the caravan come, once everyone is ready"
  reveal            | "reveal NUMBER..."            | "show cords to the inspector, on your turn"
  pass              | "pass"                        | "end your turn without showing any"
  answer            | "answer COUNT"                | "answer for the whole table, on your turn"
  recap             | "recap"                       | "see the finished questions and the points"
  again             | "again [audit|plain] [SEED]"  | "start a new road, once the game is over"
  say               | "say MESSAGE"                 | "talk to your table"
  call              | "call STATION"                | "give a silent player {time_to_answer.seconds()} seconds to answer"
  call_from_outside | "call TABLE STATION"          | "call a player when you aren't at a table"
  leave             | "leave"                       | "give up your station"
  rules             | "rules"                       | "learn how to play"
  help              | "help"                        | "list these commands"
  quit              | "quit"                        | "disconnect"
}

// The first form of each word. `parse_arguments` tells it from any other by what follows.
const verbs: Map<Text, Verb> =
  Map.of(Verb.all.reversed(), verb => ("{verb.usage.cut(' ').0}", verb))

pub type BadLine = not_text | unknown_verb | bad_table_name | bad_group | misused(Verb)

pub fn BadLine.advice(self) -> Text {
  match self {
    :not_text => "Send plain UTF-8 text, with no control characters."
    :unknown_verb => "That isn't a command. Type help to list them."
    :bad_table_name => "A table's name is 1 to 32 letters, digits or hyphens."
    :bad_group => "A group is all, or any of brown, white, black, salt, wool and maize."
    :misused(verb) => "Type \"{verb.usage}\" to {verb.purpose}."
  }
}

pub const help: Text =
  unicode.format_table(Verb.all.map(verb => ["  {verb.usage}", "{verb.purpose}"]), [])

pub fn parse(line: [u8]) -> Command fails BadLine {
  text = (line.utf8() else fail BadLine.not_text).replace("\t", " ")

  (first, after) = text.trim().cut(' ')
  named = copy verbs.get(first.lower_ascii())
  for char in text.chars {
    if not is_allowed(char, in_message: named == :say) { fail BadLine.not_text }
  }

  verb = named else fail BadLine.unknown_verb
  parse_arguments(verb, (after else "").trim()) else fail BadLine.misused(verb)
}

// With a control character, a message could pass for the server's or take over a terminal. The
// three marks that pasted Hebrew and Arabic have unseen can do neither.
fn is_allowed(char: Char, in_message: Bool) -> Bool {
  not char.is_unsafe_to_print() or (in_message and char is '\u{200e}' | '\u{200f}' | '\u{61c}')
}

fn parse_arguments(verb: Verb, text: Str) -> Command? fails BadLine {
  lowered = text.lower_ascii()
  match (verb, lowered.words().list()) {
    (:new, words) => parse_new_table(:plain, words)
    (:audit, words) => parse_new_table(:audit, words)
    (:tables, []) => :tables
    (:join, [name]) => :join(parse_name(name), none)
    (:join, [name, station]) => :join(parse_name(name), try Trail.from_name(station))
    (:look, []) => :look
    (:cord, [name, _, ..]) => {
      cord = try parse_cord_name(name)
      :play(:cord(cord, parse_group(lowered[name.size..])))
    }
    (:check, []) => :check(none)
    (:check, [name, _, ..]) => {
      :check(Tally { trail: try Trail.from_name(name), group: parse_group(lowered[name.size..]) })
    }
    (:recap, []) => :recap
    (:ready, []) => :play(:ready)
    (:reveal, [_, ..]) => {
      var names = List<CordName>()
      for word in lowered.words() { names.push(try parse_cord_name(word)) }
      :play(:reveal_cords(names))
    }
    (:pass, []) => :play(:pass)
    (:answer, [count]) => :play(:answer(try Size.of(try count.to_int())))
    (:again, []) => :play(:again(none, none))
    (:again, [word]) if Sort.from_name(word) is some(sort) => :play(:again(sort, none))
    (:again, [seed]) => :play(:again(none, try parse_seed(seed)))
    (:again, [sort, seed]) => :play(:again(try Sort.from_name(sort), try parse_seed(seed)))
    (:say, [_, ..]) => :say(text)
    (:call, [station]) => :call(try Trail.from_name(station))
    (:call, [name, word]) => {
      station = Trail.from_name(word) else fail BadLine.misused(:call_from_outside)
      :call_from_outside(parse_name(name), station)
    }
    (:leave, []) => :leave
    (:rules, []) => :rules
    (:help, []) => :help
    (:quit, []) => :quit
    else => none
  }
}

fn parse_new_table(sort: Sort, words: [Str]) -> Command? fails BadLine {
  match words {
    [name, counters] => :new(sort, parse_name(name), try parse_party_size(counters), none)
    [name, counters, seed] => {
      :new(sort, parse_name(name), try parse_party_size(counters), try parse_seed(seed))
    }
    else => none
  }
}

fn parse_party_size(word: Str) -> PartySize? { PartySize.of(try word.to_int()) }
fn parse_seed(word: Str) -> Seed? { Seed.of(try word.to_int()) }

// Reads "ridge2", or just "2".
fn parse_cord_name(word: Str) -> CordName? {
  station = Trail.all.first_where(trail => word.starts_with(trail.name))
  digits = word.trim_prefix(station?.name else "")
  CordName { station, number: try digits.to_int() }
}

fn parse_group(words: Str) -> Group fails BadLine {
  llama.parse_group(words) else fail BadLine.bad_group
}

fn parse_name(word: Str) -> TableName fails BadLine {
  TableName.of(word) else fail BadLine.bad_table_name
}
