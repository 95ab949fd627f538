expect parse("  NEW  Cusco\t3 ") == :new(:plain, "cusco", 3, none)
expect parse("new cusco 5 42") == :new(:plain, "cusco", 5, 42)
expect parse("audit cusco 4 7") == :new(:audit, "cusco", 4, 7)
expect parse("audit a/b 3 1 1") fails :misused(:audit)
expect parse("new cusco 5 {each("-1", "9223372036854775808")}") fails :misused(:new)

expect parse("cord 2 Salt")
  == :play(:cord(CordName { station: none, number: 2 }, llama.Load.salt.group()))

expect parse("cord ford1 all")
  == :play(:cord(CordName { station: :ford, number: 1 }, llama.whole_herd))

expect parse("cord {each("brown salt", "ford salt", "1")}") fails :misused(:cord)
expect parse("cord 1 pink") fails :bad_group
expect parse("say  Hola, ñusta!") == :say("Hola, ñusta!")
expect parse("new cusco {each("2", "6", "x", "")}") fails :misused(:new)
expect parse("join {each("a/b", "a".repeat(33))}") fails :bad_table_name
expect parse("join Cusco LAKE") == :join("cusco", :lake)
expect parse("join cusco {each("market", "lake1", "ford lake")}") fails :misused(:join)
expect parse("reveal{each("", " 1 x")}") fails :misused(:reveal)
expect parse("answer {each("-1", "1.5", "1 2", "99999999999999999999")}") fails :misused(:answer)
expect parse("again AUDIT") == :play(:again(:audit, none))
expect parse("again plain 7") == :play(:again(:plain, 7))

expect parse("again {each("hard", "hard 1", "1 audit", "audit -1", "audit plain")}") fails :misused(
  :again
)

expect parse("RECAP") == :recap
expect parse("recap 2") fails :misused(:recap)
expect parse("say") fails :misused(:say)
expect parse("call FORD") == :call(:ford)
expect parse("call {each("", "market", "cusco ford lake")}") fails :misused(:call)
expect parse("call CUSCO Ford") == :call_from_outside("cusco", :ford)
expect parse("call ford lake") == :call_from_outside("ford", :lake)
expect parse("call cusco market") fails :misused(:call_from_outside)
expect parse("call_from_outside cusco ford") fails :unknown_verb
expect parse("dance") fails :unknown_verb
expect parse("say a{each("\r", "\u{1b}[2J", "\u{9b}", "\u{202e}")}b") fails :not_text
expect parse([0xff]) fails :not_text

test "any line is either read or explained" (line: List<u8>) {
  _ = parse(line) catch bad { expect not bad.advice().is_empty() }
}

// Control characters, line separators, whatever overrides or isolates a direction, and the code
// points that stand for bad bytes.
fn is_barred(code: Int) -> Bool {
  code is 0..=8 | 0xa..=0x1f | 0x7f..=0x9f | 0x2028..=0x202e | 0x2066..=0x2069 | 0x10fe80..=0x10feff
}

test "a message keeps every character that isn't barred" {
  plane = each(0..17)
  for code in plane << 16..(plane + 1) << 16 {
    char = Char.of(u32(code)) else continue
    if is_barred(code) {
      expect parse("say a{char}b") fails :not_text
    } else if char != '\t' {
      expect parse("say a{char}b") == :say("a{char}b")
    }
  }
}

test "a mark of direction is refused everywhere but in a message" {
  mark = each("\u{200e}", "\u{200f}", "\u{61c}")
  expect parse(" SAY\t{mark}a{mark} ") == :say("{mark}a{mark}")
  expect parse("say {mark}\u{202e}") fails :not_text
  for line in ["say ", "ready ", "new say 3", "call cusco ford", "cord 1 brown"] {
    for at in 0..=line.size {
      if line == "say " and at == line.size { continue }
      expect parse("{line[..at]}{mark}{line[at..]} a") fails :not_text
    }
  }
}
