// A yard as text. The link "#yard-7-r00r11r16r24B04d04z" has the luck 7 and the four roots, and on
// spot 4 a pegged bottle under a loose duck. Links that are out there have to go on working.
import ./clutter { Kind }
import ./lap { Spot }
import ./layout { Layout, Placing }

const marker = "yard-"

// Nothing else has this letter, so a text that's cut short anywhere is known by its lack.
const last_letter: u8 = 'z'

pub data Link { layout: Layout, luck: u32 }

pub type Reading = no_link | damaged | yard(Link)

table letter_of(kind: Kind, is_pegged: Bool) -> u8 {
  :root    | false => 'r'
  :root    | true  => 'R'
  :shell   | false => 'h'
  :shell   | true  => 'H'
  :spoon   | false => 's'
  :spoon   | true  => 'S'
  :coconut | false => 'c'
  :coconut | true  => 'C'
  :bottle  | false => 'b'
  :bottle  | true  => 'B'
  :duck    | false => 'd'
  :duck    | true  => 'D'
}

spec fn placing_at(text: [u8], i: Int) -> Placing? {
  read_placing(text[3 * i], text[3 * i + 1], text[3 * i + 2])
}

spec fn spells(text: [u8], placings: [Placing]) -> Bool {
  text.size == 3 * placings.size + 1
    and text[text.size - 1] == last_letter
    and not text[..text.size - 1].has(last_letter)
    and every i in 0..placings.size { placing_at(text, i) == placings[i] }
}

pub fn write_layout(placings: Layout) -> Text {
  claim spells(result, placings)

  var text = ""
  for at, placing in placings {
    invariant text.size == 3 * at and not text.has(last_letter)
    invariant every i in 0..at { placing_at(text, i) == placings[i] }

    text.push(letter_of(placing.kind, placing.is_pegged))
    text.push('0' + u8(placing.spot / 10))
    text.push('0' + u8(placing.spot % 10))
  }

  text.push(last_letter)
  text
}

fn read_placing(letter: u8, tens: u8, units: u8) -> Placing? {
  is_pegged = letter is 'A'..='Z'
  kind = try Kind.all.first_where(it => letter_of(it, is_pegged) == letter)
  spot = try Spot.of(10 * Int(try tens.to_digit(10)) + Int(try units.to_digit(10)))
  Placing { kind, spot, is_pegged }
}

pub fn read_layout(text: Str) -> Layout? {
  claim result is none or text.has(last_letter)
  claim every wanted: Layout {
    if spells(text, wanted) { result == wanted }
  }

  if text.size % 3 != 1 or text[text.size - 1] != last_letter { return none }
  var placings = List<Placing>()
  for i in 0..text.size / 3 {
    invariant placings.size == i and every j in 0..i { placing_at(text, j) == placings[j] }

    placings.push(try read_placing(text[3 * i], text[3 * i + 1], text[3 * i + 2]))
  }

  Layout.of(placings)
}

// What follows the "#" in its address.
pub fn Link.fragment(self) -> Text { "{marker}{@luck}-{write_layout(@layout)}" }

// A fragment that's about something else is no link.
pub fn read(fragment: Str) -> Reading {
  text = fragment.strip_prefix(marker) else {
    return if not fragment.is_empty() and marker.starts_with(fragment) {
      :damaged
    } else {
      :no_link
    }
  }

  if read_link(text) is some(link) { :yard(link) } else { :damaged }
}

fn read_link(text: Str) -> Link? {
  (luck, things) = text.cut('-')
  Link { luck: try u32.of(try luck.to_int()), layout: try read_layout(try things) }
}

pub proof fn a_link_opens_the_yard_that_was_shared(link: Link) {
  claim read(link.fragment()) == :yard(link)
  claim 1 + link.fragment().size <= 120
}

pub proof fn a_link_that_is_cut_short_is_damaged(link: Link, start: Str) {
  require link.fragment().starts_with(start) and 0 < start.size < link.fragment().size
  claim read(start) == :damaged

  // A link has that letter only at its very end.
  prove not start.has(last_letter)
}
