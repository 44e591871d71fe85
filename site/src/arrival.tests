import random
import test_tabs { BrowserTab, css, role, wait }
import ./page {
  color_of, only_spoon, open_yard, peg_the_spoon, pick_from_menu, read_gauges, read_strip,
  read_things, slot_at,
}
import ./picture/space { on_path }
import ./rules/link { bottles_link }

with test_tabs

const four_bottles: List<Text> = List.filled_by(4, bar => "Bar {bar + 1}, beat 3: pegged bottle")

test "the bottles open waiting for Start, and their first lap leaves 980 ml" {
  set_time_limit(120s)
  tab = open_yard(address: "/#{bottles_link}")
  expect read_things(tab) == four_bottles and tab.count(css(".toast")) == 0
  tab.click("Start the getaway")
  wait(8400ms)
  expect read_gauges(tab)[0] == "980 ml"
  expect read_things(tab).filter(label => label.contains("bottle")) == four_bottles
}

test "a link that's pasted into a playing tab starts afresh, even if it's the same one" {
  set_time_limit(120s)
  tab = open_yard(address: each("/", "/#{bottles_link}"))
  fresh = read_gauges(tab)
  tab.click("Start the getaway")
  wait(5s)
  expect color_of(tab, on_path(-1.0), canvas: "#stains").a > 0
  tab.visit("/#{bottles_link}")
  wait(2s)
  expect tab.is_visible("Start the getaway") and read_gauges(tab) == fresh
  expect read_things(tab) == four_bottles
  expect color_of(tab, on_path(-1.0), canvas: "#stains").a == 0
  tab.click("Start the getaway")
  wait(2s)
  expect read_gauges(tab)[0] == "1145 ml"
}

test "a damaged link gets a notice and the usual yard, and another kind of fragment gets no notice" {
  (fragment, notices) = each(("yard-7-r00r11", 1), ("yard-%", 1), ("top", 0))
  tab = open_yard(address: "/#{fragment}")
  expect tab.count(css(".toast"), showing: "link is damaged") == notices
  expect tab.count(css(".slot .drawing")) == 9
}

test "what's pegged comes back, and a link takes its place only once its pegs are changed" {
  set_time_limit(120s)
  tab = peg_the_spoon()
  tab.reload()
  expect read_things(tab) == only_spoon and not tab.is_checked("Peg")

  // Loose things come and go without changing what's pegged.
  tab.visit("/#{bottles_link}")
  for key in ["1", "p", "s"] { tab.press(key) }
  expect read_things(tab) == four_bottles and tab.address() == "/#{bottles_link}"
  tab.visit("/")
  expect read_things(tab) == only_spoon

  tab.visit("/?from=ann#{bottles_link}")
  tab.press("g")
  tab.click(slot_at(4))
  expect tab.address() == "/?from=ann" and read_things(tab) == four_bottles[1..]
  tab.reload()
  expect tab.address() == "/?from=ann" and read_things(tab) == four_bottles[1..]
}

test "a page that's loaded with a link that's cut short, or has 17 things, opens what was remembered" {
  set_time_limit(240s)
  tab = peg_the_spoon()
  cuts = List.filled_by(bottles_link.size - 1, i => "{bottles_link[..bottles_link.size - 1 - i]}")
  for fragment in cuts + ["yard-7-r00r11r16r24{"D05".repeat(17)}z"] {
    wait(5s)
    expect tab.count(css(".toast")) == 0
    tab.visit("/#{fragment}")
    expect tab.count(css(".toast"), showing: "link is damaged") == 1
    tab.reload()
    expect tab.count(css(".toast"), showing: "link is damaged") == 1
    expect tab.count(css(".slot .drawing")) == 5 and tab.name_of(slot_at(14)) == only_spoon[0]
  }
}

test "once nothing is left pegged, the page opens as it first did" {
  set_time_limit(120s)
  tab = peg_the_spoon()
  tab.reload()
  pick_from_menu(tab, "Pull pegs")
  tab.reload()
  expect tab.count(css(".slot .drawing")) == 9 and tab.count(css(".slot .peg")) == 0
}

test "what an earlier visit saved is opened, unless it can't be read" {
  set_time_limit(120s)
  tab = open_yard()
  for (saved, things) in [
    ("r00r11S14r16r24z", 5), ("r00r11S14r16r24", 9), ("S14z", 9), ("é", 9), ("", 9),
  ] {
    tab.store(:local, "pegged", saved)
    tab.reload()
    expect tab.count(css(".slot .drawing")) == things and tab.count(css(".toast")) == 0
  }
}

test "a thing that's pegged too late is remembered where it lands" {
  set_time_limit(120s)
  tab = open_yard()
  tab.press("g")
  tab.click("Start the getaway")
  wait(1s)
  tab.click(slot_at(3))
  wait(1200ms)
  landed =
    read_things(tab).filter(label => label.contains("pegged")).map(label => "{label.cut(':').0}")
  expect landed.size == 1 and landed != ["Bar 1, beat 2½"]
  tab.reload()
  expect read_things(tab) == ["{landed[0]}: pegged shell"]
}

test "between two tabs the last change wins, and neither disturbs the other" {
  set_time_limit(120s)
  first = open_yard(address: "/#{bottles_link}")
  second = peg_the_spoon()
  first.click("Start the getaway")
  second.click(slot_at(27))
  wait(2s)
  expect read_gauges(first)[0] == "1145 ml" and first.address() == "/#{bottles_link}"
  expect read_things(open_yard()) == only_spoon + ["Bar 4, beat 2½: pegged coconut"]

  before = read_strip(second)
  first.click(slot_at(28))
  wait(1s)
  expect read_strip(second) == before and first.is_visible("Pause")
  first.close()
  second.reload()
  expect read_things(second) == four_bottles[..3]
}

test "if the browser won't save, pegs and links still work" {
  tab = open_yard(address: "/#{bottles_link}")
  tab.set_storage_full(true)
  tab.press("g")
  tab.click(slot_at(4))
  expect read_things(tab) == four_bottles[1..] and tab.address() == "/"
  expect tab.stored(:local, "pegged") is none and tab.count(role(:alert)) == 0
}

// All that can be read of the yard and the getaway.
fn read_all(tab: BrowserTab) -> List<Text> {
  read_strip(tab) + read_gauges(tab) + tab.texts(css(".play, .start, .caption"))
}

test "#top, a damaged link and Back from either leave three loose ducks and their pause alone" {
  set_time_limit(120s)
  tab = open_yard()
  for step in ["Sweep", slot_at(5), slot_at(9), slot_at(21)] { tab.click(step) }
  wait(3s)
  tab.click("Pause")
  wait(1s)
  before = (read_all(tab), color_of(tab, on_path(-1.0)))
  expect before.0.count(text => text.contains("duck")) == 3 and before.1.a > 0
  for (fragment, notices) in [("top", 0), ("yard-7-r00r1", 1)] {
    tab.visit("/#{fragment}")
    expect tab.count(css(".toast"), showing: "link is damaged") == notices
    wait(5s)
    expect (read_all(tab), color_of(tab, on_path(-1.0))) == before
    tab.back()
    wait(1s)
    expect (read_all(tab), color_of(tab, on_path(-1.0))) == before
    expect tab.address() == "/" and tab.count(css(".toast")) == 0
  }
}

test "the bottles play on through #top, a damaged link and Back, and a good link still opens" {
  set_time_limit(120s)
  tab = open_yard(address: "/#{bottles_link}")
  tab.click("Start the getaway")

  // The knocks come at 0.3, 1.44, 3.41, 3.69, 4.8, 5.89, 6.96 and 8.03 seconds.
  levels = List.filled_by(9, second => {
    match second {
      1 => tab.visit("/#top")
      3 => tab.visit("/#yard-7-r00r1")
      2 | 4 => tab.back()
      else => {}
    }

    wait(1s)
    read_gauges(tab)[0]
  })

  expect levels == [1170, 1145, 1145, 1090, 1060, 1035, 1005, 1005, 980].map(it => "{it} ml")
  tab.visit("/#yard-7-r00r11r16r24d05z")
  wait(1s)
  expect read_things(tab) == ["Bar 1, beat 3½: duck"] and tab.is_visible("Start the getaway")
}

// Each has the number of loose things that it opens with, if it can be opened.
const addresses: List<(Text, Int?)> = [
  ("/#yard-7-r00r11r16r24d05z", 1),
  ("/#yard-7-r00r11r16r24h09h10z", 2),
  ("/#top", none),
  ("/#", none),
  ("/#notes", none),
  ("/#ya", none),
  ("/#yard-7-r00r11r16r24d05z.", none),
  ("/#yard-7-r00r11r16r24d32z", none),
]

test "in any walk through the history, only an address that can be opened replaces the yard" {
  set_time_limit(180s)
  first = each(("/", some(5)), addresses[0], addresses[5])
  var rng = random.new(first.0.size), history: List<(Text, Int?)> = [first], at = 0
  tab = open_yard(address: first.0)
  for step in 0..40 {
    // A yard that's kept stays bare, and one that's opened has its loose things.
    tab.press("s")
    from = at
    choice = rng.below(5)
    if choice < 2 and at > 0 {
      at -= 1
      tab.back()
    } else if choice == 2 and at + 1 < history.size {
      at += 1
      tab.forward()
    } else {
      others = addresses.filter(address => address.0 != history[at].0)
      at += 1
      history.truncate(at)
      history.push(others[rng.below(if choice == 3 { 2 } else { others.size })])
      tab.visit(history[at].0)
    }

    is_back_from_slip = at < from and history[from].1 is none
    wanted = if is_back_from_slip { 0 } else { history[at].1 else 0 }
    move = "step {step}, from {history[from].0} to {history[at].0}"
    expect (move, tab.count(css(".slot .drawing")) - 4) == (move, wanted)
  }
}

test "Back from a slip keeps the yard even after a change of pegs has tidied the address" {
  set_time_limit(120s)
  tab = open_yard(address: "/#yard-7-r00r11r16r24B04d09z")
  tab.visit("/#top")
  tab.press("l")
  expect tab.address() == "/"
  tab.back()
  expect read_things(tab) == ["Bar 1, beat 3½: pegged bottle", "Bar 2, beat 1½: duck"]
}

test "a toss into a link's full yard starts the getaway, and drops and remembers nothing" {
  set_time_limit(120s)
  address = "/#yard-7-r00r11r16r24{"D01".repeat(16)}z"
  tab = open_yard(address: address)
  before = read_strip(tab)
  tab.press("3")
  expect tab.is_visible("Pause") and tab.texts(css(".tray [aria-pressed=true]")) == ["Coconut"]
  expect tab.has_text(css(".toast"), "The yard is full. Take one back, or pull pegs.")
  expect read_strip(tab) == before
  expect tab.stored(:local, "pegged") is none and tab.address() == address
}

test "Pull pegs on a link that has none says nothing, and leaves the link and what's remembered" {
  set_time_limit(120s)
  tab = peg_the_spoon()
  tab.visit("/#yard-7-r00r11r16r24d05z")
  pick_from_menu(tab, "Pull pegs")
  expect tab.count(css(".toast")) == 0 and tab.is_visible("Start the getaway")
  expect tab.address() == "/#yard-7-r00r11r16r24d05z"
  expect read_things(open_yard()) == only_spoon
}
