import unicode
import ./samples { UpTo6 }

const sample = """
  route larm via=b,växjö traffic=2.5 target=0.01% class=priority  # ahead of its trunks

  trunk växjö installed=60 reserved=3 module=30 price=42000.50 max=120
  trunk b price=7 module=1 installed=0
  route b via=b traffic=0 target=100%
  """

const two_hours = """
  hour kväll
  trunk a:1 installed=9 reserved=dag:2,kväll:0 module=1 price=1
  route dag via=a:1 traffic=kväll:12.5,dag:40 target=dag:1%,kväll:2%
  hour dag  # after its use
  """

// The mistake that is found in the file after one replacement.
fn mistake_after(was: Str, now: Str, file: Str = sample) -> Text {
  _ = parse(file.replace(was, now)) catch e { return "{e.line else 0}: {e.message}" }
  "accepted"
}

test "reads every field, with either kind of line ending" {
  network = parse(each(sample, "\u{feff}" + sample.replace("\n", "\r\n"))).networks[0]
  expect network.trunks == [
    Trunk { name: "växjö", installed: 60, module_size: 30, price: 42000.50, max_circuits: 120 },
    Trunk { name: "b", installed: 0, module_size: 1, price: 7 },
  ]
  expect network.reserved == [3, 0]
  expect network.routes == [
    Route { name: "larm", via: [1, 0], traffic: 2.5, target: 0.01, class: :priority },
    Route { name: "b", via: [1], traffic: 0.0, target: 100, class: :ordinary },
  ]
  expect network.routes_over[0] == [0] and network.routes_over[1] == [0, 1]
}

test "refuses a value that is out of range or ambiguous" {
  (field, good, bad) = each(
    ("installed", "60", each("-1", "1.5", "4294967296", "")),
    ("reserved", "3", "-1"),
    ("max", "120", each("-1", "90.5", "4294967296", "", "none")),
    ("module", "30", "0"),
    ("price", "42000.50", each("0", "-5", "1.005", "42,000", "1e30")),
    ("via", "b,växjö", each("", "b,")),
    ("traffic", "2.5", each("-1", "2,5", "nan", "inf", "1e10")),
    ("target", "0.01%", each("0.01", "0%", "100.1%", "0.0000001%")),
    ("class", "priority", "high"),
  )
  message = mistake_after("{field}={good}", "{field}={bad}")
  expect message.contains(": {field} must be ") and message.ends_with("but is \"{bad}\"")
}

type Digit = Int where 0 <= it <= 9

test "a price is used just as it's written, with at most two decimals, or refused" (
  kronor: u32,
  digits: [Digit; 6],
) {
  decimals = digits[..each(0..=6)].map(digit => "{digit}").join("") + "0".repeat(each(0..=3))
  (exponent, scale) = each(("", 1), ("e3", 1000), ("E+1", 10))
  written = "{kronor}.{decimals}{exponent}"
  ore = "{kronor}{(decimals + "00")[..2]}".to_int() else panic("those are all digits")
  if decimals.size <= 2 and ore > 0 {
    expect parse(sample.replace("42000.50", written)).trunks[0].price.units == ore * scale
  } else {
    expect mistake_after("42000.50", written).starts_with("3: trunk växjö: price must be ")
  }
}

test "says what is wrong, and on which line" {
  expect mistake_after("reserved", "reserve") == `3: trunk växjö: a trunk has no field "reserve"`
  expect mistake_after("class", "kind") == `1: route larm: a route has no field "kind"`
  expect mistake_after("price=7", "") == "4: trunk b: price is missing"
  expect mistake_after("price=7", "price=7 price=8") == "4: trunk b: price is given twice"
  expect mistake_after("=7", "=7 000") == `4: trunk b: expected FIELD=VALUE, but found "000"`
  expect mistake_after("trunk b", "trunk växjö") == "4: trunk växjö: it's listed twice"
  expect mistake_after("route b", "route larm") == "5: route larm: it's listed twice"
  expect mistake_after("b,växjö", "b,c") == "1: route larm: no trunk is named c"
  expect mistake_after("b,växjö", "b,växjö,b") == "1: route larm: it goes over b twice"
  expect mistake_after("trunk b", "link b") == `4: expected hour, trunk or route, but found "link"`
  expect mistake_after("trunk b", "trunk") == "4: the trunk needs a name, with no = or comma in it"
  expect mistake_after("larm", "\u{1b}[2J") == "1: the line has a control character"
  expect mistake_after("\n", "\r") == "1: the line has a control character"
}

test "a ceiling can be anything from the installed circuits up" {
  expect mistake_after("max=120", each("max=60", "max=4294967295")) == "accepted"
  expect mistake_after("max=120", "max=59") == "3: trunk växjö: max=59 is below installed=60"
}

test "refuses a file that has no routes or isn't UTF-8" {
  expect parse("# empty") fails Mistake { line: none, message: "the file lists no routes" }
  expect parse([0xe5]) fails Mistake { line: none, message: "the file isn't UTF-8 text" }
}

test "a damaged file is read or refused, with no panic" (position: u16, new_byte: u8?) {
  var bytes = copy each(sample, two_hours).bytes
  at = Int(position) % bytes.size
  if new_byte is some(byte) { bytes[at] = byte } else { bytes.truncate(at) }
  _ = parse(bytes) catch e { expect not e.message.is_empty() }
}

test "a route behind a line separator isn't taken for part of a comment" {
  hidden = "# ahead of its trunks\u{2028}route big via=b traffic=500 target=1%"
  expect mistake_after("# ahead of its trunks", hidden) == "1: the line has a control character"
}

// The control characters, and the others at which Unicode says that a line ends.
fn controls() -> List<Char> {
  var found = List<Char>()
  for code in 0..=0x10ffff {
    c = Char.of(u32(code)) else continue
    if unicode.category(c) is :control | :line_separator | :paragraph_separator { found.push(c) }
  }

  found
}

test "any control character inside any line is refused, apart from a tab" {
  lines = [
    "trunk a installed=1 module=1 price=1 # note",
    "# a comment",
    "route r via=a traffic=1 target=1%",
  ]
  for c in controls() {
    if c is '\t' | '\n' { continue }
    for row, line in lines {
      for at in 1..line.size {
        var damaged = lines.map(each_line => "{each_line}")
        damaged[row] = "{line[..at]}{c}{line[at..]}"
        expect parse(damaged.join("\n")) fails Mistake {
          message: "the line has a control character",
          ..,
        }
      }
    }
  }
}

test "tabs and ordinary text are accepted, in a comment too" {
  expect mistake_after(" ", "\t") == "accepted"
  expect mistake_after("ahead", "Växjö–Malmö, ½\u{a0}E1 = 15 # 電話") == "accepted"
}

test "a name is the same whether ä and ö are one character or two" {
  decomposed = "va\u{308}xjo\u{308}"
  expect parse(sample.replace("b,växjö", "b,{decomposed}")).networks[0].routes
    == parse(sample).networks[0].routes
  expect mistake_after("trunk b", "trunk {decomposed}") == "4: trunk växjö: it's listed twice"
}

test "reads each hour's values, in the order that the hours are declared" {
  hours = parse(each(two_hours, two_hours.replace("hour kväll", "hour kva\u{308}ll")))
  expect hours.names == ["kväll", "dag"]
  expect hours.networks.map(hour => hour.reserved[0]) == [0, 2]
  expect hours.networks.map(hour => hour.routes[0]) == [
    Route { name: "dag", via: [0], traffic: 12.5, target: 2, class: :ordinary },
    Route { name: "dag", via: [0], traffic: 40.0, target: 1, class: :ordinary },
  ]
}

test "each hour is read as its own file would be" (
  seed: u64,
  trunks: UpTo6,
  routes: UpTo6,
  count: UpTo6,
) {
  files = samples.variations(seed, samples.random_file(seed, trunks, routes), count)
  expect parse(samples.merged(seed, files)) == samples.hours_of(files)
}

test "a mistake about an hour gives the line and the hour" {
  (was, now, message) = each(
    ("hour dag", "hour kväll", "4: hour kväll: it's listed twice"),
    ("hour dag", "hour 9:30", "4: hour 9:30: its name can't have a colon"),
    ("hour dag", "hour dag traffic=1", "4: hour dag: an hour has no fields"),
    ("hour dag", each("hour", "hour a,b"), "4: the hour needs a name, with no = or comma in it"),
    ("dag:2,", "", "2: trunk a:1: reserved leaves out hour dag"),
    (",kväll:2%", "", "3: route dag: target leaves out hour kväll"),
    ("dag:40", "dag:40,dag:40", "3: route dag: traffic names hour dag twice"),
    ("dag:40", "Dag:40", "3: route dag: traffic names hour Dag, which isn't declared"),
    ("hour", "# hour", "2: trunk a:1: reserved names hour dag, which isn't declared"),
    ("12.5", "12,5", `3: route dag: expected HOUR:VALUE in traffic, but found "5"`),
    ("dag:40", "dag:40,", `3: route dag: expected HOUR:VALUE in traffic, but found ""`),
    ("dag:40", ":40", `3: route dag: expected HOUR:VALUE in traffic, but found ":40"`),
  )
  expect mistake_after(was, now, two_hours) == message
}

test "a value in a list has the same limits as one by itself" {
  (field, good, bad) = each(
    ("reserved", "2", each("-1", "4294967296", "")),
    ("traffic", "40", each("-1", "nan", "1e10", "4:0")),
    ("target", "1%", each("1", "0%", "100.1%", "0.0000001%")),
  )
  message = mistake_after("dag:{good}", "dag:{bad}", two_hours)
  expect message.contains(": {field} for hour dag must be ") and message.ends_with("is \"{bad}\"")
}

test "no other field varies by hour" {
  (field, value) = each(("installed", "9"), ("module", "1"), ("price", "1"), ("class", "priority"))
  file = two_hours.replace("via=", "class=priority via=")
  expect mistake_after("{field}={value}", "{field}=dag:{value},kväll:{value}", file)
    .contains(": {field} must be ")
}
