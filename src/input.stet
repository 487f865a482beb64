// Reads a network file, in which each line is blank, a comment, a trunk or a route:
//
//   trunk NAME installed=N [reserved=N] module=N price=KRONOR
//   route NAME via=TRUNK,TRUNK traffic=ERLANGS target=PERCENT% [class=priority]
import unicode
import ./busy_hours { BusyHours }
import ./erlang { Class }
import ./network { Kronor, ModuleSize, Network, Percent, Price, Route, Target, Traffic, Trunk }

pub data Mistake { line: Int?, message: Text }

// A line that has been split into words. Each field is removed as it's read.
type Entry { line: Int, kind: Kind, name: Text, fields: Map<Text, Text> }
type Kind = trunk | route

table Field | expected: Str {
  installed | "a whole number of circuits, from 0 to 4294967295"
  reserved  | "a whole number of circuits, from 0 to 4294967295"
  module    | "a whole number of circuits, from 1 to 4294967295"
  price     | "kronor above 0 with at most two decimals, such as 42000.50"
  via       | "names of trunks with only commas between them"
  traffic   | "erlangs from 0 to 4294967295, such as 42.5"
  target    | "a percentage above 0% and up to 100% with at most six decimals, such as 0.5%"
  class     | "ordinary or priority"
}

// Fails with the first mistake that it finds. A route may come before the trunks that it uses.
pub fn parse(bytes: [u8]) -> BusyHours {
  text = bytes.utf8() else fail Mistake { line: none, message: "the file isn't UTF-8 text" }

  // An ö can be one character or two, and a name is the same either way.
  entries = split_entries(unicode.nfc(text))

  var trunks = List<Trunk>(), reserves = List<u32>(), positions = Map<Text, Size>()
  for entry in entries {
    if entry.kind != :trunk { continue }
    positions[entry.name] = trunks.size
    (trunk, reserved) = read_trunk(entry)
    trunks.push(trunk)
    reserves.push(reserved)
  }

  var routes = List<Route>()
  for entry in entries {
    if entry.kind == :route { routes.push(read_route(entry, positions)) }
  }

  if routes.is_empty() {
    fail Mistake { line: none, message: "the file lists no routes" }
  }

  BusyHours([], [Network(trunks, reserves, routes)])
}

fn split_entries(text: Str) -> List<Entry> {
  var entries = List<Entry>(), names = Set<(Kind, Text)>()
  for at, line in text.lines() {
    entry = split_line(at + 1, line) else continue
    if not names.add((entry.kind, entry.name)) { fail entry.mistake("it's listed twice") }
    entries.push(entry)
  }

  entries
}

// Returns none if the line is blank or only has a comment.
fn split_line(line: Int, text: Str) -> Entry? {
  // An editor may show one as a line break, so even a comment could hide a route behind it.
  if text.trim().char_list().any(c => c != '\t' and c.is_unsafe_to_print()) {
    fail Mistake { line, message: "the line has a control character" }
  }

  words = text.cut('#').0.words().list()
  kind = Kind.from_name(try words.first())
    else fail Mistake { line, message: "expected trunk or route, but found \"{words[0]}\"" }
  if words.size < 2 or words[1].has('=') or words[1].has(',') {
    fail Mistake { line, message: "the {kind.name} needs a name, with no = or comma in it" }
  }

  var entry = Entry { line, kind, name: words[1], fields: Map() }
  for word in words[2..] {
    (key, some(value)) =
      word.cut('=') else fail entry.mistake("expected FIELD=VALUE, but found \"{word}\"")
    if entry.fields.has(key) { fail entry.mistake("{key} is given twice") }
    entry.fields[key] = value
  }

  entry
}

// Returns the trunk and its reserve.
fn read_trunk(take entry: Entry) -> (Trunk, u32) {
  installed = entry.required(:installed, read_circuits)
  reserved = entry.optional(:reserved, read_circuits) else 0
  trunk = Trunk {
    name: copy entry.name,
    installed,
    module_size: entry.required(:module, text => ModuleSize.of(try read_circuits(text))),
    price: entry.required(:price, text => Price.of(try Kronor.read(text))),
  }

  entry.refuse_unread_fields()
  (trunk, reserved)
}

fn read_route(take entry: Entry, positions: Map<Text, Size>) -> Route {
  var via = List<Size>()
  for name in entry.required(:via, read_names) {
    trunk = positions.get(name) else fail entry.mistake("no trunk is named {name}")
    if via.has(trunk) { fail entry.mistake("it goes over {name} twice") }
    via.push(trunk)
  }

  route = Route {
    name: copy entry.name,
    via,
    traffic: entry.required(:traffic, text => Traffic.of(try text.to_float())),
    target: entry.required(:target, read_target),
    class: entry.optional(:class, text => Class.from_name(text)) else :ordinary,
  }

  entry.refuse_unread_fields()
  route
}

fn read_circuits(text: Str) -> u32? { u32.of(try text.to_int()) }

// The % sign is required, since 0.01 could mean either 1% or 0.01%.
fn read_target(text: Str) -> Target? { Target.of(try Percent.read(try text.strip_suffix("%"))) }

fn read_names(text: Str) -> List<Text>? {
  names = text.split(',').map(name => "{name}")
  if names.any(name => name.is_empty()) { none } else { names }
}

fn Entry.optional<T: Owned>(edit self, field: Field, read_value: fn(Str) -> T?) -> T? {
  text = try @fields.swap_remove(field.name)
  value =
    read_value(text) else fail @mistake("{field.name} must be {field.expected}, but is \"{text}\"")
  some(value)
}

fn Entry.required<T: Owned>(edit self, field: Field, read_value: fn(Str) -> T?) -> T {
  @optional(field, read_value) else fail @mistake("{field.name} is missing")
}

fn Entry.refuse_unread_fields(self) {
  if @fields.keys() is [key, ..] { fail @mistake("a {@kind.name} has no field \"{key}\"") }
}

fn Entry.mistake(self, message: Str) -> Mistake {
  Mistake { line: @line, message: "{@kind.name} {@name}: {message}" }
}
