// Reads a network file, in which each line is blank, a comment, an hour, a trunk or a route:
//
//   hour NAME
//   trunk NAME installed=N [reserved=N] [max=N] module=N price=KRONOR
//   route NAME via=TRUNK,TRUNK traffic=ERLANGS target=PERCENT% [class=priority]
//
// `reserved`, `traffic` and `target` may list a value for each hour, as HOUR:VALUE,HOUR:VALUE.
import unicode
import ./busy_hours { BusyHours }
import ./erlang { Class }
import ./network { Kronor, ModuleSize, Network, Percent, Price, Route, Target, Traffic, Trunk }

pub data Mistake { line: Int?, message: Text }

const digits = ascii_set("0123456789")

// A line that has been split into words. Each field is removed as it's read.
type Entry { line: Int, kind: Kind, name: Text, fields: Map<Text, Text> }
type Kind = hour | trunk | route

// The hours that the file declares, in order.
type DeclaredHours { names: Set<Text> }

// A file that declares none describes a single hour.
fn DeclaredHours.count(self) -> Size { max(@names.size, 1) }

table Field | expected: Str {
  installed | "a whole number of circuits, from 0 to 4294967295"
  reserved  | "a whole number of circuits, from 0 to 4294967295"
  max       | "a whole number of circuits, from 0 to 4294967295"
  module    | "a whole number of circuits, from 1 to 4294967295"
  price     | "kronor above 0 with at most two decimals, such as 42000.50"
  via       | "names of trunks with only commas between them"
  traffic   | "erlangs from 0 to 4294967295, such as 42.5"
  target    | "a percentage above 0% and up to 100% with at most six decimals, such as 0.5%"
  class     | "ordinary or priority"
}

// Fails with the first mistake that it finds. A line may come before the trunks and hours it names.
pub fn parse(bytes: [u8]) -> BusyHours {
  text = bytes.utf8() else fail Mistake { line: none, message: "the file isn't UTF-8 text" }

  // An ö can be one character or two, and a name is the same either way.
  entries = split_entries(unicode.nfc(text))

  hours = read_hours(entries)

  var trunks = List<Trunk>(), reserves = List<List<u32>>(), positions = Map<Text, Size>()
  for entry in entries {
    if entry.kind != :trunk { continue }
    positions[entry.name] = trunks.size
    (trunk, reserved) = read_trunk(entry, hours)
    trunks.push(trunk)
    reserves.push(reserved)
  }

  var routes = List<List<Route>>()
  for entry in entries {
    if entry.kind == :route { routes.push(read_route(entry, positions, hours)) }
  }

  if routes.is_empty() {
    fail Mistake { line: none, message: "the file lists no routes" }
  }

  networks = List.filled_by(hours.count(), hour => {
    Network(trunks, reserves.map(by_hour => by_hour[hour]), routes.map(by_hour => by_hour[hour]))
  })

  BusyHours(hours.names.keys(), networks)
}

fn split_entries(text: Str) -> List<Entry> {
  var entries = List<Entry>(), names = Set<(Kind, Text)>()
  for at, line in text.lines() {
    entry = split_line(at + 1, line) else continue
    if not names.add((entry.kind, entry.name)) { fail entry.mistake("it's listed twice") }
    entries.push(entry)
  }

  entries
}

// Returns none if the line is blank or only has a comment.
fn split_line(line: Int, text: Str) -> Entry? {
  // An editor may show one as a line break, so even a comment could hide a route behind it.
  if text.trim().char_list().any(c => c != '\t' and c.is_unsafe_to_print()) {
    fail Mistake { line, message: "the line has a control character" }
  }

  words = text.cut('#').0.words().list()
  kind = Kind.from_name(try words.first())
    else fail Mistake { line, message: "expected hour, trunk or route, but found \"{words[0]}\"" }
  if words.size < 2 or words[1].has('=') or words[1].has(',') {
    fail Mistake { line, message: "the {kind.name} needs a name, with no = or comma in it" }
  }

  var entry = Entry { line, kind, name: words[1], fields: Map() }
  for word in words[2..] {
    (key, some(value)) =
      word.cut('=') else fail entry.mistake("expected FIELD=VALUE, but found \"{word}\"")
    if entry.fields.has(key) { fail entry.mistake("{key} is given twice") }
    entry.fields[key] = value
  }

  entry
}

fn read_hours(entries: [Entry]) -> DeclaredHours {
  var names = Set<Text>()
  for entry in entries {
    if entry.kind != :hour { continue }
    if entry.name.has(':') { fail entry.mistake("its name can't have a colon") }
    if not entry.fields.is_empty() { fail entry.mistake("an hour has no fields") }
    names.add(entry.name)
  }

  DeclaredHours { names }
}

// Returns the trunk, and its reserve in each hour.
fn read_trunk(take entry: Entry, hours: DeclaredHours) -> (Trunk, List<u32>) {
  installed = entry.required(:installed, read_circuits)
  reserved = entry.hourly(:reserved, hours, read_circuits) else List.filled(hours.count(), u32(0))
  max_circuits = entry.optional(:max, read_circuits)
  if max_circuits is some(ceiling) and ceiling < installed {
    fail entry.mistake("max={ceiling} is below installed={installed}")
  }

  trunk = Trunk {
    name: copy entry.name,
    installed,
    module_size: entry.required(:module, text => ModuleSize.of(try read_circuits(text))),
    price: entry.required(:price, read_price),
    max_circuits,
  }

  entry.refuse_unread_fields()
  (trunk, reserved)
}

// Returns the route as it is in each hour.
fn read_route(take entry: Entry, positions: Map<Text, Size>, hours: DeclaredHours) -> List<Route> {
  var via = List<Size>()
  for name in entry.required(:via, read_names) {
    trunk = positions.get(name) else fail entry.mistake("no trunk is named {name}")
    if via.has(trunk) { fail entry.mistake("it goes over {name} twice") }
    via.push(trunk)
  }

  traffic = entry.hourly(:traffic, hours, read_traffic) else fail entry.missing(:traffic)
  targets = entry.hourly(:target, hours, read_target) else fail entry.missing(:target)
  class = entry.optional(:class, text => Class.from_name(text)) else :ordinary
  entry.refuse_unread_fields()

  List.filled_by(hours.count(), hour => {
    Route { name: entry.name, via, traffic: traffic[hour], target: targets[hour], class }
  })
}

// Even zeros count as decimals, since 1.500 is also a way to write 1500.
fn read_price(text: Str) -> Price? {
  if text.cut('.').1 is some(fraction) and fraction.skip(0, digits) > Kronor.places { return none }
  Price.of(try Kronor.read(text))
}

fn read_traffic(text: Str) -> Traffic? { Traffic.of(try text.to_float()) }

fn read_circuits(text: Str) -> u32? { u32.of(try text.to_int()) }

// The % sign is required, since 0.01 could mean either 1% or 0.01%.
fn read_target(text: Str) -> Target? { Target.of(try Percent.read(try text.strip_suffix("%"))) }

fn read_names(text: Str) -> List<Text>? {
  names = text.split(',').map(name => "{name}")
  if names.any(name => name.is_empty()) { none } else { names }
}

fn Entry.optional<T: Owned>(edit self, field: Field, read_value: fn(Str) -> T?) -> T? {
  text = try @fields.swap_remove(field.name)
  value = read_value(text) else fail @bad_value(field.name, field, text)
  some(value)
}

fn Entry.required<T: Owned>(edit self, field: Field, read_value: fn(Str) -> T?) -> T {
  @optional(field, read_value) else fail @missing(field)
}

// The field's value in each hour, from a list of them or from one value for all.
fn Entry.hourly<T: Owned + Copy>(
  edit self,
  field: Field,
  hours: DeclaredHours,
  read_value: fn(Str) -> T?,
) -> List<T>? {
  text = try @fields.swap_remove(field.name)
  if not text.has(':') {
    value = read_value(text) else fail @bad_value(field.name, field, text)
    return List.filled(hours.count(), value)
  }

  listed = @split_list(field, text, hours)
  hours.names.map(hour => {
    given = listed.get(hour) else fail @mistake("{field.name} leaves out hour {hour}")
    read_value(given) else fail @bad_value("{field.name} for hour {hour}", field, given)
  })
}

// What a list gives for each hour that it names.
fn Entry.split_list(self, field: Field, text: Str, hours: DeclaredHours) -> Map<Text, Text> {
  var listed = Map<Text, Text>()
  for item in text.split(',') {
    (hour, some(value)) = item.cut(':') else fail @bad_item(field, item)
    if hour.is_empty() { fail @bad_item(field, item) }
    if not hours.names.has(hour) {
      fail @mistake("{field.name} names hour {hour}, which isn't declared")
    }

    if listed.has(hour) { fail @mistake("{field.name} names hour {hour} twice") }
    listed[hour] = value
  }

  listed
}

fn Entry.refuse_unread_fields(self) {
  if @fields.keys() is [key, ..] { fail @mistake("a {@kind.name} has no field \"{key}\"") }
}

fn Entry.missing(self, field: Field) -> Mistake { @mistake("{field.name} is missing") }

fn Entry.bad_value(self, subject: Str, field: Field, text: Str) -> Mistake {
  @mistake("{subject} must be {field.expected}, but is \"{text}\"")
}

fn Entry.bad_item(self, field: Field, item: Str) -> Mistake {
  @mistake("expected HOUR:VALUE in {field.name}, but found \"{item}\"")
}

fn Entry.mistake(self, message: Str) -> Mistake {
  Mistake { line: @line, message: "{@kind.name} {@name}: {message}" }
}
