// The networks that the tests share, most of them random.
import random
import ./busy_hours { BusyHours }
import ./input
import ./network { Network, Trunk }

// How many trunks, routes or hours a generated test asks for.
pub type UpTo3 = Int where 1 <= it <= 3
pub type UpTo6 = Int where 1 <= it <= 6
pub type UpTo30 = Int where 1 <= it <= 30

// Two equal trunks in a row. With 500 erlangs, they take more than three iterations to solve as
// they're installed, and block nothing once each has a module.
pub fn overloaded(erlangs: Int = 500, target_percent: Int = 1) -> Text {
  """
    trunk a installed=100 module=1000 price=1
    trunk b installed=100 module=1000 price=1
    route r via=a,b traffic={erlangs} target={target_percent}%
    """
}

// The network of a file that declares no hours.
pub fn network_of(file: Str) -> Network { input.parse(file).networks[0] }

// The hours h0, h1 and so on, from a separate file for each.
pub fn hours_of(files: [Text]) -> BusyHours {
  BusyHours(List.filled_by(files.size, hour => "h{hour}"), files.map(file => network_of(file)))
}

// The same hours, with each trunk's `max` as listed.
pub fn with_ceilings(hours: BusyHours, ceilings: [u32?]) -> BusyHours {
  trunks =
    List.filled_by(ceilings.size, at => Trunk { ..hours.trunks[at], max_circuits: ceilings[at] })
  BusyHours(hours.names, hours.networks.map(hour => Network(trunks, hour.reserved, hour.routes)))
}

// The file with a `max` on most trunks, within a few modules of these circuits.
pub fn capped_near(seed: u64, file: Str, circuits: [Size]) -> Text {
  var rng = random.new(seed), capped = "{file}"
  for at, trunk in input.parse(file).trunks {
    if rng.below(3) == 0 { continue }
    size = Int(trunk.module_size)
    ceiling = max(circuits[at] - size - 1 + rng.below(3 * size + 2), Int(trunk.installed))
    capped = capped.replace("trunk {trunk.name} ", "trunk {trunk.name} max={ceiling} ")
  }

  capped
}

fn pick(edit rng: random.Rng, choices: [Text]) -> Text { choices[rng.below(choices.size)] }

// What a generated network chooses from.
data Mix {
  module_sizes: List<Text>,
  lowest_price: Int = 1,
  installed: List<Text> = ["0", "3", "10", "30", "60"],
  traffic: List<Text> = ["0", "0.4", "3", "7.5", "12", "25"],
}

const reserves: List<Text> = ["0", "0", "1", "2", "12"]
const targets: List<Text> = ["0.001", "0.5", "1", "1", "2", "5", "40", "100"]

// The trunks range from empty to roomy, and some reserve more circuits than they have.
pub fn random_file(seed: u64, trunks: Size, routes: Size) -> Text {
  generate(seed, trunks, routes, Mix { module_sizes: ["1", "2", "4", "8", "30"] })
}

pub fn random_hours(seed: u64, trunks: Size, routes: Size) -> BusyHours {
  input.parse(random_file(seed, trunks, routes))
}

// Its modules are large and alike in price, so that there are few enough orders to try them all.
pub fn coarse_file(seed: u64, trunks: Size, routes: Size) -> Text {
  generate(seed, trunks, routes, Mix { module_sizes: ["6", "10", "30"], lowest_price: 20 })
}

pub fn coarse_hours(seed: u64, trunks: Size, routes: Size) -> BusyHours {
  input.parse(coarse_file(seed, trunks, routes))
}

// Its trunks are small enough to try every order, and one can often make up for another.
pub fn tight_file(seed: u64, trunks: Size, routes: Size) -> Text {
  mix = Mix { module_sizes: ["1", "1", "2"], installed: ["3", "6"], traffic: ["0.4", "1"] }
  via = List.filled_by(trunks, at => "t{at}").join(",")
  generate(seed, trunks, routes, mix) + "route long via={via} traffic=3 target=2%\n"
}

// Its traffic is heavy enough for the search to move several modules at a time.
pub fn heavy_hours(seed: u64, trunks: Size, routes: Size) -> BusyHours {
  mix = Mix { module_sizes: ["1", "1", "2"], traffic: ["520", "700.5", "1100"] }
  input.parse(generate(seed, trunks, routes, mix))
}

fn generate(seed: u64, trunks: Size, routes: Size, mix: Mix) -> Text {
  var rng = random.new(seed), text = ""
  for at in 0..trunks {
    installed = pick(edit rng, mix.installed)
    reserved = pick(edit rng, reserves)
    size = pick(edit rng, mix.module_sizes)
    price = mix.lowest_price + rng.below(20)
    text += "trunk t{at} installed={installed} reserved={reserved} module={size} price={price}\n"
  }

  var names = List.filled_by(trunks, at => "t{at}")
  for at in 0..routes {
    rng.shuffle(edit names)
    via = names.first_items(1 + rng.below(4)).join(",")
    traffic = pick(edit rng, mix.traffic)
    target = pick(edit rng, targets)
    class = pick(edit rng, ["ordinary", "ordinary", "priority"])
    text += "route r{at} via={via} traffic={traffic} target={target}% class={class}\n"
  }

  text
}

// Separate files for `count` hours on the trunks and routes of `file`. Each has its own reserves
// and targets, and from none to twice the traffic.
pub fn variations(seed: u64, file: Str, count: Size) -> List<Text> {
  var rng = random.new(~seed)
  List.filled_by(count, _ => {
    file.lines().map(line => line.words().map(word => vary(edit rng, word)).join(" ")).join("\n")
  })
}

fn vary(edit rng: random.Rng, word: Str) -> Text {
  match word.cut('=') {
    ("reserved", _) => "reserved={pick(edit rng, reserves)}"
    ("target", _) => "target={pick(edit rng, targets)}%"
    ("traffic", some(value)) => {
      erlangs = value.to_float() else panic("{value} isn't a number")
      "traffic={erlangs * F64(rng.below(5)) / 2.0}"
    }
    else => word
  }
}

// One file for all of these hours, with a shuffled list wherever they differ.
pub fn merged(seed: u64, files: [Text]) -> Text {
  var rng = random.new(seed), lines = List.filled_by(files.size, hour => "hour h{hour}")
  for row, line in files[0].lines() {
    by_hour = files.map(file => file.lines()[row].words().map(word => "{word}"))
    var words = List<Text>()
    for at in 0..line.words().count() {
      words.push(merged_word(edit rng, by_hour.map(hour => hour[at])))
    }

    lines.push(words.join(" "))
  }

  lines.join("\n")
}

fn merged_word(edit rng: random.Rng, by_hour: [Text]) -> Text {
  if by_hour.all(word => word == by_hour[0]) { return by_hour[0] }
  key = by_hour[0].cut('=').0
  var items = List.filled_by(by_hour.size, hour => by_hour[hour].replace("{key}=", "h{hour}:"))
  rng.shuffle(edit items)
  "{key}={items.join(",")}"
}
