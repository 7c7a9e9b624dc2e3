// Generates small shorthand files, whose entries often refer to each other, and has a model of what
// they mean. The model shares no code with the program.

// The entry `lost` is never written, so a reference to it is missing.
pub type Name = a | b | c | d | lost
pub type Service = lauds | vespers
pub type Part = antiphon | hymn | collect

// A service may repeat a part, or not have it at all.
type Order = List<Part> where 1 <= it.size <= 8

type Length = Int where 0 <= it <= 9
type RibbonCount = Int where 0 <= it <= 3

type Note =
  | blank
  | printed(length: Length, has_title: Bool)
  | omitted
  | same_part(Name)
  | borrowed(Spot)
  | nameless(service: Service, part: Part)

// `notes` has a row for each service, and in it a note for each part.
data Draft { is_common: Bool, has_title: Bool, base: Name?, notes: [[Note; 3]; 2] }

// `marks` has a row for each service, and in it whether each part is marked.
pub data Sample {
  ribbon_count: RibbonCount,
  orders: [Order; 2],
  marks: [[Bool; 3]; 2],
  drafts: [Draft; 4],
}

// One part of one service in one entry.
pub data Spot { name: Name, service: Service, part: Part }

pub fn Spot.slot_text(self) -> Text { "{@service}.{@part}" }

// What's said at a part. The title may be empty.
pub data Passage { first: Int, last: Int, title: Text }

// Each text has a first page and a title of its own, so they show where it came from.
fn Spot.passage(self, length: Length, has_title: Bool) -> Passage {
  first = 1 + 3 * (6 * Int(@name) + 3 * Int(@service) + Int(@part))
  Passage { first, last: first + length, title: if has_title { "Ps. {first}:1-9 < à" } else { "" } }
}

fn Passage.pages_text(self) -> Text {
  if @first == @last { "{@first}" } else { "{@first}-{@last}" }
}

// A heading or a line, and then its title if it has one.
pub fn titled(text: Str, title: Str) -> Text {
  if title.is_empty() { text } else { "{text}: {title}" }
}

pub fn Sample.colors(self) -> List<Text> { List.filled_by(@ribbon_count, at => "color-{at}") }

pub fn Sample.title(self, name: Name) -> Text {
  if @drafts[Int(name)].has_title { "Feast of St. {name}" } else { "" }
}

fn Sample.names(self) -> List<Name> { Name.all[..@drafts.size] }
pub fn Sample.days(self) -> List<Name> { @names().filter(name => not @drafts[Int(name)].is_common) }
fn Sample.base(self, name: Name) -> Name? { try @drafts.get(Int(name))?.base }

// A service's parts in the abbey's order.
pub fn Sample.spots(self, name: Name, service: Service) -> List<Spot> {
  @orders[Int(service)].map(part => Spot { name, service, part })
}

pub fn Sample.marked_parts(self, service: Service) -> List<Part> {
  Part.all.filter(part => @marks[Int(service)][Int(part)] and @orders[Int(service)].has(part))
}

// Each part of each service, once.
pub fn Sample.all_spots(self, name: Name) -> List<Spot> {
  Set.of(Service.all.flat_map(service => @spots(name, service))).keys()
}

// The parts that an entry has a line for. The file has them in the opposite order to the abbey's.
fn Sample.written_spots(self, name: Name) -> List<Spot> {
  @all_spots(name).filter(spot => @note(spot) is not :blank).reversed()
}

fn Sample.note(self, spot: Spot) -> Note {
  if not @orders[Int(spot.service)].has(spot.part) { return :blank }
  @drafts[Int(spot.name)].notes[Int(spot.service)][Int(spot.part)]
}

fn Sample.line_text(self, spot: Spot) -> Text {
  match @note(spot) {
    :blank => panic("a blank note has no line")
    :printed(length, has_title) => {
      passage = spot.passage(length, has_title)
      titled(passage.pages_text(), passage.title)
    }
    :omitted => "omit"
    :same_part(lender) => "< {lender}"
    :borrowed(lent) => "< {lent.name} {lent.slot_text()}"
    :nameless(service, part) => "< {service}.{part}"
  }
}

pub fn Sample.source(self) -> Text {
  var text = "ribbons: {@colors().join(" ")}\n"
  for service in Service.all {
    text.add("service {service}: {@orders[Int(service)].map(part => part.name).join(" ")}\n")
    marked = @marked_parts(service).map(part => part.name)
    if not marked.is_empty() { text.add("marked {service}: {marked.join(" ")}\n") }
  }

  for name in @names() {
    var heading = if @days().has(name) { "day {name}" } else { "common {name}" }
    if @base(name) is some(base) { heading.add(" < {base}") }
    text.add("{titled(heading, @title(name))}\n")
    for spot in @written_spots(name) { text.add("  {spot.slot_text()} {@line_text(spot)}\n") }
  }

  text
}

// `chain` has each spot that was looked at, and `end` is the pages, "omitted" or what's wrong.
pub data Lookup { chain: List<Spot>, end: Text, is_found: Bool = false, passage: Passage? = none }

pub fn Sample.look_up(self, spot: Spot) -> Lookup { @look_from(spot, spot.name, []) }

// Each of the `earlier` spots comes with the entry that was "the same day" there.
fn Sample.look_from(self, spot: Spot, day: Name, earlier: [(Spot, Name)]) -> Lookup {
  path = earlier + [(spot, day)]
  chain = path.map(step => step.0)
  for at, (was, day_then) in earlier {
    goes_on = day != day_then and earlier[at..].any(step => @note(step.0) is :nameless(_, _))
    if was == spot and not goes_on { return Lookup { chain, end: "circular reference" } }
  }

  if spot.name is :lost { return Lookup { chain, end: "missing entry" } }
  match @note(spot) {
    :printed(length, has_title) => {
      passage = spot.passage(length, has_title)
      Lookup { chain, end: passage.pages_text(), is_found: true, passage }
    }
    :omitted => Lookup { chain, end: "omitted", is_found: true }
    :same_part(lender) => @look_from(Spot { ..spot, name: lender }, lender, path)
    :borrowed(lent) => @look_from(lent, lent.name, path)
    :nameless(service, part) => @look_from(Spot { name: day, service, part }, day, path)
    :blank => if @base(spot.name) is some(base) {
      @look_from(Spot { ..spot, name: base }, day, path)
    } else {
      Lookup { chain, end: "missing text" }
    }
  }
}

pub fn Lookup.is_simple(self) -> Bool { @is_found and @chain.size <= 2 }

pub fn Lookup.chain_text(self) -> Text {
  links = List.filled_by(@chain.size, i => {
    spot = @chain[i]
    is_same_slot = i == 0 or spot.slot_text() == @chain[i - 1].slot_text()
    if is_same_slot { "{spot.name}" } else { "{spot.name} {spot.slot_text()}" }
  })

  links.join(" < ")
}

pub fn Lookup.fault_text(self) -> Text {
  "{@chain[0].name} {@chain[0].slot_text()}: {@end}: {@chain_text()}"
}

// A base is at fault if it's missing, or if the bases from there lead back to the entry.
fn Sample.base_fault(self, name: Name) -> Text? {
  var chain: List<Name> = [name]
  for _ in @names() {
    chain.push(try @base(chain[chain.size - 1]))
    chain_text = chain.map(link => link.name).join(" < ")
    if chain[1] is :lost { return "{name}: missing entry: {chain_text}" }
    if chain.last() == name { return "{name}: circular reference: {chain_text}" }
  }

  none
}

// The lines that are followed for a common itself.
fn Sample.common_spots(self, name: Name) -> List<Spot> {
  @written_spots(name).filter(spot => match @note(spot) {
    :nameless(service, part) => not @orders[Int(service)].has(part)
    else => true
  })
}

// All that `check` should report.
pub fn Sample.faults(self) -> List<Text> {
  var expected = List<Text>()
  for name in @names() {
    if @base_fault(name) is some(fault) { expected.push(fault) }
    spots = if @days().has(name) { @all_spots(name) } else { @common_spots(name) }

    for lookup in spots.map(spot => @look_up(spot)) {
      if not lookup.is_found { expected.push(lookup.fault_text()) }
    }
  }

  expected
}

// Most drawn days have a bad reference somewhere. This gives a text to the last spot that could
// have one on each broken chain, so every part is found, and long chains stay long.
pub fn Sample.mended(self) -> Sample {
  var sample = copy self
  for name in @names() {
    for spot in @all_spots(name) {
      lookup = sample.look_up(spot)
      if lookup.is_found { continue }
      last = lookup.chain.last_where(
        link => link.name is not :lost and @all_spots(link.name).has(link)
      ) else spot
      sample.drafts[Int(last.name)].notes[Int(last.service)][Int(last.part)] =
        :printed(lookup.chain.size % 10, has_title: spot.part is :hymn)
    }
  }

  sample
}

// Few drawn chains come back to a spot for another day. This leaves one part in each service, gives
// every entry a base and points every reference at a real spot, so that many do.
pub fn Sample.crowded(self) -> Sample {
  var sample = Sample { ..self, orders: [[:hymn], [:hymn]] }
  for edit draft in sample.drafts {
    draft.base = written(draft.base else :a)
    for edit notes in draft.notes {
      notes[Int(Part.hymn)] = match notes[Int(Part.hymn)] {
        :blank | :printed(_, false) | :same_part(_) => :blank
        :printed(length, true) => :printed(length, true)
        :omitted => :nameless(:lauds, :hymn)
        :borrowed(lent) => :borrowed(Spot { ..lent, name: written(lent.name), part: :hymn })
        :nameless(service, _) => :nameless(service, :hymn)
      }
    }
  }

  sample
}

pub fn Sample.without_commons(self) -> Sample {
  var sample = copy self
  for edit draft in sample.drafts { draft.is_common = false }
  sample
}

fn written(name: Name) -> Name {
  if name is :lost { :a } else { name }
}
