import ./samples { Name, Sample }
import ./shorthand { Store }

fn faults_in(entries: Str) -> List<Text> {
  faults(Store.parse("ribbons:\nservice lauds: antiphon psalm antiphon\n{entries}").ordo())
}

test "a day needs every part, and a common doesn't" {
  expect faults_in("common a\nlauds.psalm 1") == []
  expect faults_in("day a\nlauds.psalm 1") == ["a lauds.antiphon: missing text: a"]
}

test "a common's bad reference is found before any day borrows it" {
  expect faults_in("common a\nlauds.psalm < b") == ["a lauds.psalm: missing entry: a < b"]
  expect faults_in("common a\nlauds.psalm < a") == ["a lauds.psalm: circular reference: a < a"]
}

test "a reference to a part that no service lists is missing" {
  expect faults_in("common a\nlauds.psalm < a sext.psalm\nlauds.antiphon < a lauds.hymn") == [
    "a lauds.psalm: missing text: a < a sext.psalm",
    "a lauds.antiphon: missing text: a < a lauds.hymn",
  ]
}

test "a bad base is found even if nothing is borrowed from it" {
  expect faults_in("day a < b\nlauds.psalm 1\nlauds.antiphon 2") == ["a: missing entry: a < b"]
  expect faults_in("common a < a") == ["a: circular reference: a < a"]
}

test "a bad base is blamed on the entries that have to be mended" {
  expect faults_in("common a < b\ncommon b < c") == ["b: missing entry: b < c"]
  expect faults_in("common a < b\ncommon b < c\ncommon c < b")
    == ["b: circular reference: b < c < b", "c: circular reference: c < b < c"]
}

// A base is at fault if it's missing, or if the bases from there lead back to the entry.
fn expected_base_fault(sample: Sample, name: Name) -> Text? {
  var chain: List<Name> = [name]
  for _ in sample.names() {
    chain.push(try sample.base(chain[chain.size - 1]))
    chain_text = chain.map(link => link.name).join(" < ")
    if chain[1] is :lost { return "{name}: missing entry: {chain_text}" }
    if chain.last() == name { return "{name}: circular reference: {chain_text}" }
  }

  none
}

fn expected_faults(sample: Sample) -> List<Text> {
  var expected = List<Text>()
  for name in sample.names() {
    if expected_base_fault(sample, name) is some(fault) { expected.push(fault) }
    spots = if sample.days().has(name) {
      sample.all_spots(name)
    } else {
      sample.written_spots(name)
    }

    for lookup in spots.map(spot => sample.look_up(spot)) {
      if not lookup.is_found { expected.push(lookup.fault_text()) }
    }
  }

  expected
}

test "the faults are just those of the model, in every entry and service" (drawn: Sample) {
  for sample in [drawn, drawn.mended()] {
    expect faults(Store.parse(sample.source()).ordo()) == expected_faults(sample)
  }
}
