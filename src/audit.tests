import ./samples { Sample }
import ./shorthand { Store }

fn faults_in(entries: Str) -> List<Text> {
  faults(Store.parse("ribbons:\nservice lauds: antiphon psalm antiphon\n{entries}").ordo())
}

test "a day needs every part, and a common doesn't" {
  expect faults_in("common a\nlauds.psalm 1") == []
  expect faults_in("day a\nlauds.psalm 1") == ["a lauds.antiphon: missing text: a"]
}

test "a common's bad reference is found before any day borrows it" {
  expect faults_in("common a\nlauds.psalm < b") == ["a lauds.psalm: missing entry: a < b"]
  expect faults_in("common a\nlauds.psalm < a") == ["a lauds.psalm: circular reference: a < a"]
}

test "a reference to a part that no service lists is missing" {
  expect faults_in("common a\nlauds.psalm < a sext.psalm\nlauds.antiphon < a lauds.hymn") == [
    "a lauds.psalm: missing text: a < a sext.psalm",
    "a lauds.antiphon: missing text: a < a lauds.hymn",
  ]
}

test "a common's nameless line is left to the days, unless no day could supply the part" {
  expect faults_in("common a\nlauds.psalm < lauds.antiphon") == []
  expect faults_in("common a\nlauds.psalm < lauds.psalm") == []
  expect faults_in("common a\nlauds.psalm < sext.psalm\nlauds.antiphon < lauds.hymn") == [
    "a lauds.psalm: missing text: a < a sext.psalm",
    "a lauds.antiphon: missing text: a < a lauds.hymn",
  ]
}

test "a common that's named has to supply the part that its nameless line points to" {
  expect faults_in("common a\nlauds.psalm < lauds.antiphon\ncommon b\nlauds.psalm < a")
    == ["b lauds.psalm: missing text: b < a < a lauds.antiphon"]
}

test "a bad base is found even if nothing is borrowed from it" {
  expect faults_in("day a < b\nlauds.psalm 1\nlauds.antiphon 2") == ["a: missing entry: a < b"]
  expect faults_in("common a < a") == ["a: circular reference: a < a"]
}

test "a bad base is blamed on the entries that have to be mended" {
  expect faults_in("common a < b\ncommon b < c") == ["b: missing entry: b < c"]
  expect faults_in("common a < b\ncommon b < c\ncommon c < b")
    == ["b: circular reference: b < c < b", "c: circular reference: c < b < c"]
}

test "each missing day is reported, with its WHEN as it was written" {
  expect faults_in("evening: lauds\non easter+0: b eve b\non monday: a\ncommon a")
    == ["on easter+0: missing day b", "on easter+0: missing day b", "on monday: missing day a"]
}

test "a clash isn't a fault of the file" {
  expect faults_in("on monday: a\non monday: a\nday a\nlauds.psalm 1\nlauds.antiphon 2") == []
}

test "the faults are just those of the model, in every entry and service" (drawn: Sample) {
  for sample in [drawn, drawn.mended(), drawn.crowded()] {
    expect faults(Store.parse(sample.source()).ordo()) == sample.faults()
  }
}
