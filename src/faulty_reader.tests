import ./shorthand { OldAnswer, Pages, Shorthand, Store }

// The real readers always agree, so only a faulty old reader shows that they're being compared.
// This one gives page 999 for the last part of every service.
pub data FaultyReader {}

pub FaultyReader is Shorthand {
  forward parse, ordo

  fn old_read(self, store: Store, day: Str, service: Str) -> List<OldAnswer> {
    var answers = store.old_read(day, service)
    answers[answers.size - 1].wording = :printed(Pages { first: 999, last: 999 }, "")
    answers
  }
}
