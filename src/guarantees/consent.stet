// The custodians' say in what's sampled.
part of guarantees

// Every entry that lets a researcher take material needs current consent for its specimen.
pub proof fn nothing_is_given_without_consent(ledger: Ledger, entry: Entry) {
  require admits(ledger, entry)

  claim if entry.event is :permit(permit) {
    has_consent(ledger, permit.researcher, permit.specimen, entry.on)
  }

  claim if entry.event is :extension(extension) {
    ledger.permits.get(extension.permit) is some(terms)
      and has_consent(ledger, terms.researcher, terms.specimen, entry.on)
  }

  claim if entry.event is :cut(cut) {
    ledger.permits.get(cut.permit) is some(terms)
      and has_consent(ledger, terms.researcher, terms.specimen, entry.on)
  }

  claim if entry.event is :loan(loan) {
    ledger.samples.get(loan.leftover) is some(terms)
      and has_consent(ledger, loan.researcher, terms.specimen, entry.on)
  }
}

// Once one of an individual's custodians withdraws, the researcher has no consent on any day.
pub proof fn a_withdrawal_stops_sampling(before: Ledger, it: Withdrawal, after: Ledger, day: Date) {
  require applies(before, :withdrawal(it), after)
  require before.collection.account(it.specimen) is some(fossil)
    and any fragment in fossil.fragments { fragment.custodians.has(it.custodian) }

  claim not has_consent(after, it.researcher, it.specimen, day)
}
