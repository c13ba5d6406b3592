// Why the chains of a study's joins are the chains that the rules speak of.
part of cognates

proof fn same_chains(joins: Joins, study: Study) {
  require are_the_joins(joins, study)
  claim every a: Int {
    every b: Int { joins.connects(a, b) == are_connected(study, a, b) }
  }

  prove every a: Int {
    every b: Int {
      every chain: Chain {
        joins.leads(chain.words, a, b) == is_chain(study, chain.words, a, b)
      }
    }
  }
}

proof fn same_connections(first: Study, second: Study) {
  require every a: Int {
    every b: Int { are_joined(first, a, b) == are_joined(second, a, b) }
  }

  claim every a: Int {
    every b: Int { are_connected(first, a, b) == are_connected(second, a, b) }
  }

  prove every a: Int {
    every b: Int {
      every chain: Chain {
        is_chain(first, chain.words, a, b) == is_chain(second, chain.words, a, b)
      }
    }
  }
}

proof fn loans_stand_alone(study: Study, loan: Int) {
  require study.is_loan_or_twin(loan)
  claim every other: Int {
    if are_connected(study, loan, other) { other == loan }
  }
}
