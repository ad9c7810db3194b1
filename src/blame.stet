// Works out which record keeps killing a source's decoder. To the claims here, a record is its
// position among that source's records.

// A process died while the answers to the records in `first..end` were due, of which there's at
// least one.
pub spec data Death { first: Int, end: Int }

// All that a Blame has been told, and all that it has decided.
pub spec data History {
  settled: Int,  // How many records have had their outcome.
  deaths: List<Death>,
  fatal: List<Int>,
}

// How many processes have died while this record's answer was the next one due.
pub spec fn strikes(deaths: [Death], record: Int) -> Int {
  deaths.count(death => death.first == record)
}

// Whether the process had been sent one of the fatal records, and hadn't answered it.
spec fn is_explained(death: Death, fatal: [Int]) -> Bool {
  any record in fatal { death.first <= record < death.end }
}

// How many processes have died with this record unanswered, and no fatal one to explain it.
spec fn unexplained(deaths: [Death], fatal: [Int], record: Int) -> Int {
  deaths.count(death => death.first <= record < death.end and not is_explained(death, fatal))
}

pub type Blame {
  is_retrying: Bool = false,  // The first waiting record has already seen one process fail.
  // How many of the first waiting records may be what a process failed on. It could be any that it
  // hadn't answered, since the answers that it was holding died with it.
  pub readonly suspects: Size = 0,
  pub readonly history: ProofOnly<History> =
    proof_only(History { settled: 0, deaths: [], fatal: [] }),
}
  // A record is only marked after two deaths, and one of those can't be another record's fault.
  claim every record in @history.fatal {
    strikes(@history.deaths, record) == 2
      and any death in @history.deaths { death.first == record and death.end == record + 1 }
  }
  // The records that are marked cost three deaths each at most, however many others there are.
  claim @history.deaths.count(death => is_explained(death, @history.fatal))
    <= 3 * @history.fatal.size
  // One that's still waiting has cost two at most: one among others, and one as the first.
  claim every ahead: Size {
    unexplained(@history.deaths, @history.fatal, @history.settled + ahead)
      <= Int(ahead < @suspects) + Int(ahead == 0 and @is_retrying)
  }
  claim strikes(@history.deaths, @history.settled) == Int(@is_retrying)
  claim every death in @history.deaths { death.first <= @history.settled }
  claim every record in @history.fatal { record < @history.settled }
  claim not @is_retrying or @suspects > 0

pub fn Blame.new() -> Blame { Blame {} }

// A suspect has to go alone, so that another failure can't be the fault of a record behind it.
pub fn Blame.is_first_suspect(self) -> Bool { @suspects > 0 }

// The first waiting record has had its outcome, without being fatal.
pub fn Blame.clear_first(edit self) {
  claim @history == History { ..old @history, settled: old @history.settled + 1 }
  claim @suspects == max(old @suspects - 1, 0)

  @is_retrying = false
  if @suspects > 0 { @suspects -= 1 }
  @history = proof_only(History { ..@history, settled: @history.settled + 1 })
}

// Counts a death with this many requests unanswered. Returns true if that makes the first waiting
// record fatal, which settles it.
pub fn Blame.count_death(edit self, unanswered: Size) -> Bool {
  proved require unanswered == 1 or (unanswered > 1 and not @is_first_suspect())
  spec first = old @history.settled
  spec death = Death { first, end: first + unanswered }
  claim result == (strikes(@history.deaths, first) == 2)
  claim @history.deaths == old @history.deaths + [death]
  claim @history.settled == first + Int(result)
  claim @history.fatal == if result { old @history.fatal + [first] } else { old @history.fatal }
  claim @suspects == if result { 0 } else { max(old @suspects, unanswered) }

  @history = proof_only(History { ..@history, deaths: @history.deaths + [death] })

  // One failure may have nothing to do with the record, as when a decoder leaks memory.
  if not @is_retrying {
    @is_retrying = true

    // Earlier suspects stay so, since this failure may not be the one that they're suspected of.
    @suspects = max(@suspects, unanswered)
    return false
  }

  // A fatal record explains the failure, which clears those behind it.
  @is_retrying = false
  @suspects = 0
  proof marking_explains(@history.deaths, @history.fatal, first)
  @history = proof_only(History { ..@history, settled: first + 1, fatal: @history.fatal + [first] })
  true
}

// Marking a record only explains the deaths at which it was unanswered.
proof fn marking_explains(deaths: [Death], fatal: [Int], record: Int) {
  claim deaths.count(death => is_explained(death, fatal + [record]))
    == deaths.count(death => is_explained(death, fatal)) + unexplained(deaths, fatal, record)
}
