// The page sends every decision through here, so that it can tell its own changes to the list to
// review from other people's.
import calls { Seen }
import ../../src/returns { Version }
import ../../src/review
import ../../src/sales_return { Reason }

var decided = Set<Version>()

// Whether this tab has saved a decision on that version of a return.
pub fn has(version: Version) -> Bool { @decided.has(version) }

pub fn accept(seen: Seen<Version>) {
  await Server.review.accept(seen)
  @decided.add(seen.value)
}

pub fn send_back(seen: Seen<Version>, reason: Reason) {
  await Server.review.send_back(seen, reason)
  @decided.add(seen.value)
}

// Gives the number that were accepted.
pub fn accept_all(seen: Seen<List<Version>>) -> Int {
  count = await Server.review.accept_all(seen)
  for version in seen.value { @decided.add(version) }
  count
}
