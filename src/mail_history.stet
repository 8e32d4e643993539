// What the relay has been offered for one farmer, about one run. A letter leaves the outbox once
// it's sent, so this is how a correction knows not to send an older one after it.

// Each is a letter's revision, or 0 if there's none.
pub data History {
  sent: Int = 0,     // the newest that the relay took
  offered: Int = 0,  // the newest that it was asked to take, before the latest try
  trying: Int = 0,   // the latest try's, unless that's known to have offered nothing
}

// A try counts from before it begins, since a correction or a crash may come in the middle of it.
pub fn History.begin_try(edit self, revision: Int) {
  @offered = @newest_offered()
  @trying = revision
}

// The latest try ended before the relay heard of its letter.
pub fn History.take_back_try(edit self) { @trying = 0 }

pub fn History.newest_offered(self) -> Int { max(@offered, @trying) }

// The oldest revision that may be passed on. An older letter would follow a newer one at the new
// address, or would leave the farmer with old dates, as the newer one isn't there to follow it.
pub fn oldest_to_pass(from: History, to: History) -> Int { max(from.sent, to.newest_offered()) }
