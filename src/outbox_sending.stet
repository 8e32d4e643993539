// Gives each farmer's first waiting letter a job, and records what becomes of its tries.
part of outbox

// ## Lines and jobs

fn Outbox.first_waiting(self, farmer: Farmer) -> LetterKey? {
  @entries.all_by(it => it.waiting).under(farmer).limit(1).keys().first()
}

// Adds the job for a farmer's first waiting letter, if they have one.
fn Outbox.add_job(self, edit tx: Tx, farmer: Farmer) {
  key = @first_waiting(farmer) else return
  turn = @entries.read(key, entry => entry.turn) else panic("an index has only saved rows")
  (contractor, run_id, written_to, revision) = key
  job = Delivery { contractor, run_id, written_to, revision, turn }
  Deliveries {}.add(edit tx, contractor, job)
}

// A void job has nothing to send, since its letter is gone, or a correction has moved it in a line.
fn Outbox.is_void(self, job: Delivery) -> Bool {
  @entries.read(job.key(), entry => entry.turn) != job.turn
}

// Returns the job's letter, or none if the job is void.
pub fn Outbox.get(self, job: Delivery) -> Entry? {
  claim result == if @row(job.key())?.turn == job.turn { @row(job.key()) } else { none }

  if @is_void(job) { return none }
  @with_text(job.key(), try @entries.get(job.key()))
}

// Returns whom the job is for, or none if it's void.
fn Outbox.farmer_for(self, job: Delivery) -> Farmer? {
  if @is_void(job) { return none }
  @entries.read(job.key(), entry => entry.farmer(job.key()))
}

// Whether another letter to this farmer about this run is waiting behind the job's.
pub fn Outbox.has_newer(self, job: Delivery) -> Bool {
  farmer = @farmer_for(job) else return false
  @entries.all_by(it => it.waiting).under(farmer).limit(2).count() == 2
}

// ## Tries

fn Outbox.history_of(self, farmer: Farmer) -> History { @histories.get(farmer) else History {} }

// Save this before each try, and give a farmer one try at a time. Returns false if the job is
// void.
pub fn Outbox.begin_try(edit self, job: Delivery) -> Bool {
  farmer = @farmer_for(job) else return false
  var past = @history_of(farmer)
  past.begin_try(job.revision)
  @histories.put(farmer, past)
  true
}

// This goes by the farmer whom the try was for, since its letter may have been passed on.
pub fn Outbox.take_back_try(edit self, farmer: Farmer) {
  _ = @histories.update(farmer, past => past.take_back_try())
}

pub fn Outbox.set_unconfirmed_copies(edit self, job: Delivery, copies: Int) {
  if @is_void(job) { return }
  _ = @entries.update(job.key(), entry => entry.unconfirmed_copies = copies)
}

pub type Outcome = sent | canceled | failed

// A letter that failed is kept, so that the contractor can tell the farmer another way.
pub fn Outbox.settle(edit self, edit tx: Tx, job: Delivery, outcome: Outcome) {
  farmer = @farmer_for(job) else return
  match outcome {
    :sent => {
      @remove(job.key())
      @histories.put(farmer, History { ..@history_of(farmer), sent: job.revision })
    }
    :canceled => panic("only a job with nothing to send is canceled")
    :failed => _ = @entries.update(job.key(), entry => entry.has_failed = true)
  }

  @add_job(edit tx, farmer)
}
