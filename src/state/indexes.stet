// How the queue finds a submission: by its place in line, by a run's id, or by when a run expires.
part of state

// `line` has every submission. `ready` has those with a waiting job that hasn't expired, and
// `retries` has those whose waiting jobs all have.
pub data SubmissionIndexes {
  line: store.Index<Int>,
  ready: store.Index<Int>,
  retries: store.Index<(Rank, Moment)>,
  run: store.Index<Text>,
  expiry: store.Due,
}

pub SubmissionIndexes is store.Indexes<(Text, Text), Submission> {
  fn add_keys(edit self, _key: (Text, Text), submission: Submission) {
    claim every place: Int {
      @line.has(place) == (old @line.has(place) or submission.place() == place)
    }

    // A submission is queued just when it has a job waiting: by its place, or if that job has
    // expired, by the job's rank.
    claim every place: Int {
      @ready.has(place)
        == (old @ready.has(place)
          or (priority.next(submission.suite)?.rank.has_expired() == false
            and submission.place() == place))
    }

    claim every turn: (Rank, Moment) {
      @retries.has(turn)
        == (old @retries.has(turn)
          or (priority.next(submission.suite)?.rank == turn.0
            and turn.0.has_expired()
            and submission.submitted_at == turn.1))
    }

    // Each run can be found by its id, and no other id leads here.
    claim every id: Text {
      @run.has(id) == (old @run.has(id) or submission.suite.has_run(id))
    }

    // The submission is due by the time that any of its runs expires.
    claim every job: Job {
      if submission.suite.run_of(job) is some(run) {
        any due: Moment { @expiry.index.has(due) and due <= run.expires_at }
      }
    }

    // It's never due when there's nothing to take back.
    claim every due: Moment {
      if @expiry.index.has(due) and not old @expiry.index.has(due) {
        any job: Job { submission.suite.run_of(job)?.expires_at == due }
      }
    }

    @line.add(submission.place())
    if priority.next(submission.suite) is some(next) {
      if next.rank.has_expired() {
        @retries.add((next.rank, submission.submitted_at))
      } else {
        @ready.add(submission.place())
      }
    }

    runs = submission.suite.running()
    add_run_ids(edit @run, runs)
    @expiry.add(runs.map(running => running.run.expires_at).min())
  }
}

// If `add_keys` had this loop itself, a proof wouldn't know which rows the queue has.
fn add_run_ids(edit index: store.Index<Text>, runs: [Running]) {
  claim every id: Text {
    index.has(id) == (old index.has(id) or runs.any(running => running.run.id == id))
  }

  for running in runs { index.add_unique(running.run.id) }
}

pub fn State.back_of_line(self) -> Int {
  claim @is_all_ahead_of(result)

  [last] = @submissions.all_by(it => it.line).reversed().limit(1).values() else return 0
  last.place() + 1
}

pub spec fn State.is_all_ahead_of(self, place: Int) -> Bool {
  every key: (Text, Text) {
    if @submissions.row(key) is some(submission) { submission.place() < place }
  }
}
