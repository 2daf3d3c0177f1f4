// The files on one disk whose saves have failed, and which of them keep failing.

// How a file's saves have gone since one failed. Saves that overlap aren't retries.
type Attempts = failed_once | retrying | failed_again

// `failed_at` is when the file's last request failed, whether or not that was for a save.
type History { attempts: Attempts, failed_at: Duration }

pub type FailedSaves { by_file: Map<Int, History> = Map() }

pub fn FailedSaves.new() -> FailedSaves { FailedSaves {} }

// When a file's last request failed, if its save has been retried and has failed again.
pub fn FailedSaves.failed_again_at(self, file: Int) -> Duration? {
  history = try @by_file.get(file)
  if history.attempts == :failed_again { history.failed_at } else { none }
}

pub fn FailedSaves.note_save_begun(edit self, file: Int) {
  edit history = @by_file.get(file) else return
  if history.attempts == :failed_once { history.attempts = :retrying }
}

// `fails_saves` says whether any saves failed with the request. If any do, the newest does.
pub fn FailedSaves.note_request_failed(edit self, file: Int, fails_saves: Bool, now: Duration) {
  if edit @by_file.get(file) is some(history) {
    history.failed_at = now
    if fails_saves and history.attempts == :retrying { history.attempts = :failed_again }
  } else if fails_saves {
    @by_file[file] = History { attempts: :failed_once, failed_at: now }
  }
}

pub fn FailedSaves.forget(edit self, file: Int) { @by_file.swap_remove(file) }
