// Runs an upload action for each closed interval.

import error
import ./counters { Report }

// `name` says which action a failure came from.
pub data Upload { name: Text, send: later fn(Report) fails error.Error }

pub data UploadFailure { upload: Text, interval: Int, error: error.Error }

pub type Uploader { upload: Upload }

pub fn Uploader.new(take upload: Upload) -> Uploader { Uploader { upload } }

// Makes the first attempt at each report.
pub fn Uploader.send_new(edit self, reports: [Report], edit failures: List<UploadFailure>) {
  claim attempt.calls.size == reports.size
  claim before attempt(_, report) { reports.get(attempt.calls.size) == report }

  for report in reports {
    if attempt(@upload, report) is some(failure) { failures.push(failure) }
  }
}

// Returns none if the action succeeded.
fn attempt(upload: Upload, report: Report) -> UploadFailure? {
  upload.send(report) catch e {
    return UploadFailure { upload: upload.name, interval: report.number, error: e }
  }

  none
}
