// Why a Roller's site or actions were refused. sites.stet and uploads.stet have the checks.

pub type SetupError =
  | no_detectors
  | duplicate_detector(Text)
  | threshold_not_positive
  | threshold_too_long
  | negative_grace
  | start_too_early
  | duplicate_upload(Text)
  | timeouts_too_long

SetupError is Shown {
  fn text(self) -> Text {
    match self {
      :no_detectors => "a site needs at least one detector"
      :duplicate_detector(name) => "two detectors are named {name}"
      :threshold_not_positive => "the gap threshold has to be more than zero"
      :threshold_too_long => "the gap threshold has to be less than fifteen minutes"
      :negative_grace => "the grace period can't be negative"
      :start_too_early => "the first interval would start before the earliest Moment"
      :duplicate_upload(name) => "two upload actions are named {name}"
      :timeouts_too_long =>
        "the upload actions' timeouts have to add up to less than fifteen minutes"
    }
  }
}
