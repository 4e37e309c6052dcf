// Why a request was rejected. The sender gets "ERR" and the case's name. README.md lists these,
// along with `line_too_long`, which talk.send_goodbye sends as the connection ends.
pub type Rejection =
  | unknown_command
  | bad_arguments  // There are too many, or too few.
  | sign_in_first
  | bad_token
  | forbidden  // A reader tried to change a route.
  | bad_signature
  | bad_name
  | bad_time
  | bad_window
  | same_site  // A pair needs two different sites.
  | route_too_long
  | too_many_pairs
  | too_many_changes  // One pair's route has changed too often.
  | too_late          // The time of a change that's to be canceled has come.
  | no_such_change
  | bad_span  // It doesn't end after it starts.
  | bad_counts
  | span_too_long
  | in_future
  | too_old
  | overlap  // A different report already covers some of that time, for that pair.
  | too_many_reports
  | try_again  // The change may or may not have been saved.
