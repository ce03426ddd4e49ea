pub type Count = Int where it >= 1
pub type Timeout = Duration where it > 0s

pub data Settings {
  // Text with fewer letters than this is only searched for on Enter.
  min_letters: Count = 2,

  // Longer text is never searched for. It comes from a browser, which could send any amount.
  max_text_bytes: Count = 256,

  // How many suggestions are shown. A server that gives more lets more text be narrowed locally.
  max_rows: Count = 8,

  // The most places that are kept from one reply. A longer one counts as cut short.
  max_places: Count = 100,

  // How long a request may take before it's canceled, and counts as failed.
  request_timeout: Timeout = 5s,

  // How long Enter waits for an answer before the text is submitted as typed.
  enter_timeout: Timeout = 1.5s,
}
