// The example permit, for the tests of several modules.
import ./calendar { Minute }
import ./permit { Permit }

const permit_bytes: [u8] = embed "../example/permit.json"

pub fn permit_json() -> Text { permit_bytes.utf8_lossy() }

pub fn sample_permit() -> Permit { Permit.from_json(permit_bytes) }

// Takes a day of July 2027 and a time, as in "09 21:30".
pub fn july(day_and_time: Str) -> Minute {
  sample_permit().calendar.parse("2027-07-{day_and_time}")
}
