// Why a request was refused. PROTOCOL.md explains each code.
pub table Refusal   | code: u8 {
  malformed         | 1
  try_later         | 2
  not_author        | 3
  id_taken          | 4
  unknown_addressee | 5
  bad_expiry        | 6
  over_quota        | 7
  unknown_notice    | 8
  bad_seal          | 9
}
