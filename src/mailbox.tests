import ./samples { notice_bytes }

test "a notice can be posted twice, but a different one can't take its id" {
  var mailbox = Mailbox {}
  rice = notice.parse(notice_bytes("rice"))
  mailbox.post(rice)
  mailbox.post(rice)

  var impostor = notice.parse(notice_bytes("sand"))
  for i in 0..8 { impostor.digest[i] = rice.digest[i] }
  expect mailbox.post(impostor) fails :id_taken
  expect mailbox.notices.all().values() == [rice]
}
