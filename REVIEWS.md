# Reviews

## 2027-01-08, of commit 0eec2f7

### What was tried
All of it was on the built server, with the demo phone. These went right:
- 120 phones synced three times each, over 25,000 posted and carried notices. They had limits from 64 to 65,535, lost and repeated datagrams, tied expiries, and notices that the server had never seen. Each got just what it lacked, once and in order, with the right receipts and no reply over its limit.
- Five kills while 16 phones posted and confirmed lost nothing that had been answered.
- With each data file cut short, emptied, altered or removed, the server either exited with 4 or still had the six notices that were looked for. A folder behind a link opened.
- A full memory emptied once its notices expired.
- Early emergencies of 472 and 473 bytes, Sindhi text, terminal escapes, addressees 0 and 65,535, IPv6, and rosters with CRLF, a byte order mark or repeats.

A wrong server clock and a full disk weren't tried.

### Bugs, worst first
**1. When memory is full, summaries can go unanswered until a restart, and those phones get nothing.**
- Input: Start the server with `STET_MEMORY=96M`. Post routine notices with 1,000 bytes of text to volunteers 101 to 300, until they stay refused, at about 4,700. Each of the 200 phones holds all but three. They sync at a limit of 1,472, 16 at a time. An emergency that was posted first also waits for 300.
- Right answer: All 200 finish. NOTES.md says that when memory is full, "phones can still fetch and confirm", and rule 6 that summaries can't keep failing forever.
- What happened: 59 ended with "the server isn't answering". A minute later, with no other caller, phone 300's `sync` still exited with 1 after 39 seconds, without its emergency. The server logged `task stopped: Memory (the process's limit is 96 MB, with 81 MB in use …`. It still answered a bare `list` or `fetch`, and a phone with a small inbox. After a restart, the same `sync` took 0.6 seconds.
- It happened in all five such runs, to between 16 and 59 phones. Two of those had texts of 20 bytes, one of them at 256M with 14,000 notices. When the phones synced one at a time, all finished.
- One phone is enough if its inbox is larger. With 96M filled in that way, a phone that lacked 5 of 20,000 short notices synced, but one with 30,000 or 50,000 got no answer. A restart didn't help the one with 50,000.

**2. The demo phone can't sync on a slow link, even one that loses nothing.**
- Input: One emergency waits for a phone with an empty folder. It runs `sync` through a relay that delays each datagram by 2.5 seconds each way, give or take 5%.
- Right answer: It prints the emergency and finishes, in three round trips or about 15 seconds. SPEC.md is about weak connections, and no document sets a limit on delay.
- What happened: The server's replies reached the phone, but after 20 requests and about 55 seconds it said "the server isn't answering", having printed nothing. That was so in all ten runs, in all ten with a round trip of 7 seconds, and `post` failed likewise. At 3 seconds, seven of ten syncs failed. At 1.5 seconds it worked.

**3. One notice that the server doesn't know hides an author's other receipts.**
- Input: Phone 4 posts six notices. Its folder also gets a copy of one, named `ID (1).notice`, with its last two bytes cut off. NOTES.md counts that as a whole notice. It runs `receipts`.
- Right answer: The receipts of all six, as when a file is skipped or a sealed notice hasn't reached the server.
- What happened: It printed two of the six, then `refused, for reason 8 in PROTOCOL.md`, and exited with 1. It didn't name the file.

**4. The demo phone's `post` blames the server, or crashes, on a notice that `write` refuses plainly.**
- Input: `post urgent` with a text of 720 Sindhi letters (1,440 bytes), or to volunteer 70000, or to 256 addressees.
- Right answer: It says at once what's wrong with the notice.
- What happened: The long text took 40 seconds and ended with "the server isn't answering", so its author would go on looking for a better signal. The other two ended in a traceback, with `struct.error`.

**5. A notice that reaches the folder during a `sync` is printed as new.**
- Input: An emergency waits for phone 6, on a link with a round trip of 0.8 seconds. Its file is copied in 0.7 seconds after `sync` starts, before the first summary is sent.
- Right answer: It's confirmed and not printed, by rule 16.
- What happened: It was printed as new. Two overlapping syncs of one folder also both print it. Nothing is lost.

### For the owner to decide
Each of these was seen, and may be deliberate, but could hurt a user.
- **Should a phone show an emergency that it confirms?** One that was copied in is confirmed but never printed, and no command shows it. A boatman who carries one that's addressed to him sees only `carried ID`, while its author is told that he has it.
- **Should a phone's own emergencies come before what it carries?** With 60 notices whose seals were void, and a round trip of half a second, the first summary was the 66th request of every `sync`, and the emergency took 33 seconds. When a long carry and a short one got no answer, it took 80.
- **Should a `post` that hears no reply keep its notice?** With the replies lost, it said "the server isn't answering", though the notice was posted. Running it again sent "Send 50 tents" to the addressee twice, and `receipts` only knew of the second.
- **Should an emergency for a large group come early?** The 472 bytes include two for each addressee. So an emergency for 200 volunteers has room for 64 bytes of text in a `larger`, and one of 36 Sindhi letters didn't fit even a `lists`. One that doesn't fit holds back the short ones behind it. This bears on the open question in NOTES.md.
- **Should a phone say when a sealed notice has expired uncarried?** `write --hours -1` prints `written`, as a phone whose clock is days slow would. Carriers then pass over it in silence, and its author's `receipts` says that it "hasn't reached the server yet".
- **Is knowing 2,000 requests still enough?** Someone with no key replayed 2,100 of a volunteer's requests from the same address, and all ten of that volunteer's new emergencies were refused. With 1,900, all ten were posted. One `sync` of 700 of the largest notices, at a limit of 512, would make over 2,000.
- **Should one author be able to stop everyone's emergencies?** At 96M, one author filled memory with 4,742 notices, under half their quota. Another volunteer's emergency was then told to try later.

The owner has already accepted these, which behaved as README.md says: a forged notice with a real one's id confirms it, a shut-out phone's notices are still sent, a replacement phone isn't sent what was confirmed, and an eavesdropper can cost a phone a byte-for-byte retry.

## 2027-01-08, of commit 772b55d

### What was tried
This looked where the review above didn't, on the built server with the demo phone. The clock and the disk faults were faked for the server's process alone. These went right:
- With the clock 12 hours or 400 days slow for a minute, nothing was lost. At 400 days, new posts were refused until it was put right.
- With a disk that took no writes, failed every seventh sync, or was full for every ninth write, no post that had been answered was lost. The server recovered without a restart. Syncs of 50 ms and 2.5 seconds were tried too.
- With the data folder removed, moved or replaced while in use, posts were refused, and none was answered as saved.
- Three phones each held most of 200,000 notices, and got just the 5, 50 or 2,000 that they lacked.
- 5,000 notices for 200 addressees each expired at once. No post waited a tenth of a second, and a live notice stayed.
- All 65,536 volunteers of the largest roster were answered. A stranger's flood of junk didn't stop a post or a sync. A second server on the same port, and a roster that isn't UTF-8, were refused plainly.
- With memory full, a repeated `post` or `carry` still got `posted`.
- A sealed notice that was renamed along with its seal, or was in a folder twice, was carried once.

A server with several addresses wasn't tried.

### Bugs, worst first
**1. Ordinary requests can get every post refused until a restart, with the mailbox nearly empty.**
- Input: Start the server with `STET_MEMORY=96M` and 2,000 volunteers. One after another, each sends 1,100 plain `fetch` requests, all of which are answered. A phone would send that many in a few hundred syncs. Only 13 short notices are ever posted. Volunteer 1 then posts an emergency.
- Right answer: `posted`. The mailbox is a few hundred bytes, and nobody is over a quota or a rate. README.md says that the server only remembers as many requests as it has room for, not that they take the room that notices need.
- What happened: From about the 1,300th volunteer on, every post that was tried was told to try later, and the server logged `memory is full, so nothing was saved`. The demo phone gave up after 38 seconds with "the server isn't answering". It did so again after the notices had been confirmed and the server had been idle for two minutes. After a restart, the post took 0.1 seconds.
- At 256M, the same began at about the 3,500th volunteer.

**2. An emergency that the demo phone can't print is confirmed without ever being shown.**
- Input: Volunteer 1 posts the emergency "ٻيڙيون گهرجن" for 2, and then the urgent "Road closed". Phone 2 runs `sync` with an output that isn't UTF-8, set by `PYTHONIOENCODING=cp1252`. It then runs `sync` again, with UTF-8.
- Right answer: The emergency is shown, with a stand-in for each letter that the output lacks, or else the second `sync` shows it. At the least, its author isn't told that it got through.
- What happened: The first `sync` printed nothing, and ended in a traceback with `UnicodeEncodeError`. The second printed only "Road closed". Volunteer 1's `receipts` said of the emergency `confirmed by [2], and 0 to go`.
- The Arabic code page cp1256 did the same, as did `LC_ALL=C PYTHONUTF8=0`. `LC_ALL=C` alone was fine.

**3. When memory is full, even a bare `fetch` can go unanswered.** This widens the first bug of the review above, which found that a bare `fetch` still worked. So mending summaries alone may not be enough.
- Input: At 96M, post routine notices with 20 bytes of text to volunteers 101 to 300, until they stay refused, at about 4,900. The 200 phones hold nothing. They fetch and confirm it all at a limit of 1,472, 16 at a time, and never send a summary.
- Right answer: All 200 finish. NOTES.md says that when memory is full, "phones can still fetch and confirm".
- What happened: 19 ended with "the server isn't answering". Thirty seconds later, with no other caller, one of them sent a `fetch` with no ids, and got no reply. The server logged `task stopped: Memory … with 83 MB in use, and this task is using 115 KB and asked for 7 KB more`.
- It's hard to repeat. It happened in one of five runs at 16 at a time, and in none of four at 1, 32, 100 and 200 at a time.

### For the owner to decide
Each of these was seen, and may be deliberate, but could hurt a user.
- **Should shutting out one phone stop a notice for everyone else?** Volunteer 10 wrote "Bund breached" for 11, 12 and 13, offline. Then 13 was taken off the roster. The carrier was refused for reason 5, so 11 wasn't sent it, and its author's `receipts` only said that it "hasn't reached the server yet". A `post` to the same group was refused too, without saying which addressee was at fault.
- **Should a minute of a fast clock lose every waiting notice?** With the server's clock 3 days fast for 65 seconds, two emergencies of 48 hours were removed. Once it was put right, their addressee's `sync` printed nothing and exited with 0, while `receipts` still said "1 to go". NOTES.md says that such a notice comes back if it's posted or carried again, but no command of the demo phone does that. Even its author's `sync`, with the seal, carried nothing.
- **And every receipt?** At 10 days fast, the records and receipts went too, so `receipts` was refused for reason 8. A sealed notice was then wanted and carried again. NOTES.md says that a removed notice is "still on record", which is only so until the clock is a week past its expiry.
- **Should a server that can't save still send emergencies?** With its disk taking no writes, a phone that held one unconfirmed routine notice got nothing, and said "the server isn't answering" after 38 seconds. A bare `fetch` brought its emergency at once, and a phone with an empty folder got its own. NOTES.md has the server's half of this. The phone also blames the link when it has been told twenty times to try later.
- **Should a phone show an emergency that it couldn't store, or was cut off from showing?** One with no room for the file printed only the error. One that was killed just after it stored "Leave now" confirmed that at its next `sync`, and never printed it. Rule 16 asks for that, so this goes with the first question of the review above.
- **Should a phone look in the folders inside its own?** README.md passes notices by `cp -r tmp/phone-2 tmp/phone-3`. If phone 3 has synced before, that makes a folder inside its folder. A sealed emergency that was passed that way was never carried, and nothing was said.
