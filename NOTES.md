# Notes

## Open questions about the spec
- **Is it right to take fewer notices, so that all of them can be confirmed?** Confirming a mailbox can take a third as much memory again. So for rule 19, new notices stop at about two thirds of memory, and not at the store's three quarters. At 96M, that's about 3,900 of the largest notices in place of 4,700. Raising `STET_MEMORY` by a fifth makes up for it.

## Rules that must always hold
1. A summary that fails to decode never acknowledges anything.
2. I'm only recorded as having a notice if my own phone said that it holds it.
3. A notice remains until all its addressees confirm it or it expires, even if the server crashes.
4. Every reply fits my datagram limit, and even a limit of 64 bytes never keeps a notice from me.
5. I get the most urgent of my missing notices first.
6. Summaries can't keep failing forever: repeated failures fall back to explicit lists.
7. Once my list or summary is acknowledged, each notice in it that was waiting for me is confirmed.
8. A notice's text is only for its addressees, and a receipt for its author and whoever gave it. No reply to anyone else depends on them.
9. Someone who only copies my recent requests can't get my new ones refused.
10. No two volunteers on a running server have the same key.
11. The demo phone never confirms a notice that a power cut could still take from it.
12. No notice goes out in my name unless my own key signed its post or sealed it, exactly as it's sent.
13. Carrying or offering a notice never confirms it, and tells the carrier nothing of who has.
14. Nothing that the demo phone carries keeps it from its own notices.
15. An emergency that's sent early keeps waiting for me until my phone confirms it or it expires.
16. The demo phone never prints as new a notice that it already holds.
17. The demo phone never confirms an emergency that it hasn't shown me.
18. Requests that save nothing never leave the server without room for a post.
19. Even when memory is full, I can get and confirm every notice that waits for me.

## Other rules
PROTOCOL.md gives the sizes, quotas and replies.
- Holding a notice confirms it. A summary that decodes confirms the notices in it, wherever the phone got them. Sending a notice confirms nothing.
- The phone numbers its three attempts at a summary, so a datagram that the network repeats doesn't count twice.
- A first summary that fails brings the caller's emergencies, whatever its span. So each failing part of a split one brings them again, even those that the phone holds but hasn't confirmed.
- Early emergencies stop before the first that doesn't fit whole, and none goes ahead of its turn.
- Only its author may `post` a notice, but anyone on the roster may `carry` it with its author's seal. That counts as the author's post, except that it spends the carrier's allowance of requests.
- An offer only shows that a notice is on record to someone who has its seal.
- A confirmation is final. A phone that loses a notice after confirming it isn't sent it again.
- A confirmation that arrives after the notice expired, or before it was posted, isn't recorded. In the second case, the phone's next summary confirms it.
- A notice can't be edited or withdrawn. Its author posts another.
- Expiry goes by the server's clock. If that ran fast and is corrected, a notice that it removed only comes back when it's posted or carried again. It's still on record, so an offer doesn't ask for it, unless that clock got a week past its expiry. Then its record and its receipts are gone too, and it counts as a new notice.
- If putting such a notice back can't be saved, its author is told to try later. Any other carrier gets `posted`, since a refusal would show that someone hasn't confirmed it. The server logs the failure, and the notice stays away until it's brought again.
- A volunteer who's taken off the roster still counts as an addressee, so their notices remain until they expire.
- Repeating a post that's on record gets `posted`, even if the notice has since expired or an addressee has left the roster.
- If confirmations can't be saved, the whole request is refused, and no notices are sent with it. Part of a long summary may have been recorded by then.
- When memory is full, receipts keep it full until a week after their notices expire. A repeated post or carry still gets `posted`.
- The demo phone takes a `.notice` file as whole if it's well formed and, where its name is an id, has that id. It skips one that it can't read. If it can't sync one to disk that's addressed to it or that it's writing, the command stops with an error.
- If the demo phone is sent a notice that it already holds, byte for byte, it confirms it without storing or printing it again. That includes one that has expired by its own clock, except that an emergency which was never shown is first printed as held.
- An emergency counts as shown once its line has been written out and the folder has its `.shown` file, whose name depends on the volunteer's key. Without that file, it's shown again as held, as after a change of key, or if an earlier version of the phone printed it. If the file can't be made, the phone says so and goes on.
- An emergency that a volunteer addresses to themselves is shown to them as held, like any other.
- The demo phone's `post` and `write` refuse a malformed notice in the same words, sending and storing nothing.
- The demo phone looks for a seal under the notice's id, and under its file's name. Only `write` makes one.
- The demo phone's offers fit its `--limit`, as its lists do, so they have 19 pairs at 512 and 59 at 1,472. If one fails, it says so once and offers no more in that `sync`.
- After a `carry` gets no answer, that `sync` only carries notices that fit its `--limit`, or none if that one did. It names the rest on standard error.
- The demo phone's `receipts` names a sealed notice that hasn't reached the server on standard error, and goes on. It does the same, by its file's name, for one with no seal that the server doesn't know.
