# Notes

## Rules that must always hold
1. A summary that fails to decode never acknowledges anything, and repeated failures fall back to explicit lists.
2. I'm only recorded as having a notice if my own phone said that it holds it. Carrying it, offering it or being sent it never confirms it.
3. A notice remains, and waits for each addressee, until they confirm it or it expires. That's so even if it was sent early, or the server crashes.
4. Every reply fits my datagram limit, and even a limit of 64 bytes never keeps a notice from me.
5. I get the most urgent of my missing notices first.
6. Once my list or summary is acknowledged, each notice in it that was waiting for me is confirmed.
7. A notice's text is only for its addressees, and a receipt for its author and whoever gave it. No reply to anyone else depends on them, even to a carrier.
8. No notice goes out in my name unless my own key signed its post or sealed it, exactly as it's sent.
9. No two volunteers on a running server have the same key.
10. Someone who only copies my recent requests can't get my new ones refused.
11. Requests that save nothing never leave the server without room for a post.
12. Even when memory is full, I can get and confirm every notice that waits for me. The server takes fewer notices, so that all of them can be confirmed.
13. The demo phone never confirms a notice that a power cut could still take from it, or an emergency that it hasn't shown me.
14. The demo phone never prints as new a notice that it already holds.
15. Nothing that the demo phone carries keeps it from its own notices.

## Other rules of the server
PROTOCOL.md gives the sizes, quotas and replies, and LIMITS.md what happens at the limits.
- A summary that decodes confirms the notices in it, wherever the phone got them, and even if they're outside its span. The phone numbers its three attempts, so a datagram that the network repeats doesn't count twice.
- A confirmation is final, so a phone that loses the notice isn't sent it again. One that arrives after the notice expired, or before it was posted, isn't recorded. In the second case, the phone's next summary confirms it.
- If confirmations can't be saved, the whole request is refused, and no notices are sent with it. Part of a long summary may have been recorded by then.
- A first summary that fails brings the caller's emergencies in order, up to the first that doesn't fit whole, whatever its span. So each failing part of a split one brings them again, even those that the phone holds but hasn't confirmed.
- Only its author may `post` a notice, but anyone on the roster may `carry` it with its author's seal. That counts as the author's post, except that it spends the carrier's allowance of requests. An offer only shows that a notice is on record to someone who has its seal.
- A notice can't be edited or withdrawn. Its author posts another.
- Repeating a post or a carry that's on record gets `posted`, even if the notice has since expired, an addressee has left the roster, or memory is full.
- A notice that a fast clock removed only comes back when it's posted or carried again. It's still on record, so an offer doesn't ask for it, unless that clock got a week past its expiry. Then it counts as a new notice.
- If putting such a notice back can't be saved, its author is told to try later. Any other carrier gets `posted`, since a refusal would show that someone hasn't confirmed it. The server logs the failure, and the notice stays away until it's brought again.
- A volunteer who's taken off the roster still counts as an addressee, so their notices remain until they expire.
- When memory is full, receipts keep it full until a week after their notices expire.

## Other rules of the demo phone
- It takes a `.notice` file as whole if it's well formed and, where its name is an id, has that id. It skips any other, or one that it can't read, and names it on standard error.
- It syncs each notice to disk before it confirms it, including those that were copied in. If it can't sync one that's addressed to it or that it's writing, the command stops with an error.
- If a failed summary brings emergencies, `sync` stores and prints the new ones before its next request, and has confirmed them by the time that it finishes.
- Before its first request, `sync` prints as held each unexpired emergency in the folder that's for this volunteer and hasn't been shown, soonest expiry first. Held urgent and routine notices aren't printed.
- If it's sent a notice that it already holds, byte for byte, it confirms it without storing or printing it again. That includes one that has expired by its own clock, except that an emergency which was never shown is first printed as held.
- An emergency counts as shown once its line has been written out and the folder has its `.shown` file, whose name depends on the volunteer's key. Without that file it's shown as held, as after a change of key, or if the volunteer addressed it to themselves. So an interrupted `sync` may cause a repeat, and copying someone else's folder never makes one count as shown. If the file can't be made, the phone says so and goes on.
- Every command prints `?` for a character that its output lacks.
- `post` and `write` refuse a malformed notice in the same words, sending and storing nothing.
- It looks for a seal under the notice's id, and under its file's name. Only `write` makes one.
- It first offers each sealed notice, and only carries those that the server lacks. Its offers fit its `--limit`, as its lists do, so they have 19 pairs at 512 and 59 at 1,472. If one fails, it says so once and offers no more in that `sync`.
- If it can't carry a notice, it says so on standard error, keeps the files for the next `sync`, and goes on to its own notices. After a `carry` gets no answer, that `sync` only carries notices that fit its `--limit`, or none if that one did.
- `receipts` names a sealed notice that hasn't reached the server on standard error, and goes on. It does the same, by its file's name, for one with no seal that the server doesn't know.
