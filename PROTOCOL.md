# The protocol
A phone sends a request in one UDP datagram, and gets at most one datagram back. If nothing comes, it sends the request again, which is always safe (see Copies).

Numbers are unsigned and big-endian, and `name:4` is a field of four bytes. A time is in seconds since 1970.

## Datagrams
    request   version:1  volunteer:2  nonce:4  limit:2  token:8  kind:1  body  tag:16
    reply     nonce:4  kind:1  body  tag:16

- `version` is 1.
- `nonce` is a new random number for each request, which the reply repeats. A phone takes a reply to any of its tries at the request that it's waiting on, since a round trip may outlast several. It skips the others, which answer earlier requests.
- `limit` is the most bytes that the whole reply may have, and is at least 64. No reply is ever over 1,472.
- `token` is the last one that the server sent, or zeros. Any request may get a `token` reply, and then nothing was done. Send the request again with that token. It works for one IP address, for an hour or two.
- `tag` is the first 16 bytes of an HMAC-SHA-256 under the volunteer's key. A request's is of the text `request` and then the bytes before the tag. A reply's is of the text `reply`, the request's tag, and then the bytes before its own.

A datagram gets no reply if it has another version, a wrong tag or a limit under 64, is too short, or is over 1,472 bytes.

## Copies
A copy is a datagram that's the same, byte for byte, as one of the volunteer's latest 2,000 that came with a good token, or fewer when memory is short (see LIMITS.md). It's performed afresh, so its reply shows the mailbox as it is now.

A datagram is answered three times at once and then once a second, up to 50 times in all. Faster or further copies get no reply. That allows for a phone's twenty tries, two seconds apart. But an eavesdropper's copies of that datagram count too, so a phone that keeps hearing nothing should ask with a new nonce.

Copies never count against the allowances for new requests and summaries. Copies of a volunteer's latest 32 requests have allowances of their own, of the same sizes, and so do copies of the older ones.

## Notices
    author:2  urgency:1  expires:4  count:1  addressee:2 …  text

- `urgency` is 0 for an emergency, 1 for urgent and 2 for routine.
- From the time `expires`, the notice is no longer sent, and can't be confirmed.
- There are 1 to 200 addressees, in rising order.
- `text` is the rest, 1 to 1,000 bytes. The server doesn't read it.

A notice's **id** is the first 8 bytes of the SHA-256 of all that. So a notice that's written offline has its id before the server has seen it.

Its **seal** is the first 16 bytes of an HMAC-SHA-256, under its author's key, of the text `seal` and then the notice's whole 32-byte SHA-256.

## Requests
| Kind | Body | Reply |
|-|-|-|
| 1 `post` | a notice, whose author is the caller | `posted` |
| 2 `fetch` | `resume:8 offset:2 id:8 …` | `notices` |
| 3 `list` | `id:8 …` | `noted` |
| 4 `receipts` | `id:8 first:2` | `report` |
| 5 `summary` | `attempt:1 first:1 last:1 count:4 fingerprint:16`, and a sketch | `notices`, `noted`, `larger` or `lists` |
| 6 `carry` | `seal:16`, and a notice | `posted` |
| 7 `offer` | `id:8 seal:16`, once or more | `wanted` |

## Replies
| Kind | Body | Meaning |
|-|-|-|
| 0 `refused` | `reason:1` | See below. |
| 1 `posted` | `id:8` | The notice is on disk. |
| 2 `notices` | `id:8 notice_size:2 offset:2 size:2 bytes`, for each piece | See Fetching. |
| 3 `noted` | | The confirmations are on disk. |
| 4 `report` | `unconfirmed:1 more:1`, and `volunteer:2 time:4` for each receipt | See Receipts. |
| 5 `larger` | `attempt:1 cells:4`, and any early emergencies | The summary didn't decode. Send a larger one. |
| 6 `lists` | any early emergencies | The summary didn't decode. List the ids instead. |
| 7 `token` | `token:8` | Send the request again with this token. |
| 8 `wanted` | a bit for each notice that was offered | See Offering. |

| Reason | Meaning |
|-|-|
| 1 | The request is malformed. |
| 2 | The server couldn't save the change, or isn't sure that it did, or the caller is over 100 requests a second after a burst of 2,000, or over the allowance for summaries. Try again later. |
| 3 | The caller isn't the notice's author. |
| 4 | A different notice has that id. |
| 5 | An addressee isn't on the roster. |
| 6 | The notice has expired, or would last over 366 days. |
| 7 | The author has 10,000 notices on record. Each counts until it's cleared away, a week and about a minute after it expires. |
| 8 | The caller has no notice on record with that id. |
| 9 | The seal is wrong, or the notice's author isn't on the roster. |

## Carrying
Anyone on the roster may `carry` a notice for its author, whether or not they're an addressee. A malformed request is refused for reason 1. Otherwise, if the author isn't on the roster or the seal is wrong, it's refused for reason 9, even if the notice is on record.

Otherwise it has the reply and the effect that its author's `post` would have. It counts toward the author's 10,000, and is one notice, whoever brings it and however often. But it spends the carrier's allowance of requests. Carrying confirms nothing, and gives no right to see receipts.

There's one exception. If a fast clock removed a notice that's still on record, and putting it back can't be saved, only its author is told to try later. Another carrier gets `posted`, since a refusal would show that someone hasn't confirmed it.

## Offering
An `offer` asks which notices still need carrying, and changes nothing. Up to 59 pairs fit in a datagram. `wanted` has a bit for each, in order from the first byte's highest bit, padded with zeros to a whole byte.

The bit is 0 just when that notice is on record, its author is on the roster, and the seal is right. That includes one that its author posted, and one that everyone has confirmed or that has expired, until its record is cleared away. Otherwise it's 1, so someone without the seal learns nothing.

## Fetching
`notices` has the first of the notices that wait for the caller. The most urgent come first, and among those, the ones that expire soonest. If it's empty, nothing is waiting.

The last notice may be cut short. To get the rest, pass its id as `resume`, and how many of its bytes have arrived as `offset`. Otherwise pass zeros. An offset that isn't inside the notice counts as 0.

## Confirming
The ids in a `fetch` or a `list` are notices that the phone holds in full, and the server records them as confirmed before it replies. It ignores any that weren't waiting for the caller. A notice is sent again until it's confirmed, so a phone saves what each `fetch` brings, and names it in the next. A confirmation is final, so a notice must be safely on disk before it's in a fetch, a list or a summary, wherever the phone got it.

## Receipts
A notice's author can ask who has confirmed it, until a week after it expires. `report` has the receipts of the volunteers numbered `first` and up, in rising order. If `more` is 1, ask again from the number after the last. `unconfirmed` is how many of all the addressees haven't confirmed.

## Summaries
A summary stands for a list. It covers the notices that the phone holds, that are addressed to its volunteer, that haven't expired, and whose ids begin with a byte from `first` to `last`. That includes the ones that it has already confirmed, so a phone keeps each id until its notice expires.

`count` is how many ids that is. `fingerprint` is the first 16 bytes of the SHA-256 of those ids, in rising order. A phone begins with `attempt` 1, the span 0 to 255, a random seed, and about two cells for each notice that it may have missed.

- **If it decodes,** those notices are confirmed. The reply is `notices` if the span was 0 to 255, and otherwise `noted`.
- **If it doesn't,** nothing is confirmed. After `larger`, summarize the same span again, with the given `attempt`, a new seed, and that many `cells`. If they don't fit in a datagram, split the span, and share the cells among the parts. Each part is then answered by itself. A phone whose datagrams are too small even for that sends lists, which it may do at any time.
- **After `lists`,** send the span's ids in as many `list` requests as they need. That's the reply when attempt 3 fails, or sooner if the ids would be no longer than the larger summary's cells, or if those couldn't be split into datagrams of 1,472 bytes. It's also the reply to any attempt that the server hasn't the memory to decode, which counts as a summary that doesn't decode.

Once every span is settled, `fetch` until nothing is waiting.

A volunteer's summaries may cover 100,000 notices a second, after a burst of a million. Each counts all that the server has on record for that volunteer in its span, up to that million.

## Early emergencies
When a summary whose `attempt` is 1 doesn't decode, its `larger` or `lists` ends with the emergencies that wait for the caller, whatever the summary's span. Each is whole, as a piece in the form that `notices` uses, with offset 0. They come in the order of a `fetch`, and stop before the first that wouldn't fit the caller's `limit`, so more may be waiting even if there are none. Urgent and routine notices are never added, and nothing is for a later attempt.

Sending them confirms nothing. Each keeps waiting until the phone confirms it or it expires, so the phone may be sent one that it already holds, here or in a later reply. It stores the new ones before its next request, and from then on counts them as held in its summaries and lists. One whose span was already settled comes again in a `fetch`, and is confirmed in the next.

## Sketches
A sketch is an invertible Bloom lookup table of a set of ids.

    seed:4  cell …          where a cell is   count:1  ids:8  checks:2

The cells make four rows of equal `width`, one row after another, and start as zeros. To add an id, take the SHA-256 of `seed:4 id:8`, and read its start as `position:4` four times and then `check:2`. In each row, go to the cell at that row's `position` modulo `width`. Add 1 to its `count` modulo 256, and exclusive-or the id into `ids` and the check into `checks`.
