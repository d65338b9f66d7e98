# The protocol
A phone sends a request in one UDP datagram, and gets at most one datagram back. If nothing comes, it sends the request again, which is always safe.

Numbers are unsigned and big-endian, and `name:4` is a field of four bytes. A time is in seconds since 1970.

## Datagrams
    request   version:1  volunteer:2  nonce:4  kind:1  body  tag:16
    reply     nonce:4  kind:1  body  tag:16

- `version` is 1.
- `nonce` is a new random number for each request, which the reply repeats.
- `tag` is the first 16 bytes of an HMAC-SHA-256 under the volunteer's key. A request's is of the text `request` and then the bytes before the tag. A reply's is of the text `reply`, the request's tag, and then the bytes before its own.

A datagram gets no reply if it has another version or a wrong tag, is too short, or is over 1,472 bytes.

## Notices
    author:2  urgency:1  expires:4  count:1  addressee:2 …  text

- `urgency` is 0 for an emergency, 1 for urgent and 2 for routine.
- There are 1 to 200 addressees, in rising order.
- `text` is the rest, 1 to 1,000 bytes. The server doesn't read it.

A notice's **id** is the first 8 bytes of the SHA-256 of all that. So a notice that's written offline has its id before the server has seen it.

## Requests
| Kind | Body | Reply |
|-|-|-|
| 1 `post` | a notice, whose author is the caller | `posted` |

## Replies
| Kind | Body | Meaning |
|-|-|-|
| 0 `refused` | `reason:1` | See below. |
| 1 `posted` | `id:8` | The notice is on disk. |

| Reason | Meaning |
|-|-|
| 1 | The request is malformed. |
| 2 | The server couldn't save the change, or isn't sure that it did. Try again later. |
| 3 | The caller isn't the notice's author. |
| 4 | A different notice has that id. |
| 5 | An addressee isn't on the roster. |
