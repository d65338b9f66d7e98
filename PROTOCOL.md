# The protocol
A phone sends a request in one UDP datagram, and gets at most one datagram back. If nothing comes, it sends the request again, which is always safe.

Numbers are unsigned and big-endian, and `name:4` is a field of four bytes. A time is in seconds since 1970.

## Datagrams
    request   version:1  volunteer:2  nonce:4  kind:1  body
    reply     nonce:4  kind:1  body

- `version` is 1. A datagram that has another version, is too short for its header or is over 1,472 bytes gets no reply.
- `nonce` is a new random number for each request, which the reply repeats.

## Notices
    author:2  urgency:1  expires:4  count:1  addressee:2 …  text

- `urgency` is 0 for an emergency, 1 for urgent and 2 for routine.
- There are 1 to 200 addressees, in rising order.
- `text` is the rest, 1 to 1,000 bytes. The server doesn't read it.

A notice's **id** is the first 8 bytes of the SHA-256 of all that. So a notice that's written offline has its id before the server has seen it.

## Requests
| Kind | Body | Reply |
|-|-|-|
| 1 `post` | a notice, whose author is the caller | `posted` |

## Replies
| Kind | Body | Meaning |
|-|-|-|
| 0 `refused` | `reason:1` | See below. |
| 1 `posted` | `id:8` | The notice is on disk. |

| Reason | Meaning |
|-|-|
| 1 | The request is malformed. |
| 2 | The server couldn't save the change, or isn't sure that it did. Try again later. |
| 3 | The caller isn't the notice's author. |
| 4 | A different notice has that id. |
