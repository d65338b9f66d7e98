# Limits
These are the things that the server and the demo phone don't do, or only do up to a point. PROTOCOL.md has the sizes, quotas and rates.

## Memory
- The mailbox is kept in memory, as well as in the data folder. With 10,000 of the largest notices, each for 200 addressees, it took about 180 MB, and 4 seconds to restart.
- New notices are told to try later once the mailbox and the roster take 66% of `STET_MEMORY`, less 4 MB. That's measured to within about 1 MB. The rest is kept for confirming them, which can take a third as much again, until a restart. If the data already takes more, as after lowering the limit, confirming it may need a restart or a higher limit.
- No memory is set aside for each author, so one can fill it, and then everyone's emergencies are told to try later.
- A summary that there isn't the memory to decode falls back to lists.
- Knowing a volunteer's latest 2,000 requests takes up to about 50 KB, and never takes room from posts. So once about 60% of memory is in use, that record is held to 2%. Whenever it outgrows that, the server keeps just the latest 32 requests of those who called last, three volunteers for each MB of `STET_MEMORY`. From 80%, the record doesn't grow at all, so it has nothing of a volunteer who isn't in it yet.

## Copies and forgeries
- Datagrams are signed, but not encrypted.
- Copies of the requests that the server knows cost a volunteer's new ones nothing, but a copy of an older one counts as new until its token ends. So someone at the same address who replays over 2,000 of them, or fewer when memory is short, can get the new ones refused. One long `sync` can make that many.
- An eavesdropper can cost a phone a byte-for-byte retry, by taking that datagram's turns or using up the allowances for copies. A try with a new nonce, which is what the demo phone sends, isn't affected.
- Ids are only 64 bits, to keep summaries small, so a phone that holds a forged notice with a real one's id confirms the real one, and is never sent it.
- A phone can't check another's seal, since only the author and the server have the key. So a notice that's passed on offline may be forged, even one that's shown as a held emergency, and only the server can tell.

## Lost phones
- A lost phone is best shut out by changing its key. Removing its line from the roster gets new notices refused for any group that names it, even sealed ones that are already on their way, and the refusal doesn't say which addressee is at fault.
- Changing a volunteer's key voids their seals, as does taking them off the roster. A notice that hadn't reached the server has to be written again.
- A shut-out phone's notices remain until they're confirmed or expire.
- A replacement phone isn't sent what the lost one confirmed.

## The server
- An emergency that doesn't fit whole in a failed summary's reply waits until the summaries are settled, and so do those behind it. At a limit of 512, there's room for one of 472 bytes, or ten as short as "Boats needed at Johi". Each addressee takes two of those bytes, so an emergency for 200 has 64 for its text.
- A minute of a fast clock on the server removes each waiting notice that has expired by that clock, and no command of the demo phone puts one back. If the clock is a week past a notice's expiry, its receipts go too.
- While the server can't save, a phone that holds an unconfirmed notice may be sent nothing, not even an emergency. The demo phone then says that the server isn't answering, as it does whenever it's told twenty times to try later.

## The demo phone
- It works with round trips of up to 10 seconds. It tries again every 2 seconds until a reply comes, so on such a link it sends each request five or six times. It gives up on one that's never answered after 40 seconds.
- A `carry`, like a `post`, is one datagram, of up to 1,458 bytes whatever the phone's limit. On a link that loses carries, the phone spends up to 80 seconds on those that get no answer.
- It carries other people's notices before it asks for its own, so many carries, or refused ones, delay its own emergencies.
- A `post` that hears no reply doesn't keep its notice, which may have been posted all the same. Running it again posts a second one, and `receipts` only knows of that.
- It doesn't say when a sealed notice has expired uncarried. Carriers pass over it, and its author's `receipts` says that it hasn't reached the server yet.
- A notice that reaches the folder during a `sync` may be printed as new, and two overlapping syncs of one folder may both print one.
- A new notice that it can't store, even an emergency, isn't printed or confirmed. The `sync` stops with the error.
- It doesn't look in the folders inside its own. `cp -r` makes one if the target exists, so to pass notices to such a phone, copy the files.
