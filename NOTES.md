# Notes

## Open questions
None.

## Rules that must always hold
1. No project or department ever exceeds its limit, even when parts race each other or a change of limits.
2. Charged space always equals stored bytes plus open reservations.
3. A completion that names a missing or replaced part changes nothing.
4. What I download is exactly the versions that I named, in the order that I named them.
5. What the server has confirmed survives a crash or a power failure.
6. A part that fits isn't refused for space, and a refusal names the limit that it didn't fit.
7. No other project can see or change my uploads and objects.
8. A download that reaches its promised size is exactly the bytes that I stored, whether it's of a whole object or a range.
9. A project or a manager never has more logged-in connections than the policy allows, and gets `too_many_connections` only when it has that many.
10. While the server runs, every object and upload belongs to a project in its limits file.
11. A manager sees and changes only its own department. It never learns the name or contents of an upload or an object, and never changes or removes an object.
12. A project's limit changes only by its manager's accepted SETLIMITS, or by a successful start whose file changes that project's entry.
13. Ranges that follow one another and cover an object add up to its whole download, with no byte missed or repeated.
14. A new completion is confirmed only if each named version's file was there at its stored size, and a sound version is never called damaged.
15. Full memory never keeps me from freeing space, and never delays an expiry, given the least memory that README.md asks for.
16. With the memory that README.md advises, no login within the policy and no sound download fails for lack of memory.

## Other rules
- Projects' limits may add up to more than their department's. Both limits are enforced.
- The server doesn't start if a limit that would apply is below what's in use. It exits with code 2, and says which limit and how much it needs.
- A start is successful once it has its port and has saved its limits. One that fails before that changes no limit and forgets none of a manager's. If the disk fails during that save, the server exits with code 1, and has saved either all of its limits or none.
- In a manager's request, a word that couldn't be a project's name (such as `d/a`) or an upload's id is a `bad_request`, as is a SETLIMITS of over 1,000 projects. A malformed line is a `bad_request` whoever sends it.
- SETLIMITS frees nothing, so it can get `server_full`, as a request that adds data does.
- COMPLETE onto a taken name is refused. The upload stays open, and can be completed once the old object is deleted.
- A project sees its department's totals, in USAGE and in a refusal, even where that shows what a lone sibling uses.
- Projects get no share of memory.
- Freeing an upload is one change, so nobody sees it half done, though the largest can't be aborted or expired on a completely full disk.
- If a part fits neither limit, the refusal names the one with less room, and the project's in a tie.
- Replacing a stored part needs room for both versions until the new one has arrived. DROP the old one first to avoid that.
- A stored version can still be named in a completion while its replacement hasn't arrived.
- Announcing a part cancels its earlier reservation, even in mid-transfer, so the last announcement wins. A refused one cancels nothing, and its figures leave out the reservation that it would have replaced.
- A reservation outlasts its connection and a restart. An interrupted SEND starts again from its first byte.
- A SEND that's refused, or that loses its reservation on the way, gets its reply at once. The caller then sends the rest of its bytes, which are discarded, or hangs up.
- A part may be empty. A completion names at least one, and their numbers may be in any order and have gaps.
- Sizes and limits go up to 2^60 bytes.
- An upload's time to expiry starts again at each accepted ANNOUNCE or SEND, and each tenth of that time while bytes are arriving. It keeps running while the server is down.
- Uploads whose time has run out are discarded before the limits are compared, even in a start that's then refused. A refused start changes nothing else, so their files stay until the server next runs. One that can't be discarded, as on a full disk, is logged and still counts. A running server tries it again every 10 seconds.
- A new policy removes nothing that's over its counts, and its time to expiry applies from each upload's next renewal.
- An upload's id sorts after those of the project's other open uploads, and says nothing of other projects' requests.
- A reservation holds quota and not disk, so the operator has to keep the departments' limits within the disk's size.
- Freed space can be reserved again at once. Its files are removed moments later. While 32 or more batches of a project's files are waiting for that, its SENDs wait too, and get `busy` after a minute. Batches beyond a project's first 100 stop counting if they're still stuck once those have gone. Freeing never waits for files to be removed.
- While memory is short, a long listing waits for some, and gets `busy` after 30 seconds. A caller that then stops reading one is cut off within seconds.
- A connection that's silent for 60 seconds is closed, and a shutdown gives transfers under 10 seconds to finish.
- A connection counts for its project or manager until the server sees it end. That can take a minute if the caller vanishes without closing it, or hangs up on a waiting SEND after sending all of its bytes or 64 KiB of them. If it hangs up on a range, it takes until that has had nothing to send for five seconds, or with over 64 KiB of further requests unread, up to as long as reading the part. That isn't logged.
- A range is checked by reading the whole of each part that it takes a byte from, and no other part. So damage anywhere in those parts cuts it short, and damage elsewhere doesn't.
- A download that's resumed after a damaged file was put right, or after its name was reused, may keep wrong bytes, as README.md warns.
- Only COMPLETE and a download look for damage, so the server starts with files missing, and PARTS still calls such a version `stored`. A COMPLETE that can't look at a file, as on a failing disk, gets `failed`.
- A damaged object stays listed and charged, can be deleted, and downloads again once its file is put right.
