# Notes

## Open questions
None.

## Rules that must always hold
1. No project or department ever exceeds its limit, even when parts race each other or a change of limits.
2. Charged space always equals stored bytes plus open reservations.
3. A part that fits isn't refused for space, and a refusal names the limit that it didn't fit.
4. A new completion is confirmed only if each version that it names is stored, with its file there at its stored size. One that names a missing or replaced part changes nothing, and a sound version is never called damaged.
5. A download that reaches its promised size is exactly its range of the bytes that I stored, in the versions and the order that I named. So ranges that cover an object miss no byte and repeat none.
6. What the server has confirmed survives a crash or a power failure.
7. No other project can see or change my uploads and objects.
8. A manager sees and changes only its own department. It never learns the name or contents of an upload or an object, and never changes or removes an object.
9. A project's limit changes only by its manager's accepted SETLIMITS, or by a successful start whose file changes that project's entry.
10. While the server runs, every object and upload belongs to a project in its limits file.
11. A project or a manager never has more logged-in connections than the policy allows, and gets `too_many_connections` only when it has that many.
12. Given the least memory that README.md asks for, full memory never keeps me from freeing space or delays an expiry. Given what it advises, no login within the policy and no sound download fails for lack of memory.

## Other rules
These are the ones that neither SPEC.md nor README.md gives.

**Space**
- Projects' limits may add up to more than their department's. If a part fits neither, the refusal names the one with less room, and the project's in a tie.
- Sizes and limits go up to 2^60 bytes.
- A reservation holds quota and not disk, so the operator has to keep the departments' limits within the disk's size.
- Freeing an upload is one change, which nobody sees half done. Its space can be reserved again at once, and freeing never waits for files to be removed.
- While 32 or more batches of a project's freed files are waiting to be removed, its SENDs wait too, and get `busy` after a minute. Batches beyond a project's first 100 stop counting if they're still stuck once those have gone.

**Parts**
- A part may be empty. A completion names at least one, and their numbers may be in any order and have gaps.
- Replacing a stored part needs room for both versions, unless the old one is dropped first. A completion can still name the old one until the new one has arrived.
- Announcing a part cancels its earlier reservation, even in mid-transfer. A refused announcement cancels nothing, and its figures leave out the reservation that it would have replaced.
- A reservation outlasts its connection and a restart. An interrupted SEND starts again from its first byte.
- A SEND that's refused, or that loses its reservation on the way, gets its reply at once. The caller then sends the rest of its bytes, which are discarded, or hangs up.
- Only COMPLETE and a download look for damage, so the server starts with files missing, and PARTS still calls such a version `stored`. A COMPLETE that can't look at a file, as on a failing disk, gets `failed`.
- A damaged object stays listed and charged, can be deleted, and downloads again once its file is put right.

**Expiry and starts**
- An upload's time to expiry starts again at each accepted ANNOUNCE or SEND, and each tenth of that time while bytes are arriving. It keeps running while the server is down.
- A start discards expired uploads before it compares the limits, even if it's then refused. A refused start changes nothing else, so their files stay until the server next runs.
- An expired upload that can't be discarded is logged and still counts. A running server tries it again every 10 seconds.
- A start is successful once it has its port and has saved its limits. If the disk fails during that save, either all of them are saved or none.
- A new policy removes nothing that's over its counts, and its time to expiry applies from each upload's next renewal.

**Requests and connections**
- An upload's id sorts after those of the project's other open uploads, and says nothing of other projects' requests.
- A malformed line is a `bad_request` whoever sends it. In a manager's request, that includes a word that couldn't be a project's name (such as `d/a`) or an upload's id, and a SETLIMITS of over 1,000 projects.
- While memory is short, a long listing waits for some, and gets `busy` after 30 seconds. A caller that then stops reading one is cut off within seconds.
- A connection that's silent for 60 seconds is closed, and a shutdown gives transfers under 10 seconds to finish.
- A connection counts for its project or manager until the server sees it end. That can take a minute if the caller vanishes without closing it, or hangs up on a waiting SEND after sending all of its bytes or 64 KiB of them. A hang-up on a download isn't logged.
