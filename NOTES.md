# Notes

## Open questions
None.

## Rules that must always hold
1. Nobody sees half a drawing: a proof appears only after its final block is stored, even if the server crashes.
2. A proof holds exactly what its station sent. No block is written twice, skipped or taken from another sender.
3. A station that repeats a block is acknowledged again, even for the final block.
4. A station that's told its proof arrived can rely on that, even after a power cut. That goes for a resend too, even of a file that somebody had just copied in.
5. An upload never overwrites another proof.
6. An upload never lands outside the folder.
7. A stray packet or an abandoned upload doesn't spoil anyone's upload, and leaves nothing behind. The one exception: if a station reuses its port, a delayed copy of its own earlier request can end its upload, and it has to send again.
8. The server removes nothing but its own drafts.
9. Only one server uses the folder at a time.
10. A full server doesn't harm the uploads that it has accepted.
11. Once the server has handled a port's request for another name, no later block goes into the upload that the port had unfinished. Being full doesn't put that off.
12. No request from another address or port can end an upload.
13. A running server never creates the shared folder, or any folder above it.
14. With `--revisions`, just after a proof is stored or found to be a resend, its latest revision holds exactly that station's drawing, unless another program interferes.
15. No earlier revision is ever changed, renamed or removed.
16. No proof is stored under a name that has `<`, `>`, `:`, `"`, `|`, `?` or `*`, begins with a space, or ends with a space or a dot.
17. A name that needs no cleaning is handled just as it would be if no name were cleaned.
18. A station that sees each upload to its end never has a drawing stored under another's name because it had to wait.

## Other rules
- A name is 1 to 255 bytes of UTF-8, with no leading dot and none of the characters below. That goes for the name as it was sent, and again once it's cleaned, so a name of only spaces is refused, and so is a space followed by `.a`. The refusal is error 2, and its message gives one reason that's true of the name.
  - The slash and the backslash.
  - The control characters U+0000 to U+001F and U+007F to U+009F.
  - The line and paragraph separators, U+2028 and U+2029.
  - The marks of text direction U+061C, U+200E, U+200F, U+202A to U+202E and U+2066 to U+2069.
  - The private-use characters U+10FE80 to U+10FEFF.
- Cleaning turns each of rule 16's seven characters into one `_`, and drops the spaces at the start and any run of spaces and dots at the end. Only byte 32 counts as a space. It's the cleaned name that's looked for in the folder, and stored.
- Files that are already in the folder keep their names, which are compared as they stand. So an old `a:b.svg` doesn't take the name `a_b.svg`, and is no revision of it.
- The log gives a name as it was sent. It says `received NAME from ADDRESS`, and adds ` as OTHER` if the proof landed under a different name, or `, same as LATEST` for a resend.
- Without `--revisions`, a name that anything in the folder already has gets error 6, so a corrected proof needs a new name. If two stations upload one name, the first to finish gets it, and the other gets error 6 at its final block.
- A full disk or a proof that's too large gets error 3. Any other failure of the disk gets error 0, and may leave the whole proof in the folder if it came at the very end.
- A block from another address or port gets error 5, as does one sent to the server's own port. Block 0, or one that's ahead of its turn, is ignored.
- An error from the station ends its upload. So does any other packet of its own that isn't a block of at most 512 bytes, which gets error 4.
- Nobody gets an answer to an error, and a sender with no upload gets none to a datagram that isn't TFTP.
- Only a new block starts the 90 seconds and the two reminders again.
- A repeated request for a running upload starts nothing. It's answered by a reminder within 2 seconds, even if they had stopped.
- A port carries one upload at a time. A write request for another name, from the address and port of an unfinished upload, ends that upload: its draft is removed and it sends nothing more. But if its final block has already come, its proof may still be stored and acknowledged.
- That request starts nothing. It gets one error 0, which says to send the proof again, or error 2 or 4 if its name or mode is bad. The port's next request is served as usual.
- The names are compared as they were sent, byte for byte, before any cleaning, so `a?b.svg` is another name than `a:b.svg`. A download request ends no upload, and nor does a write request whose name or mode lacks its closing zero byte.
- An upload is unfinished from its request on, even while it waits for a place, until it sends its final acknowledgment or an error, or handles its station's error.
- A request that's repeated after its upload has finished counts as a new one, so it gets error 6 while the proof is there. With `--revisions` it's accepted, and stores nothing unless its blocks follow.
- A repeated final block is acknowledged for 90 seconds, unless the server stops first. A station that then starts again gets error 6, and its proof is there. With `--revisions` that's an upload like any other.
- One address may have 128 unfinished uploads, and gets error 0 for more. There's no quota on its proofs.
- The server holds a little under half as many uploads as it may open files (464 for 1,024), or one for each 128 KB of a memory limit if that's fewer. Those that finished in the last 90 seconds count. Further requests wait, and are served in order. Up to 1,024 may wait, and any more get error 0.
- A full server reads each request as it comes. Repeating one that waits adds nothing, and one for another name ends it. Only an upload's start has to wait, and with it the refusal of a taken name or a missing folder.
- A shutdown drops running uploads with error 0, and doesn't answer the requests that wait.
- A start creates the folder if it's missing, and removes the drafts that a crash left.
- While the folder is missing, or a file has its name, a request that would start an upload gets error 0. That and the log say that the folder is missing.
- A draft gets its proof's group when it's created, and `.incoming` keeps it private. That's the folder's group if the folder has the set-group-ID bit, and otherwise the server's, or whichever the disk gives if `.incoming` lacks the bit too. Nothing else is taken from the folder, so a default ACL that's added to it has to be added to `.incoming` as well.
- A draft is a regular file in `.incoming` that's named by a UUID. Anything else there is left alone.
- If another program changes, replaces or removes a draft, its upload gets error 0 at its final block.
- If `.incoming` is a symbolic link, the server doesn't start. If it becomes one later, uploads get error 0 until it's removed. The same goes for one that another user may have put there. One that's removed is made again.
- If the folder is moved, removed or replaced by a copy while the server runs, the unfinished uploads get error 0 at their final blocks, unless it's back by then, and their drafts go with it. The next request uses whichever folder has the name, and leaves its owner and permissions alone. While another server has that one, requests get error 0.

### With `--revisions`
- The name asked for is the cleaned one. A name's ending runs from its last dot, and is empty if it has none. A mark is `-rev` and a number from 2 to 999, with no leading zero, just before the ending. A name without one has the number 1. Names that are the same, byte for byte, once that one mark is taken off are revisions of one proof.
- The latest revision has the highest number. Anything directly in the folder counts, whoever put it there, even a subfolder or a link. The folder is the only record.
- No request is refused for a taken name. Once the final block has come, the first of these that fits applies:
  1. If the proof has no revision, or the number asked for is above the latest, it's stored under the name asked for.
  2. If the latest is a regular file with the same bytes, it's a resend. It's acknowledged, nothing new appears, and the file keeps its modification time. A link isn't followed, and a file that can't be read or synced counts as different.
  3. It's stored with the latest's number plus one, so gaps are never filled. If that would pass 999, the final block gets error 6. Otherwise, if the name would pass 255 bytes, it gets error 2. Neither leaves anything behind.
- Uploads that finish together are decided one after another, and none is refused because of the race. If another program takes the chosen name first, the upload is decided afresh.
- While an upload waits for the latest revision's file, new requests and blocks other than final ones are acknowledged at once. A file that can't be opened within a minute counts as different.
- An abandoned upload uses up no number, and a repeated final block makes no revision.
- On a disk that ignores case, a name that differs from a taken one only in case gets error 6 at its final block.
- With 20,000 files in the folder, a small upload takes under a second.
