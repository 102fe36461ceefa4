# Notes

## Open questions
None.

## Rules that must always hold
1. Nobody sees half a drawing: a proof appears only after its final block is stored, even if the server crashes.
2. A proof holds exactly what its station sent. No block is written twice, skipped or taken from another sender.
3. A station that repeats a block is acknowledged again, even for the final block.
4. A station that's told its proof arrived can rely on that, even after a power cut. That goes for a resend too, even of a file that somebody had just copied in.
5. The server never overwrites, changes or renames a proof or an earlier revision, and it removes nothing but its own drafts.
6. An upload never lands outside the folder.
7. A stray packet, an abandoned upload or a request from another address or port doesn't spoil or end anyone's upload, and the first two leave nothing behind. The one exception: if a station reuses its port, a delayed copy of its own earlier request can end its upload, and it has to send again.
8. Once the server has handled a port's request for another name, no later block goes into the upload that the port had unfinished. Being full doesn't put that off.
9. A full server doesn't harm the uploads that it has accepted, and a station that sees each upload to its end never has a drawing stored under another's name because it had to wait.
10. Only one server uses the folder at a time.
11. A running server never creates the shared folder, or any folder above it.
12. No proof is stored under a name that has `<`, `>`, `:`, `"`, `|`, `?` or `*`, begins with a space, or ends with a space or a dot.
13. With `--revisions`, just after a proof is stored or found to be a resend, its latest revision holds exactly that station's drawing, unless another program interferes.

## Other rules
These are the ones that neither SPEC.md nor README.md gives.

### Names
- A name is 1 to 255 bytes of UTF-8, with no leading dot and none of the characters below. That goes for the name as it was sent, and again once it's cleaned, so a name of only spaces is refused, and so is a space followed by `.a`. The refusal's message gives one reason that's true of the name.
  - The slash and the backslash.
  - The control characters U+0000 to U+001F and U+007F to U+009F.
  - The line and paragraph separators, U+2028 and U+2029.
  - The marks of text direction U+061C, U+200E, U+200F, U+202A to U+202E and U+2066 to U+2069.
  - The private-use characters U+10FE80 to U+10FEFF.
- Files that are already in the folder keep their names, which are compared as they stand. So an old `a:b.svg` doesn't take the name `a_b.svg`, and is no revision of it.
- Without `--revisions`, a name is taken if anything in the folder has it. If two stations upload one name, the first to finish gets it, and the other gets error 6 at its final block.
- The log gives a name as it was sent. It says `received NAME from ADDRESS`, and adds ` as OTHER` if the proof landed under a different name, or `, same as LATEST` for a resend.

### Blocks and errors
- A block from another address or port gets error 5, as does one sent to the server's own port. Block 0, or one that's ahead of its turn, is ignored.
- An error from the station ends its unfinished upload. So does any other packet of its own to the upload's port that isn't a block of at most 512 bytes, which gets error 4.
- Nobody gets an answer to an error, and a sender with no upload gets none to a datagram that isn't TFTP.
- A full disk or a proof that's too large gets error 3. Any other failure of the disk gets error 0, and may leave the whole proof in the folder if it came at the very end.

### Reminders
- While it waits for a block, the server sends at most two reminders, which repeat its last acknowledgment: one after 2 seconds, and one after 16. Acknowledging a repeated block takes the place of the next reminder. So once it has paused, curl may send each block two or three times, but reminders never take it past three, however often it pauses.
- A repeated request for a running upload starts nothing. It's answered by a reminder within 2 seconds, even if they had stopped.
- Only a new block starts the 90 seconds and the two reminders again.

### Ports
- An upload is unfinished until it sends its final acknowledgment or an error, or handles its station's error.
- If an upload's final block has already come when its port asks for another name, its proof may still be stored and acknowledged.
- A request that ends an upload gets one error 0, which says to send the proof again, or error 2 or 4 if its name or mode is bad. The port's next request is served as usual.
- A download request to the server's own port ends no upload, and nor does a write request whose name or mode lacks its closing zero byte.
- A request that's repeated after its upload has finished counts as a new one, so it gets error 6 while the proof is there. With `--revisions` it's an upload like any other, which stores nothing unless its blocks follow.

### Places
- Under a memory limit, the server has one place for each 128 KB, if that's fewer than its open files allow.
- Only unfinished uploads count against an address. There's no quota on its proofs.
- A full server reads each request as it comes. Only an upload's start has to wait, and with it the refusal of a taken name or a missing folder.

### Starting and stopping
- A start removes the drafts that a crash left, and leaves anything else in `.incoming` alone.
- A shutdown drops running uploads with error 0, doesn't answer the requests that wait, and stops acknowledging repeated final blocks. If the listening socket fails, the server stops in the same way.
- The exit code is 0 after SIGTERM, 2 for a bad or missing option, and 1 for any other failure.

### The folder
- While the folder is missing, or a file has its name, a request that would start an upload gets error 0. That and the log say that the folder is missing.
- If the folder is moved, removed or replaced by a copy while the server runs, the unfinished uploads get error 0 at their final blocks, unless it's back by then, and their drafts go with it. The next request uses whichever folder has the name, and leaves its owner and permissions alone. While another server has that one, requests get error 0.
- If `.incoming` is a symbolic link, the server doesn't start. If it becomes one later, uploads get error 0 until it's removed. The same goes for one that another user may have put there. One that's removed is made again.
- If another program changes, replaces or removes a draft, its upload gets error 0 at its final block.
- A draft gets its proof's group when it's created, and `.incoming` keeps it private. That's the folder's group if the folder has the set-group-ID bit, and otherwise the server's, or whichever the disk gives if `.incoming` lacks the bit too. Nothing else is taken from the folder, so a default ACL that's added to it has to be added to `.incoming` as well.

### With `--revisions`
- The name asked for is the cleaned one. A name's ending runs from its last dot, and is empty if it has none. A mark is `-rev` and a number from 2 to 999, with no leading zero, just before the ending. A name without one has the number 1. Names that are the same, byte for byte, once that one mark is taken off are revisions of one proof.
- The latest revision has the highest number. Anything directly in the folder counts, whoever put it there, even a subfolder or a link.
- No request is refused for a taken name. Once the final block has come, the first of these that fits applies:
  1. If the proof has no revision, or the number asked for is above the latest, it's stored under the name asked for.
  2. If the latest is a regular file with the same bytes, it's a resend. It's acknowledged, nothing new appears, and the file keeps its modification time. A link isn't followed, and a file that can't be read or synced counts as different, as does one whose size or modification time changes while it's compared.
  3. It's stored with the latest's number plus one, so gaps are never filled. If that would pass 999, the final block gets error 6. Otherwise, if the name would pass 255 bytes, it gets error 2. Neither leaves anything behind.
- No upload is refused because it finished together with others. If another program takes the chosen name first, the upload is decided afresh.
- If the system keeps saying to try again when the latest revision is opened, as it does for a lease, the file counts as different after a minute. A disk that doesn't answer is waited for longer, with no limit.
- An abandoned upload uses up no number, and a repeated final block makes no revision.
- On a disk that ignores case, a name that differs from a taken one only in case gets error 6 at its final block.
