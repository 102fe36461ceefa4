# Reviews

## 2027-01-06, at 87ce297
There are two bugs. Neither stores a wrong drawing, or loses one that was acknowledged.

### What was tried
All of it ran on the built server, with curl 7.88.1 and with scripted stations.
- 16,000 uploads with odd names, half of them with `--revisions`, against a separate model of cleaning and numbering. Every answer and every file matched.
- The largest proof, its resend, a correction of its last byte, and one byte too many.
- 120 stations racing for one cleaned name among 20,000 files, 100 racing without `--revisions`, 5,000 proofs in a burst, and a full server.
- SIGKILL and SIGTERM while busy, with restarts. Every acknowledged proof was there, and no partial one.
- Strangers, empty and huge datagrams, repeats, a port that's used again, and stations that pause.
- A folder that's moved, copied, made again or reached through a link, and a write that fails. As the latest revision: a pipe, a socket, a link, a subfolder and a leased file.

Not tried: a real power cut, a full disk, a server that isn't root, and a real Windows or NFS share.

### Bugs
**1. A curl upload fails after pauses that are within the 30 seconds.**

Input, with the server started as in README.md:

    (head -c 4096 /dev/zero; sleep 15; head -c 4096 /dev/zero) |
      curl --max-time 30 -T - tftp://127.0.0.1:6969/sign.pdf

Or with curl's default options, as when a slow export is piped in:

    (for i in $(seq 60); do head -c 4096 /dev/zero; sleep 3; done; echo end) |
      curl -T - tftp://127.0.0.1:6969/sign.pdf

The right answer: `sign.pdf` lands, and curl exits with 0. README.md gives a station 30 seconds for each block, and curl is the client that it recommends. Both commands succeed against a bare receiver that answers each block it gets, repeats included, and sends nothing else.

What happened: both times curl exited with 55, and nothing was stored. The log later said `dropped sign.pdf from ADDRESS: "the next block didn't come in time"`. These also went wrong, and worked against the bare receiver:
- `curl --max-time 60` with a plain 30 MB file, stopped for 27 seconds by SIGSTOP, failed in the same way.
- With the second command changed to five pauses of 25 seconds, the proof was stored, but curl still exited with 55.
- After one pause of 25 seconds the upload succeeded, but curl sent 13,022 datagrams for 1,009 blocks, where 1,010 will do.

**2. With `--revisions`, one leased file stops the whole server for 45 seconds.**

Input: upload `lease.svg`. Have another process take a write lease on it, and not let go. File servers take such leases for their clients, as Samba does with kernel oplocks. This one came from Python:

    import fcntl, os, signal, time
    signal.signal(signal.SIGIO, signal.SIG_IGN)
    file = os.open("proofs/lease.svg", os.O_RDONLY)
    fcntl.fcntl(file, fcntl.F_SETLEASE, fcntl.F_WRLCK)
    time.sleep(60)

Upload a correction of `lease.svg`. Half a second after its final block, have a second station send the next block of `other.svg`, and a third ask to upload `new.svg`.

The right answer: the correction may have to wait, and others may wait for their turn to be stored. But the new request is acknowledged at once, since stations upload at the same time and the server isn't full.

What happened: none of the three got any answer for 45.0 seconds, until the system broke the lease. Then all were acknowledged. The log said nothing of the wait.

### For the owner to decide
Each of these was seen, and may be deliberate. README.md or NOTES.md gives the rule behind all but the last.
1. **A drawing can land under another's name.** A port asks for `old.svg` and gives up, and its request for a new name is lost. It takes the next reminder for its answer, and the new drawing is acknowledged and stored as `old.svg`.
2. **Two drawings can be mixed.** A port sends block 1 of one drawing, asks for the same name again, and sends another drawing from block 1. The proof has the first drawing's block 1 and the rest of the second, and is acknowledged. That takes a station that goes on without an acknowledgment of block 0. curl doesn't, and got error 4.
3. **Different proofs can become revisions of one.** With `--revisions`, `door 2>3.svg` lands as `door 2_3-rev2.svg` after `door 2<3.svg`, so it looks like a correction. Neither station is told.
4. **A number can mean two drawings.** Once `a-rev2.svg` is taken out of the folder, the next correction is `a-rev2.svg` again.
5. **One station can hold up the others.** With 1,024 open files, after 464 quick proofs, another address waited 89.5 seconds.
6. **Some names still don't suit Windows.** `CON.svg` lands as sent, and `Sign.svg` lands beside `sign.svg`, as the ticket asks.
7. **An accent that isn't in UTF-8 is refused.** `café.svg` in Windows-1252 gets error 2, whose message speaks only of folders and dots.
8. **curl hangs on a proof of 33,553,408 bytes,** though it arrives whole.
9. **Proofs miss a group that's given to the folder after the first start.** After `chgrp` and `chmod 2770` on the folder, a file made there by hand gets its group, but new proofs keep the server's, even after a restart. With a umask of 007, that group's members then have no permission to read them. It works if the folder is set up before the first start.

## 2027-01-06, at 395b22c
This review looked where the one above didn't, at the same code. There's one new bug, and it's worse than those two: drawings are acknowledged, and then are under the wrong names or missing.

### What was tried
All of it ran on the built server, with curl 7.88.1 and with scripted stations.
- A full server whose waiting stations repeat their requests, from new ports and from a fixed one.
- Errors injected by strace, with and without `--revisions`: a full disk or quota at a write or the rename, a full disk or an I/O error at each sync, a listing that fails, and a disk with no hard links or no rename that refuses a taken name. No partial proof or draft was left, and no failed upload was acknowledged.
- Syncs that take a second each, a server that's paused for 36 seconds during 100 uploads, a flood of stray blocks, and 9,000 places in use, which took 65 MB.
- Every Unicode character in a name, and files in the folder whose names aren't UTF-8 or have what's nearly a mark.
- 17 ways to give `--folder`, a link to it that's pointed elsewhere, 30 stations at once on a folder that's just been replaced, and one server's folder inside another's.
- IPv6, two servers on one port, limits of 12 to 36 open files, and curl's block sizes and other options.

Not tried: a real power cut, full disk or share, a server that isn't root, and listening on every address at once.

### Bugs
**1. After a wait at a full server, a station that keeps its port has its drawings stored under each other's names.**

Input: start the server as in README.md, after `ulimit -n 1024`. Then run this in bash, which takes under two minutes. The first two loops take all 464 places, and the third sends five proofs in turn from one port.

    url=tftp://127.0.0.1:6969; SECONDS=0
    for i in $(seq 9); do echo x | curl -s -T - $url/other$i.svg; sleep 3; done
    for i in $(seq 10 464); do echo x | curl -s -T - $url/other$i.svg; done
    sleep $((80 - SECONDS))
    for n in a b c d e; do
      echo "drawing $n" | curl -s --local-port 7001 -T - $url/$n.svg; echo "$n: $?"
    done
    grep drawing proofs/*

The right answer: each drawing lands under its own name, or at the least its station gets an error. That's rules 2 and 4 in NOTES.md, and rule 14 with `--revisions`. README.md warns of a port that asks for another name before its upload is finished, but this station never does. It sees each upload to its end, and no datagram is lost on the way. It just repeats its request for `a.svg` once while it waits, as TFTP has it do.

What happened, in both of two runs each way:

| Sent as | Without `--revisions` | With `--revisions` |
|-|-|-|
| `a.svg` | exit 0, in `a.svg` | exit 0, in `a.svg` |
| `b.svg` | exit 73 (error 6), though the name was free | exit 0, in `a-rev2.svg` |
| `c.svg` | exit 0, in `b.svg` | exit 0, in `b.svg` |
| `d.svg` | exit 0, in `c.svg` | exit 0, in `c.svg` |
| `e.svg` | exit 0, in `d.svg` | exit 0, in `d.svg` |

There was no `e.svg`. The log had ordinary lines such as `received b.svg from 127.0.0.1:7001`, and later dropped `e.svg` for a block that didn't come. Without `--local-port`, all five landed rightly.

Other timings went wrong too. When places came free a tenth of a second apart, `--revisions` gave the same result, and without it `b.svg` and `c.svg` were refused. After a wait of about 75 seconds with `--revisions`, seven different proofs landed as `a-rev2.svg` to `a-rev8.svg`, and curl exited with 0 each time.

### For the owner to decide
Each of these was seen with `--revisions`, and follows the rules in NOTES.md.
1. **Sending old files again can undo a correction.** The folder has a misspelled `a.svg` and its correction, `a-rev2.svg`. A station sends its copies of both again, `a-rev2.svg` first. The misspelled drawing becomes the current one, as `a-rev3.svg`, and each further round adds two revisions.
2. **A failed export can become the current revision.** `false | curl -T - tftp://127.0.0.1:6969/a.svg` stores an empty file as the latest, and curl exits with 0.
3. **On a slow disk, resends wait for each other's syncs.** With each sync slowed to a second, 100 new proofs at once took 4 seconds, and resending them took 102. README.md says that uploads take turns, but gives only the time to list the folder.
