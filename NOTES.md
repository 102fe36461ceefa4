# Notes

## Open questions
- **May any station on the network upload?** TFTP has no sign-in and the spec names none, so anyone who can reach the port may add proofs until the disk is full.
- **Is 32 MiB enough for a drawing?** RFC 1350 doesn't say what follows block 65,535. If numbers started again, a number alone couldn't tell a new block from a repeat, so larger files are refused.
- **How does a station send a corrected proof?** Nothing is overwritten, so it needs a new name, or somebody has to remove the old file first.

## Rules that must always hold
1. Nobody sees half a drawing: a proof appears only after its final block is stored, even if the server crashes.
2. A proof holds exactly what its station sent. No block is written twice, skipped or taken from another sender.
3. A station that repeats a block is acknowledged again, even for the final block.
4. A station that's told its proof arrived can rely on that, even after a power cut.
5. An upload never overwrites another proof.
6. An upload never lands outside the folder.
7. A stray packet or an abandoned upload doesn't spoil anyone's upload, and leaves nothing behind.
