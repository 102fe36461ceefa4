// proof-drop --listen HOST:PORT --folder FOLDER [--revisions]
//
// A TFTP server that receives a sign shop's proof drawings.

import cli
import file_details
import io
import net
import serving
import sockets
import tasks
import ./admission
import ./draft
import ./folder
import ./group
import ./link
import ./proof_name
import ./requests
import ./resend
import ./transfer

// Nothing here can replace a file, since only new ones are opened for writing, and a rename refuses
// a name that's taken.
claim never uses files except [
  files.read,
  io.make_folders,
  io.make_private_folders,
  io.sync_parent,
  io.Folder.make_folders,
  io.Folder.lock,
  io.Folder.open_to_edit,
  io.Folder.create_new,
  file_details.set_metadata,
  io.File.write_at,
  io.File.sync,
  io.Folder.rename_new,
  io.Folder.sync,
  io.Folder.remove,
]

// These are the only ways to the folder, so the claims on them cover the whole server.
claim never uses file_details.set_metadata except [group.give_group]
claim never uses group.give_group except [draft.Draft.create]
claim never uses draft.Draft.create except [folder.ProofFolder.begin_upload]
claim never uses io.File.write_at except [draft.Draft.write]
claim never uses draft.Draft.write except [transfer.store_proof]
claim never uses io.Folder.rename_new except [folder.ProofFolder.publish]
claim never uses draft.Draft.keep except [folder.ProofFolder.publish]
claim never uses folder.ProofFolder.publish except [transfer.store_proof]
claim never uses io.Folder.remove except [draft.discard]
claim never uses draft.discard_leftovers except [folder.open]

// Another program's lease can hold up opening a proof, and this lets other uploads go on meanwhile.
claim never uses io.Folder.open except [resend.sync_if_same]

// These can bring back the shared folder, or one above it, so only the start may call them.
claim never uses io.make_folders except [folder.open]
claim never uses io.make_private_folders except [folder.open]

// These are the only ways to acknowledge a block.
claim never uses Udp.reply except [link.Link.acknowledge, link.Link.refuse]
claim never uses link.Link.acknowledge except [transfer.store_proof, transfer.linger]
claim never uses transfer.linger except [requests.run_upload]

// These are the only ways into the line and out of it, so every upload comes from a request.
claim never uses admission.Unfinished.admit except [admission.ask]
claim never uses admission.ask except [requests.answer]
claim never uses requests.answer except [requests.serve]
claim never uses admission.Unfinished.start_next except [admission.next_in_line]
claim never uses requests.run_upload except [requests.serve]
claim never uses transfer.store_proof except [requests.run_upload]

// And this is the only way for one task to end another's upload.
claim never uses admission.end_other except [requests.answer]

// Whether this is the path that was given as --folder.
spec fn is_given_path(path: Path) -> Bool {
  any cli.read<Options>(_, _, _, _, _) returned options { path == options.folder.path() }
}

spec fn is_given_folder(opened: io.Folder) -> Bool {
  any io.Folder.open_to_edit(path) returned found {
    is_given_path(path) and found.name == opened.name
  }
}

// A proof lands directly inside that folder.
claim before io.Folder.rename_new(opened, _, to, _, into) {
  is_given_folder(opened) and into is none and proof_name.stays_in_folder(to.bytes)
}

// And Windows can open it there.
claim before io.Folder.rename_new(_, _, to, _, _) { proof_name.suits_windows(to.bytes) }

// No file is created but a draft, in that folder.
claim before io.Folder.create_new(opened, path, _, _, _) {
  is_given_folder(opened) and draft.is_draft_path(path)
}

// Once it has started, the server makes no folder but the drafts' subfolder.
claim before io.Folder.make_folders(opened, path, _, _) {
  is_given_folder(opened) and path == ".incoming"
}

// Old drafts are removed from no other folder.
claim before folder.open(root, _) { is_given_path(root) }

// Revisions are kept just when that was asked for.
claim before requests.serve(_, _, proofs) {
  any cli.read<Options>(_, _, _, _, _) returned options {
    proofs.keeps_revisions == options.revisions
  }
}

// Receives proof drawings over TFTP.
data Options is cli.Cli {
  listen: net.Address,  // where stations send their requests
  folder: cli.File,     // where proofs appear
  revisions: Bool,      // keep a corrected proof as a numbered revision
}

// The exit code is 0 after SIGTERM, 2 for a bad option, and 1 for any other failure.
fn main() -> u8 {
  Options { listen: address, folder: root, revisions } = cli.read<Options>("proof-drop")
  proofs = folder.open(root.path(), revisions) catch io.Error { reason: :busy, .. } {
    return io.report(1, "proof-drop: another server is using {root}")
  }

  _serving = serving.begin()
  socket = net.listen_udp(address.host, address.port)
  bound = Datagrams.local_address(socket) else panic("a socket that listens has an address")
  Console.line("listening on {bound}")

  was_told_to_stop = tasks.cancel_when(
    () => {
      requests.serve(socket.id(), address.host, proofs)
      tasks.is_canceled()
    },
    () => { _ = Signal.wait_for_term() },
  )
  if was_told_to_stop { 0 } else { io.report(1, "proof-drop: the socket failed") }
}
