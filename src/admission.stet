// Decides which requests start an upload.
must only panic explicitly

import addr
import ./proof_name { ProofName }

// So that one faulty station can't take all of the server's sockets.
const max_uploads_per_address = 128

shared port Unfinished = Uploads { admit, release }

default Unfinished = Uploads {}

pub data Upload { station: addr.Endpoint, name: ProofName }

// An upload counts as unfinished until this is dropped.
pub unique type Slot { upload: Upload } cleanup Unfinished.release(upload)

pub type Admission = admitted(Slot) | repeat | too_many

type Uploads { list: List<Upload> = [] }

pub fn ask(upload: Upload) -> Admission { Unfinished.admit(upload) }

fn Uploads.admit(edit self, upload: Upload) -> Admission {
  // A request is turned away only for what its own address is doing.
  claim (result is :repeat) == (old @list).has(upload)
  claim (result is :admitted(_))
    == (not (old @list).has(upload)
      and (old @list).count(other => other.station.address == upload.station.address) < 128)

  claim @list == if result is :admitted(_) { old @list + [upload] } else { old @list }

  if @list.has(upload) { return :repeat }
  from_address = @list.count(other => other.station.address == upload.station.address)
  if from_address >= max_uploads_per_address { return :too_many }
  @list.push(upload)
  :admitted(Slot { upload })
}

fn Uploads.release(edit self, upload: Upload) {
  claim every other: Upload {
    @list.has(other) == (other != upload and (old @list).has(other))
  }

  @list.retain(other => other != upload)
}
