// Decides which requests start an upload, and which end one.
must only panic explicitly

import addr
import tasks
import ./proof_name { AskedName }

// So that one faulty station can't take all of the server's sockets.
const max_uploads_per_address = 128

const upload_ended = tasks.Notify.new()

shared port Unfinished = Uploads { admit, end_other, has, release }

default Unfinished = Uploads {}

// A station's address and port. The zone tells apart link-local addresses on different networks.
pub data Source { endpoint: addr.Endpoint, zone: u32 = 0 }

// An upload counts as unfinished until this is released or dropped, or its port asks for another
// name. The id tells it from that port's later uploads.
pub unique type Slot { pub readonly source: Source, id: Int } cleanup Unfinished.release(source, id)

pub type Admission = admitted(Slot) | repeat | too_many

pub data SlotEnded {}

pub SlotEnded is Shown {
  fn text(self) -> LogLine { "the station asked for another name" }
}

data Upload { id: Int, name: AskedName }

// A port carries one upload at a time.
type Uploads { by_source: Map<Source, Upload> = Map(), next_id: Int = 0 }
  claim every _, upload in @by_source { upload.id < @next_id }

  // No id is given out twice, so an upload that has ended never counts again.
  claim every method {
    @next_id >= old @next_id and every source, upload in @by_source {
      upload.id >= old @next_id or (old @by_source).get(source) == upload
    }
  }

// Ends this port's unfinished upload unless it has this name, and returns whether one was ended.
// Names are compared as they were sent, since two drawings' names can be cleaned to the same one.
pub fn end_other(source: Source, name: [u8]) -> Bool {
  claim before Unfinished.end_other(from, asked) { from == source and asked == name }
  claim any Unfinished.end_other returned has_ended { result == has_ended }

  Unfinished.end_other(source, name)
}

// Call `end_other` first, since any upload that the port still has makes this a repeat.
pub fn ask(source: Source, name: AskedName) -> Admission {
  claim before Unfinished.admit(from, asked) { from == source and asked == name }

  Unfinished.admit(source, name)
}

// Another task can end the upload at any wait, so call this after each one.
pub fn Slot.check(self) fails SlotEnded {
  claim if succeeds { Unfinished.has(@source, @id) returned true }
  claim if fails { Unfinished.has(@source, @id) returned false }

  if not Unfinished.has(@source, @id) { fail SlotEnded {} }
}

// This is woken when a request ends the upload.
pub fn Slot.end_notice(self) -> tasks.Notify { upload_ended.derive(@id) }

// Frees the port for its next upload. Returns false if this one had ended already.
pub fn Slot.release(self) -> Bool { Unfinished.release(@source, @id) }

fn Uploads.has(self, source: Source, id: Int) -> Bool {
  claim result == (@by_source.get(source) is some(upload) and upload.id == id)

  @by_source.get(source)?.id == id
}

fn Uploads.admit(edit self, source: Source, name: AskedName) -> Admission {
  // A request is turned away only for what its own address is doing.
  claim (result is :repeat) == (old @by_source).has(source)
  claim (result is :admitted(_))
    == (not (old @by_source).has(source)
      and (old @by_source).count((other, _) => other.endpoint.address == source.endpoint.address)
        < 128)

  claim if result is :admitted(slot) {
    slot.source == source and @by_source.get(source) == Upload { id: slot.id, name }
  } else {
    @by_source.get(source) == (old @by_source).get(source)
  }

  claim every other: Source {
    other == source or @by_source.get(other) == (old @by_source).get(other)
  }

  if @by_source.has(source) { return :repeat }
  from_address = @by_source.count((other, _) => other.endpoint.address == source.endpoint.address)
  if from_address >= max_uploads_per_address { return :too_many }
  id = @next_id
  @next_id += 1
  @by_source[source] = Upload { id, name }
  :admitted(Slot { source, id })
}

fn Uploads.end_other(edit self, source: Source, name: [u8]) -> Bool {
  claim result == ((old @by_source).get(source) is some(was) and was.name.sent.bytes != name)
  claim @by_source.get(source) == if result { none } else { (old @by_source).get(source) }

  // No request from another address or port can end an upload.
  claim every other: Source {
    other == source or @by_source.get(other) == (old @by_source).get(other)
  }

  upload = @by_source.get(source) else return false
  if upload.name.sent.bytes == name { return false }
  upload_ended.derive(upload.id).wake_all()
  _ = @by_source.swap_remove(source)
  true
}

fn Uploads.release(edit self, source: Source, id: Int) -> Bool {
  claim result == ((old @by_source).get(source)?.id == id)
  claim every other: Source {
    @by_source.get(other)
      == if other == source and result { none } else { (old @by_source).get(other) }
  }

  @has(source, id) and @by_source.swap_remove(source) is not none
}
