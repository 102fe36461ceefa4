// Decides which requests start an upload, in what order, and which end one.
must only panic explicitly

import addr
import net
import tasks
import ./proof_name { AskedName }

// So that one faulty station can't take all of the server's sockets, or the whole line.
const max_uploads_per_address = 128

// So that a flood of requests can't take the memory that running uploads need.
const max_waiting = 1024

const upload_admitted = tasks.Notify.new()
const upload_ended = tasks.Notify.new()

shared port Unfinished = Uploads {
  admit,
  start_next,
  end_other,
  has,
  take_repeated_request,
  release,
}

default Unfinished = Uploads {}

// A station's address and port. The zone tells apart link-local addresses on different networks.
pub data Source { endpoint: addr.Endpoint, zone: u32 = 0 }

// Who asked to upload, and under what name.
pub data Request { peer: net.Peer, name: AskedName }

// An upload that has its place. It counts as unfinished until this is released or dropped, or its
// port asks for another name. The id tells it from that port's later uploads.
pub unique type Slot { pub readonly source: Source, id: Int, pub readonly request: Request }
  cleanup Unfinished.release(source, id)

pub type Admission = admitted | repeated_request | too_many

pub data SlotEnded {}

pub SlotEnded is Shown {
  fn text(self) -> LogLine { "the station asked for another name" }
}

// An upload is unfinished from its request on, so the same rules cover it while it waits for a
// place. The ids give the order of the requests.
data Upload {
  id: Int,
  request: Request,
  is_waiting: Bool,
  has_repeated_request: Bool = false,  // it came again after the start, and is owed an answer
}

// A port carries one upload at a time.
type Uploads { by_source: Map<Source, Upload> = Map(), next_id: Int = 0 }
  claim every _, upload in @by_source { upload.id < @next_id }

  // No id is given out twice, so an upload that has ended never counts again. An upload keeps the
  // request that it came from, and never goes back into the line.
  claim every method {
    @next_id >= old @next_id and every source, upload in @by_source {
      upload.id >= old @next_id
        or ((old @by_source).get(source) is some(was)
          and was.id == upload.id
          and was.request == upload.request
          and (was.is_waiting or not upload.is_waiting))
    }
  }

// Ends this port's unfinished upload unless it has this name, and returns whether one was ended.
// Names are compared as they were sent, since two drawings' names can be cleaned to the same one.
pub fn end_other(source: Source, name: [u8]) -> Bool {
  claim before Unfinished.end_other(from, asked) { from == source and asked == name }
  claim any Unfinished.end_other returned has_ended { result == has_ended }

  Unfinished.end_other(source, name)
}

// Puts an upload in line for a place. Call `end_other` first, since any upload that the port still
// has makes this a repeat.
pub fn ask(source: Source, request: Request) -> Admission {
  claim before Unfinished.admit(from, asked) { from == source and asked == request }

  Unfinished.admit(source, request)
}

// Waits until an upload is in line, and gives the first its place. Call it when one is free.
pub fn next_in_line() -> tasks.Next<Slot> {
  upload_admitted.wait_for_item(() => Unfinished.start_next())
}

// Another task can end the upload at any wait, so call this after each one.
pub fn Slot.check(self) fails SlotEnded {
  claim if succeeds { Unfinished.has(@source, @id) returned true }
  claim if fails { Unfinished.has(@source, @id) returned false }

  if not Unfinished.has(@source, @id) { fail SlotEnded {} }
}

// This is woken when a request ends the upload.
pub fn Slot.end_notice(self) -> tasks.Notify { upload_ended.derive(@id) }

// Whether the station has repeated its request since the upload started, or this was last called.
pub fn Slot.take_repeated_request(self) -> Bool { Unfinished.take_repeated_request(@source, @id) }

// Frees the port for its next upload. Returns false if this one had ended already.
pub fn Slot.release(self) -> Bool { Unfinished.release(@source, @id) }

fn Uploads.has(self, source: Source, id: Int) -> Bool {
  claim result == (@by_source.get(source) is some(upload) and upload.id == id)

  @by_source.get(source)?.id == id
}

fn Uploads.admit(edit self, source: Source, request: Request) -> Admission {
  // A request is turned away only for what its own address is doing, or because the line is full.
  claim (result is :repeated_request) == (old @by_source).has(source)
  claim (result is :admitted)
    == (not (old @by_source).has(source)
      and (old @by_source).count((other, _) => other.endpoint.address == source.endpoint.address)
        < 128
      and (old @by_source).count((_, upload) => upload.is_waiting) < 1024)

  // It goes to the end of the line. A repeat starts nothing, and adds nothing to one that waits.
  claim if result is :admitted {
    @by_source.get(source) == Upload { id: old @next_id, request, is_waiting: true }
  } else if (old @by_source).get(source) is some(was) and not was.is_waiting {
    @by_source.get(source) == Upload { ..was, has_repeated_request: true }
  } else {
    @by_source.get(source) == (old @by_source).get(source)
  }

  claim every other: Source {
    other == source or @by_source.get(other) == (old @by_source).get(other)
  }

  if edit @by_source.get(source) is some(upload) {
    if not upload.is_waiting { upload.has_repeated_request = true }
    return :repeated_request
  }

  from_address = @by_source.count((other, _) => other.endpoint.address == source.endpoint.address)
  waiting = @by_source.count((_, upload) => upload.is_waiting)
  if from_address >= max_uploads_per_address or waiting >= max_waiting { return :too_many }
  @by_source[source] = Upload { id: @next_id, request, is_waiting: true }
  @next_id += 1
  upload_admitted.wake_all()
  :admitted
}

fn Uploads.start_next(edit self) -> Slot? {
  // Nobody is passed over.
  claim every _, upload in old @by_source {
    if upload.is_waiting { result is some(slot) and slot.id <= upload.id }
  }

  // A place goes to a request that's waiting, which then waits no more.
  claim if result is some(slot) {
    (old @by_source).get(slot.source) is some(was)
      and was.is_waiting
      and was.id == slot.id
      and was.request == slot.request
      and @by_source.get(slot.source) == Upload { ..was, is_waiting: false }
  }

  claim every other: Source {
    result?.source == other or @by_source.get(other) == (old @by_source).get(other)
  }

  source = try @first_in_line()
  edit upload = @by_source.get(source) else panic("it was just found")
  upload.is_waiting = false
  Slot { source, id: upload.id, request: upload.request }
}

fn Uploads.first_in_line(self) -> Source? {
  waiting = @by_source.filter_map((source, upload) => {
    if upload.is_waiting { (upload.id, source) } else { none }
  })

  waiting.min_by(((id, _)) => id)?.1
}

fn Uploads.end_other(edit self, source: Source, name: [u8]) -> Bool {
  claim result
    == ((old @by_source).get(source) is some(was) and was.request.name.sent.bytes != name)
  claim @by_source.get(source) == if result { none } else { (old @by_source).get(source) }

  // No request from another address or port can end an upload.
  claim every other: Source {
    other == source or @by_source.get(other) == (old @by_source).get(other)
  }

  upload = @by_source.get(source) else return false
  if upload.request.name.sent.bytes == name { return false }
  upload_ended.derive(upload.id).wake_all()
  _ = @by_source.swap_remove(source)
  true
}

fn Uploads.take_repeated_request(edit self, source: Source, id: Int) -> Bool {
  // This ends no upload.
  claim every other: Source { @by_source.get(other)?.id == (old @by_source).get(other)?.id }

  edit upload = @by_source.get(source) else return false
  upload.id == id and replace(edit upload.has_repeated_request, false)
}

fn Uploads.release(edit self, source: Source, id: Int) -> Bool {
  claim result == ((old @by_source).get(source)?.id == id)
  claim every other: Source {
    @by_source.get(other)
      == if other == source and result { none } else { (old @by_source).get(other) }
  }

  @has(source, id) and @by_source.swap_remove(source) is not none
}
