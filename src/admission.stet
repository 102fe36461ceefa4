// Decides which requests start an upload, in what order, and which end one.
must only panic explicitly

import addr
import net
import tasks
import ./proof_name { AskedName }

// So that one faulty station can't take all of the server's sockets, or the whole line.
const max_uploads_per_address = 128

// So that a flood of requests can't take the memory that running uploads need.
const max_waiting = 1024

const upload_admitted = tasks.Notify.new()
const upload_ended = tasks.Notify.new()

shared port Unfinished = Uploads {
  admit,
  start_next,
  end_other,
  has,
  take_repeated_request,
  release,
}

default Unfinished = Uploads {}

// An upload that has its place. It counts as unfinished until this is released or dropped, or its
// port asks for another name. The id tells it from that port's later uploads.
pub unique type Slot { pub readonly station: net.Peer, pub readonly name: AskedName, id: Int }
  cleanup Unfinished.release(station, id)

pub spec fn is_same_slot(first: Slot, second: Slot) -> Bool {
  first.station == second.station and first.name == second.name and first.id == second.id
}

pub type Admission = admitted | repeated_request | too_many

pub data SlotEnded {}

pub SlotEnded is Shown {
  fn text(self) -> LogLine { "the station asked for another name" }
}

// An upload is unfinished from its request on, so the same rules cover it while it waits for a
// place. The ids give the order of the requests.
data Upload {
  id: Int,
  name: AskedName,
  address: addr.Addr,  // its station's, kept here because each request counts all the uploads
  is_waiting: Bool,
  has_repeated_request: Bool = false,  // it came again after the start, and is owed an answer
}

// A station is one address and port, and has one upload at a time.
type Uploads { by_station: Map<net.Peer, Upload> = Map(), next_id: Int = 0 }
  claim every _, upload in @by_station { upload.id < @next_id }
  claim every station, upload in @by_station { upload.address == station.endpoint()?.address }

  // No id is given out twice, so an upload that has ended never counts again. An upload keeps the
  // name that it was asked under, and never goes back into the line.
  claim every method {
    @next_id >= old @next_id and every station, upload in @by_station {
      upload.id >= old @next_id
        or ((old @by_station).get(station) is some(was)
          and was.id == upload.id
          and was.name == upload.name
          and (was.is_waiting or not upload.is_waiting))
    }
  }

// Ends this port's unfinished upload unless it has this name, and returns whether one was ended.
// Names are compared as they were sent, since two drawings' names can be cleaned to the same one.
pub fn end_other(station: net.Peer, name: [u8]) -> Bool {
  claim before Unfinished.end_other(from, asked) { from == station and asked == name }
  claim any Unfinished.end_other returned has_ended { result == has_ended }

  Unfinished.end_other(station, name)
}

// Puts an upload in line for a place. Call `end_other` first, since any upload that the port still
// has makes this a repeat.
pub fn ask(station: net.Peer, name: AskedName) -> Admission {
  claim before Unfinished.admit(from, asked) { from == station and asked == name }

  Unfinished.admit(station, name)
}

// Waits until an upload is in line, and gives the first its place. Call it when one is free.
pub fn next_in_line() -> tasks.Next<Slot> {
  // The request comes out of the line just as it went in.
  claim if result is :ok(slot) {
    any Unfinished.start_next returned some(started) { is_same_slot(slot, started) }
  }

  upload_admitted.wait_for_item(() => Unfinished.start_next())
}

// Another task can end the upload at any wait, so call this after each one.
pub fn Slot.check(self) fails SlotEnded {
  claim if succeeds { Unfinished.has(@station, @id) returned true }
  claim if fails { Unfinished.has(@station, @id) returned false }

  if not Unfinished.has(@station, @id) { fail SlotEnded {} }
}

// This is woken when a request ends the upload.
pub fn Slot.end_notice(self) -> tasks.Notify { upload_ended.derive(@id) }

// Whether the station has repeated its request since the upload started, or this was last called.
pub fn Slot.take_repeated_request(self) -> Bool { Unfinished.take_repeated_request(@station, @id) }

// Frees the port for its next upload. Returns false if this one had ended already.
pub fn Slot.release(self) -> Bool { Unfinished.release(@station, @id) }

fn Uploads.has(self, station: net.Peer, id: Int) -> Bool {
  claim result == (@by_station.get(station) is some(upload) and upload.id == id)

  @by_station.get(station)?.id == id
}

fn Uploads.admit(edit self, station: net.Peer, name: AskedName) -> Admission {
  // A request is turned away only for what its own address is doing, or because the line is full.
  claim (result is :repeated_request) == (old @by_station).has(station)
  claim (result is :admitted)
    == (not (old @by_station).has(station)
      and (old @by_station).count(
        (other, _) => other.endpoint()?.address == station.endpoint()?.address
      ) < 128
      and (old @by_station).count((_, upload) => upload.is_waiting) < 1024)

  // It goes to the end of the line. A repeat starts nothing, and adds nothing to one that waits.
  claim if result is :admitted {
    @by_station.get(station) is some(added)
      and added == Upload { id: old @next_id, name, address: added.address, is_waiting: true }
  } else if (old @by_station).get(station) is some(was) and not was.is_waiting {
    @by_station.get(station) == Upload { ..was, has_repeated_request: true }
  } else {
    @by_station.get(station) == (old @by_station).get(station)
  }

  claim every other: net.Peer {
    other == station or @by_station.get(other) == (old @by_station).get(other)
  }

  if edit @by_station.get(station) is some(upload) {
    if not upload.is_waiting { upload.has_repeated_request = true }
    return :repeated_request
  }

  address = station.endpoint()?.address else panic("a UDP sender has an address")
  from_address = @by_station.count((_, upload) => upload.address == address)
  waiting = @by_station.count((_, upload) => upload.is_waiting)
  if from_address >= max_uploads_per_address or waiting >= max_waiting { return :too_many }
  @by_station[station] = Upload { id: @next_id, name, address, is_waiting: true }
  @next_id += 1
  upload_admitted.wake_all()
  :admitted
}

fn Uploads.start_next(edit self) -> Slot? {
  // Nobody is passed over.
  claim every _, upload in old @by_station {
    if upload.is_waiting { result is some(slot) and slot.id <= upload.id }
  }

  // A place goes to a request that's waiting, which then waits no more.
  claim if result is some(slot) {
    (old @by_station).get(slot.station) is some(was)
      and was.is_waiting
      and was.id == slot.id
      and was.name == slot.name
      and @by_station.get(slot.station) == Upload { ..was, is_waiting: false }
  }

  claim every other: net.Peer {
    result?.station == other or @by_station.get(other) == (old @by_station).get(other)
  }

  station = try @first_in_line()
  edit upload = @by_station.get(station) else panic("it was just found")
  upload.is_waiting = false
  Slot { station, id: upload.id, name: upload.name }
}

fn Uploads.first_in_line(self) -> net.Peer? {
  waiting = @by_station.filter_map((station, upload) => {
    if upload.is_waiting { (upload.id, station) } else { none }
  })

  waiting.min_by(((id, _)) => id)?.1
}

fn Uploads.end_other(edit self, station: net.Peer, name: [u8]) -> Bool {
  claim result == ((old @by_station).get(station) is some(was) and was.name.sent.bytes != name)
  claim @by_station.get(station) == if result { none } else { (old @by_station).get(station) }

  // No request from another address or port can end an upload.
  claim every other: net.Peer {
    other == station or @by_station.get(other) == (old @by_station).get(other)
  }

  upload = @by_station.get(station) else return false
  if upload.name.sent.bytes == name { return false }
  upload_ended.derive(upload.id).wake_all()
  _ = @by_station.swap_remove(station)
  true
}

fn Uploads.take_repeated_request(edit self, station: net.Peer, id: Int) -> Bool {
  // This ends no upload.
  claim every other: net.Peer {
    @by_station.get(other)?.id == (old @by_station).get(other)?.id
  }

  edit upload = @by_station.get(station) else return false
  upload.id == id and replace(edit upload.has_repeated_request, false)
}

fn Uploads.release(edit self, station: net.Peer, id: Int) -> Bool {
  claim result == ((old @by_station).get(station)?.id == id)
  claim every other: net.Peer {
    @by_station.get(other)
      == if other == station and result { none } else { (old @by_station).get(other) }
  }

  @has(station, id) and @by_station.swap_remove(station) is not none
}
