// Disks that fill or fail, crashes and power cuts.
import io
import tasks
import server/scenarios { power_loss, read_file, set_disk_fault, start }
import ./helpers/shop { door, draft_count, folder_holds, with_server }
import ./helpers/stations { ack, begin, block, drawing, error_code, full, send, upload }

with scenarios

test "a block that the disk can't keep isn't acknowledged" {
  (fault, code) = each<(scenarios.DiskFault, u16)>((:full, 3), (:error, 0))
  with_server(() => {
    _ = begin("ann", "sign.svg")
    set_disk_fault(fault)
    expect error_code(send("ann", block(1, "OPEN"))) == code
    expect read_file("proofs/sign.svg") is none

    set_disk_fault(:ok)
    expect upload("ann", "sign.svg", "OPEN")
  })
}

test "a block that only partly fits on the disk ends its upload, and leaves nothing" {
  room = each(0, 1, 511)
  with_server(() => {
    _ = begin("ann", "sign.svg")
    expect send("ann", block(1, full("a"))) == ack(1)
    scenarios.main_host().edit_disk(disk => { disk.free_bytes = room })
    expect error_code(send("ann", block(2, full("b")))) == 3

    // A station that missed the error isn't told that anything arrived.
    expect send("ann", block(2, full("b"))).is_empty()
    expect folder_holds([])
  })
}

test "whatever fails, a proof is whole or missing, and one that was acknowledged is kept" {
  with_server(() => {
    expect upload("bo", "old.svg", "OPEN")
    arrived = simulate(() => tasks.map_index(2, i => upload("station-{i}", "{i}.svg", drawing(i))))

    // This is checked as reviewers would find the folder now, and again after a power cut.
    for _ in 0..2 {
      expect read_file("proofs/old.svg") == "OPEN"
      for i in 0..2 {
        proof = read_file("proofs/{i}.svg")
        expect proof == drawing(i) or (proof is none and not arrived[i])
      }

      power_loss()
      start([])
      expect draft_count() == 0
    }

    expect upload("cy", "new.svg", "OPEN")
  })
}

test "whatever fails, each revision is a whole drawing, and an acknowledged drawing is kept" {
  with_server(revisions: true, () => {
    expect upload("bo", door(1), "OPEN")
    drawings = [drawing(0), drawing(0), drawing(1)]
    arrived = simulate(() => tasks.map_index(3, i => upload("station-{i}", door(1), drawings[i])))

    for _ in 0..2 {
      // The server may still be storing the drawing of a station that has stopped waiting.
      count = io.list_names("proofs").size - 1
      later = List.filled_by(count - 1, i => read_file("proofs/{door(i + 2)}") else "missing")
      expect read_file("proofs/door.svg") == "OPEN" and later.all(found => drawings.has(found))
      expect later.size <= 3
      for i in 0..3 { expect later.has(drawings[i]) or not arrived[i] }

      power_loss()
      start([])
      expect draft_count() == 0
    }

    expect upload("cy", door(1), "SHUT")
  })
}
