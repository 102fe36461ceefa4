// The group and the mode that a proof gets.
import file_details
import io
import server/scenarios { start }
import ./helpers/shop { folder_holds, mode_of, with_server }
import ./helpers/stations { ack, begin, block, send, upload }

with scenarios

fn group_of(path: Path) -> Int? { file_details.metadata(path, follow: false)?.group }

const reviewers = 4321

test "a proof gets the group that the folder passes on, from the moment that it does" {
  with_server(() => {
    expect upload("ann", "a.svg", "A")
    (own_group, mode) = (group_of("proofs/a.svg"), mode_of("proofs/a.svg"))

    file_details.chown("proofs", none, reviewers)
    file_details.chmod("proofs", 0o2770)
    expect upload("ann", "b.svg", "B")
    expect group_of("proofs/b.svg") == reviewers and mode_of("proofs/b.svg") == mode
    expect group_of("proofs/a.svg") == own_group and mode_of("proofs/.incoming") == 0o700

    file_details.chmod("proofs", 0o770)
    expect upload("ann", "c.svg", "C") and group_of("proofs/c.svg") == own_group
  })
}

test "a resend leaves a proof its old group, and a correction gets the folder's new one" {
  with_server(revisions: true, () => {
    expect upload("ann", "a.svg", "A")
    (own_group, mode) = (group_of("proofs/a.svg"), mode_of("proofs/a.svg"))

    file_details.chown("proofs", none, reviewers)
    file_details.chmod("proofs", 0o2770)
    expect upload("ann", "a.svg", "A") and folder_holds([("a.svg", "A")])
    expect group_of("proofs/a.svg") == own_group and mode_of("proofs/a.svg") == mode

    expect upload("ann", "a.svg", "B") and folder_holds([("a.svg", "A"), ("a-rev2.svg", "B")])
    expect group_of("proofs/a-rev2.svg") == reviewers and mode_of("proofs/a-rev2.svg") == mode
  })
}

type Group = Int where 0 <= it <= 2
type Upkeep = regroup(Group, passes_it_on: Bool) | remove_subfolder | restart

fn regroup(group: Group, passes_it_on: Bool) {
  file_details.chown("proofs", none, group)
  file_details.chmod("proofs", if passes_it_on { 0o2770 } else { 0o770 })
}

test "whatever is done to the folder, a proof gets the group and mode of a file made at its start" (
  rounds: [[Upkeep; 2]; 4],
  during: (Group, Bool),
) {
  with_server(revisions: each(false, true), () => {
    var made = List<(Int?, Int?)>()
    for i, round in rounds {
      for upkeep in round {
        match upkeep {
          :regroup(group, passes_it_on) => regroup(group, passes_it_on)
          :remove_subfolder => io.remove_tree("proofs/.incoming")
          :restart => start([])
        }
      }

      _ = io.Folder.open_to_edit("proofs").create_new("by-hand-{i}", replacing: none)
      made.push((group_of("proofs/by-hand-{i}"), mode_of("proofs/by-hand-{i}")))
      _ = begin("ann", "{i}.svg")
      expect mode_of("proofs/.incoming") is some(0o700 | 0o2700)
      regroup(during.0, during.1)
      expect send("ann", block(1, "OPEN")) == ack(1)
    }

    for i, expected in made {
      expect (group_of("proofs/{i}.svg"), mode_of("proofs/{i}.svg")) == expected
    }
  })
}
