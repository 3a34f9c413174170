// Names that nobody could tell apart on a screen.
import calls { Edit }
import sim { Sim }
import tasks
import server/scenarios
import ../share/details { KindDetails }
import ../share/register { Name }
import ./account { UserName }
import ./formats
import ./kinds
import ./main { play }
import ./team { invited }

with scenarios

test "an extra space doesn't make a second kind or format, and a name can't be invisible" {
  play(() => {
    ann = invited("ann")
    id = ann.send(Server.kinds.add("Sync log", "", none))
    expect ann.send(Server.kinds.add("Sync  log", "", none)) fails e
      and e.message == "Sync log is already listed."

    ann.send(Server.formats.add(id, "plain text", ""))
    expect ann.send(Server.formats.add(id, "plain\u{a0}text", "")) fails e
      and e.message == "plain text is already listed."
    expect ann.send(Server.formats.add(id, "\u{200b}", "")) fails e and e.message == "Enter a name."
  })
}

const spaces: List<Text> = [" ", "  ", "\t", "\n", "\u{a0}", "\u{2009}", "\u{3000}", " \u{200b} "]

const invisibles: List<Text> = [
  "\u{ad}",
  "\u{200b}",
  "\u{200e}",
  "\u{2060}",
  "\u{fe0f}",
  "\u{feff}",
]

// Changes the name only in ways that a reader would overlook, or couldn't see.
fn disguised(name: Str) -> Name {
  var text = Text(if Sim.below(4) == 0 { sim.one_of(spaces) } else { "" })
  for letter in name.chars {
    if letter == ' ' { text.add(sim.one_of(spaces)) } else { text.push_char(letter) }
    if Sim.below(6) == 0 { text.add(sim.one_of(invisibles)) }
  }

  Name.of(if Sim.below(2) == 0 { text.upper_ascii() } else { text }) else panic("it's short enough")
}

test "no way of listing or renaming takes a name that looks like another" (_seed: sim.Seed) {
  set_time_limit(5m)
  play(() => {
    ann = invited("ann")
    log = ann.send(Server.kinds.add(disguised("Sync log"), "", none))
    ann.send(Server.formats.add(log, disguised("plain text"), ""))

    // A space that's there in one name and not in the other can be seen.
    other = ann.send(Server.kinds.add("Synclog", "", none))
    seen = KindDetails { name: "Synclog", description: "" }
    renaming = Edit.of(seen, KindDetails { ..seen, name: disguised("Sync log") })
    for reply in [
      ann.post_call(Server.kinds.add(disguised("Sync log"), "", none)),
      ann.post_call(Server.kinds.update(other, renaming)),
      ann.post_call(Server.formats.add(log, disguised("plain text"), "")),
    ] {
      expect reply.contains("is already listed.")
    }

    unseen = Name.of("\u{200b}{sim.one_of(invisibles)}") else panic("it isn't all spaces")
    for reply in [
      ann.post_call(Server.kinds.add(unseen, "", none)),
      ann.post_call(Server.kinds.update(other, Edit.of(seen, KindDetails {
        ..seen,
        name: unseen,
      }))),
      ann.post_call(Server.formats.add(log, unseen, "")),
    ] {
      expect reply.contains("Enter a name.")
    }
  })
}

test "of three people who take the same name at once, one gets it" (_seed: sim.Seed) {
  set_time_limit(5m)
  play(() => {
    names: List<UserName> = ["ann", "bo", "cy"]
    team = names.map(name => invited(name))
    simulate(only: [], () => {
      replies = tasks.map_index(
        team.size,
        i => team[i].post_call(Server.account.rename(Edit.of(names[i], "Mara"))),
      )
      expect replies.count(reply => reply.status() == 200) == 1
      expect replies.count(reply => reply.contains("Mara is already listed.")) == 2
    })
  })
}
