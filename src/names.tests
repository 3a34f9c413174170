// Names that nobody could tell apart on a screen.
import server/scenarios
import ./account { joined }
import ./formats
import ./kinds
import ./main { play }

with scenarios

test "an extra space doesn't make a second kind or format, and a name can't be invisible" {
  play(() => {
    ann = joined("ann")
    id = ann.send(Server.kinds.add("Sync log", "", none))
    expect ann.send(Server.kinds.add("Sync  log", "", none)) fails e
      and e.message == "Sync log is already listed."

    ann.send(Server.formats.add(id, "plain text", ""))
    expect ann.send(Server.formats.add(id, "plain\u{a0}text", "")) fails e
      and e.message == "plain text is already listed."
    expect ann.send(Server.formats.add(id, "\u{200b}", "")) fails e and e.message == "Enter a name."
  })
}
